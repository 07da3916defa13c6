# Notes

## Open questions
- **Should the range hold only for the logged year?** The brief asks for a replay. A range that's
  tuned to one year's weather can split a panel in a longer winter, so the range also has to be safe
  for any weather inside it. That makes it narrower than the replay alone would allow.
- **Which strain has the limit?** It's taken to be stretching, which splits wood. Squeezing has a
  threshold of its own, past which the panel is crushed for good.
- **Does a lane have to step every hour exactly?** It's taken to be enough that each panel has a lane
  that steps through the whole log, in the forecast and in the replay, and that the report is the
  plain simulation's. So a lane may step in floats, and take a day of steady air in one step.
- **Should a time's zone put the readings in order?** It's ignored. So when the clocks go back,
  01:50-04:00 counts as later than 01:10-05:00, and holds until the next reading. That matters in a
  sparse log, or one that mixes zones. The alternative is to move every time to the first one's zone.
- **Should a log with a very long silence be refused?** A year that's mistyped as 2062 gives a forecast
  of 36 years, with a warning. The longest, of 10,000 years, takes 340 MB and over a second for the
  example. The alternative is a limit on the silence, which the brief doesn't give.
- **Do beams have to be forecast closely?** Boards of up to 1,000 mm are accepted, but the slowest are
  forecast to move too much, as README.md says, and may be named as at risk when they aren't. The
  alternatives are to refuse them, or to keep rates in more than 16 bits, which would slow the lanes.
- **Should the range also keep joints from binding and gapping?** It only rules out splits and
  crushing, and the joints that still bind or gap are listed. Ruling those out would narrow it.

## Rules that must always hold
1. The first day that a panel exceeds its strain limit is the day that a plain simulation gives,
   whichever other panels are on the list.
2. A panel with room to move carries no stress from its frame.
3. A humidity range is recommended only after a replay within it keeps every panel under its limit.
4. An owner who stays inside the recommended range never splits or crushes a panel, whatever the
   weather does there.
5. A joint that's given the clearance that the report asks for doesn't bind, gap or strain its panel
   in the logged year.
6. A mistake in the list or the log is refused with its line, and never turned into a forecast.

## Other rules
- A fixed panel is at risk once it's stretched past four fifths of its limit, and the recommended
  range keeps every panel within that. A fixed panel that only presses on its frame isn't at risk.
- A panel starts with no stress. After it passes its limit, it's still simulated as one piece.
- Lengths in the report are rounded up to 0.1 mm, and shares of the limit up to a whole percent.
- The range is in whole percents. It reaches no further than the log and the humidities that panels
  were measured at, or 40% to 60% if that's wider. One that goes above 70% comes with a warning.
- If no range suits every panel, the report names the panel that sets each end, and gives no range.
- Each reading holds until the next, and the first and last fill out their days. Readings with the
  same time are averaged. The simulation and the report see each hour's mean, to 0.1%.
- A time's zone is ignored, so the report's days are those written in the log. A leap second counts
  as the second before it.
- The report warns of a log that's shorter than 365 days, or has readings over 48 hours apart.
- A byte that isn't UTF-8 is a mistake, even in a column that's ignored.
- A blank reading is a mistake, and so is a second column of one name, unless it's ignored. In the
  list of panels, so is an unknown column, anything in a column with no name, or more room than the
  panel is wide.
- Panels' names are compared as they look. Invisible characters, the kind of space and the way that
  an accent is typed don't make a name new, but case does. One that looks blank is a mistake.
- The tables line up names of up to 80 columns. A longer one is printed whole, and shifts its line.
- Case doesn't matter in the names of columns, woods, cuts, finishes and joints.
