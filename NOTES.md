# Notes

## Open questions
- **Should a joint that gaps in the replay also show its gap at the range's low end?** That line is left
  out, as the owner asked, but its gap can be much the wider. A bare oak flap that "opens a gap of up to
  0.3 mm" in a log of 50% to 54% opens 1.2 mm if the air stays at its range's 45%.

## Rules that must always hold
1. The first day that a panel exceeds its strain limit is the day that a plain simulation gives,
   whichever other panels are on the list.
2. A panel with room to move carries no stress from its frame.
3. A humidity range is recommended only after a replay within it keeps every panel under its limit.
4. An owner who stays inside the recommended range from the first day never splits or crushes a panel,
   whatever the weather does there.
5. A joint that's given the clearance that the report asks for doesn't bind, gap or strain its panel
   in the logged year, or during the stay if the report is of a stay.
6. A mistake in the list or the log is refused with its line, and never turned into a forecast.
7. A stay's risks, clearances and first days are just those of a plain simulation of a log that's
   written out for the whole stay.
8. A longer stay from the same day never shows less harm or a smaller clearance, and never moves a
   first day.
9. Any range that's recommended with `--humidistat` can be set on a dial with steps of 5%.
10. `--humidistat` changes nothing in the report above the recommended range.
11. A stay that misses the log's driest or dampest air always says so.
12. A joint that isn't listed after the range never binds or gaps in any weather that stays inside the
    range from the start.

## Other rules
- The strain limit is for stretching. Squeezing has a threshold of its own, past which the panel is
  crushed for good.
- A lane may take any shortcut that gives the plain simulation's report.
- Very slow boards may be forecast to move too much, so long as README.md states that limit.
- A fixed panel is at risk once it's stretched past four fifths of its limit, and the recommended
  range keeps every panel within that. A fixed panel that only presses on its frame isn't at risk.
- A panel starts with no stress. After it passes its limit, it's still simulated as one piece.
- Lengths in the report are rounded up to 0.1 mm, and shares of the limit up to a whole percent.
- The range may leave joints that bind or gap, and the report lists them.
- Without `--humidistat`, the range is in whole percents. It reaches no further than the log and the
  humidities that panels were measured at, or 40% to 60% if that's wider.
- With `--humidistat`, each of those ends goes to the nearest multiple of 5 that's safe for every panel,
  even one that's past the logged humidity. The ends may meet. The "Below" and "Above" lines keep their
  whole percents, and all else below the range follows it as it's printed.
- So a high end of 63% goes to 60% if 65% would crush a panel. A low end goes the other way as soon as a
  panel would pass four fifths of its limit, so the range never contradicts the "Below" line under it.
- If no multiple of 5 is safe, as with 41% to 44%, `--humidistat` gives no range, and says that there's
  one in whole percents without the option.
- A range that goes above 70% comes with a warning.
- If no range suits every panel, the report names the panel that sets each end, and gives no range.
  That report is the same with `--humidistat`.
- The first line counts its days with a comma, as in "3,653 days", for a log or a stay.
- Each reading holds until the next, and the first and last fill out their days. Readings with the
  same time are averaged. The simulation and the report see each hour's mean, to 0.1%.
- A time's zone is ignored, even in putting readings in order, so the report's days are those written
  in the log. A leap second counts as the second before it.
- The report warns of a log that's shorter than 365 days, or has readings over 48 hours apart. No
  silence is so long that it's refused.
- A byte that isn't UTF-8 is a mistake, even in a column that's ignored.
- A blank reading is a mistake, and so is a second column of one name, unless it's ignored. In the
  list of panels, so is an unknown column, anything in a column with no name, or more room than the
  panel is wide.
- A swallowed row is looked for in every cell, even a heading or one in a column that's ignored. A line
  break is LF or CR LF, since a CR alone never ends a row.
- Panels' names are compared as they look. Invisible characters, the kind of space and the way that
  an accent is typed don't make a name new, but case does. One that looks blank is a mistake.
- The tables line up names of up to 80 columns. A longer one is printed whole, and shifts its line.
- Case doesn't matter in the names of columns, woods, cuts, finishes and joints.
- Either `--from` or `--years` asks for a stay. By default it's one year from the log's first day.
  Panels start as measured on its first day, and moisture and crushing carry over from year to year.
- A stay ends the day before its last anniversary. One from 29 February ends on 28 February.
- A stay's day has its own air if it's in the log, or else that of the log's latest day with the same
  month and day. With no such day, it has what the day before it would have. So a missing 1 March
  follows 29 February only in a leap year, and a missing 0000-01-01 follows 31 December.
- A stay changes the risks, the clearances, the replay and the warning about a crushed panel. The logged
  humidity, the warnings about the log and mold, the range or its lack, and the days too dry or damp are
  the whole log's, even days that the stay never uses.
- A stay of two years or more is compared with its first year, by the figures as they're printed. A
  joint gets worse if its strain rises and ends above 80%, it starts to bind, or its gap or its
  crushing grows.
- A stay is refused with 2 unless it's of 1 to 100 whole years, ends by 9999-12-31 and has a log of at
  least 365 days. A mistake in a file is reported ahead of the last two.
