# Notes

## Rules that must always hold
1. A panel's risks, clearances and first days are those of a plain simulation, whichever other panels are
   on the list and whatever shortcuts a lane takes. For a stay, that's a simulation of a log that's written
   out for the whole stay.
2. A panel with room to move carries no stress from its frame. The clearances that the report asks for give
   it that room, so it doesn't bind, gap or strain in the log or the stay that was forecast.
3. A humidity range is recommended only after a replay within it keeps every panel under its limit.
4. No weather that stays inside the recommended range from the first day splits or crushes a panel, or makes
   a joint bind or gap that isn't listed after the range.
5. A mistake in the list or the log is refused with its line, and never turned into a forecast.
6. A longer stay from the same day never shows less harm or a smaller clearance, and never moves a
   first day.
7. A stay that misses the log's driest or dampest air always says so.
8. `--humidistat` only recommends a range that can be set on a dial with steps of 5%, and changes nothing
   in the report above that range.

## Other rules
These are the ones that neither SPEC.md nor README.md gives.

### Reading the files
- Case doesn't matter in the names of columns, woods, cuts, finishes and joints.
- A byte that isn't UTF-8 is a mistake, and so is a swallowed row, even in a column that's ignored. The line
  break in a swallowed row is LF or CR LF, since a CR alone never ends a row.
- A blank reading is a mistake, and so is a second column of one name, unless it's ignored. In the
  list of panels, so is an unknown column, anything in a column with no name, or more room than the
  panel is wide.
- Panels' names are compared as they look. Invisible characters, the kind of space and the way that
  an accent is typed don't make a name new, but case does. One that looks blank is a mistake.
- A mistake in a file is reported ahead of a stay's refusal for a short log or a late end.

### The air
- Readings with the same time are averaged, and the last reading fills out its day. The simulation and the
  report see each hour's mean, to 0.1%.
- A time's zone is ignored, even in putting readings in order, so the report's days are those written
  in the log. A leap second counts as the second before it.
- If the log has no 1 January, a stay's 0000-01-01 has the air of 31 December, though no day comes before it.

### The forecast
- A panel starts with no stress. After it passes its limit, it's still simulated as one piece.
- A fixed panel that only presses on its frame isn't at risk.
- Without `--humidistat`, the range reaches no further than the log and the humidities that panels were
  measured at, or 40% to 60% if that's wider.
- A stay is compared with its first year by the figures as they're printed.

### The report
- The first line counts its days with a comma, as in "3,653 days".
- It warns of a log that's shorter than 365 days, or has readings over 48 hours apart. No silence is so long
  that it's refused.
- The tables line up names of up to 80 columns. A longer one is printed whole, and shifts its line.
- A range that goes above 70% comes with a warning about mold.
- If no range suits every panel, the report names the panel that sets each end. If only `--humidistat` leaves
  none, it also says that there's one in whole percents without the option.
