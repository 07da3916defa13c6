# panelcast

Wood shrinks across its grain as it dries, so old furniture can crack when it moves into a heated home.
panelcast is a command that lets a restorer see that coming. You give it a list of a piece's wooden panels
and a log of the room's humidity. It names the joints that will gap, bind or risk a split, the clearance
that each one needs, and the humidity range to recommend to the owner.

## Run the example
From this folder, build the program and give it the two files:

    stet build -o tmp/panelcast
    tmp/panelcast examples/bureau.csv examples/apartment.csv

The example is a made-up bureau that leaves a workshop at 55% humidity for a heated apartment. Its report is:

    6 panels over 365 days, from 2025-10-01 to 2026-09-30
    Logged humidity: 22% to 68%

    Joints at risk: 5 of 6
      left side      may split: over its strain limit on 2025-11-10, and peaks at 192% of it
                     is crushed by its frame, and stays up to 1.2 mm narrower
      top            may split: over its strain limit on 2026-01-08, and peaks at 103% of it
      backboard      opens a gap of up to 2.0 mm, first on 2025-10-28
      drawer side    binds, first on 2026-06-07
                     is crushed by its frame, and stays up to 0.3 mm narrower
      drawer bottom  is crushed by its frame, and stays up to 0.1 mm narrower

    Clearance that each joint needs to move freely, in mm
      panel          joint     to swell  has  to shrink  has  of strain limit
      left side      fixed          3.1  0.0        8.3  0.0             192%
      top            fixed          1.7  0.0        5.1  0.5             103%
      backboard      floating       1.9  3.0        4.0  2.0                -
      door panel     floating       1.0  1.5        2.7  4.0                -
      drawer side    floating       1.4  0.3        3.3  5.0                -
      drawer bottom  fixed          1.8  0.0        3.9  1.5              63%

    Recommended humidity: 43% to 61%
      Below 43%, left side is at risk of splitting.
      Above 61%, left side is at risk of being crushed.
      The logged room is too dry on 178 days, and too damp on 44 days.
      Replayed within this range, the log keeps every panel under its strain limit.
      Careful: keep to this range from the first day. Once crushed, a panel may split inside it.

    Joints still at risk within that range: 1 of 6
      drawer side  binds, first on 2026-06-07

A fixed panel *may split* when its fixings stretch it past its *strain limit* as it dries. A floating one
*opens a gap* instead, and *binds* when it swells against its frame. Either kind is *crushed* if the frame
squeezes it so hard that it stays narrower for good. The table gives the room that each joint needs to swell
and to shrink, beside the room that it has.

## Write your own two files
### The list of panels
The first file is a CSV file with a row for each panel. Measure across the grain, and add both edges' room
together. The example's begins:

    name,wood,cut,width_mm,thickness_mm,front,back,joint,swell_room_mm,shrink_room_mm,measured_at_rh
    left side,oak,flat,480,14,veneer,bare,fixed,0,0,55

| Column | What to write |
|-|-|
| `name` | A name that no other panel has |
| `wood` | ash, beech, birch, cherry, elm, lime, mahogany, maple, oak, pine, poplar, spruce, teak or walnut |
| `cut` | flat, rift or quarter |
| `width_mm`, `thickness_mm` | From 1 to 10,000, and from 0.1 to 1,000 |
| `front`, `back` | Each face's finish: bare, wax, oil, veneer, shellac, varnish or paint |
| `joint` | `fixed` if it's glued, nailed or screwed across the grain. `floating` for a panel in a groove, a door or a drawer |
| `swell_room_mm` | How much it can widen before the frame stops it |
| `shrink_room_mm` | How much it can narrow before its fixings pull, or if it floats, before a gap shows |
| `measured_at_rh` | The humidity, in percent from 1 to 100, that it had settled in when you measured it |

These columns are optional, and so is each of their cells. With the first two, `wood` and `cut` aren't needed.

| Column | What to write | If it's blank |
|-|-|-|
| `swelling` | Percent of width for each percent of moisture, from 0.01 to 0.8 | By wood and cut |
| `diffusivity` | Square mm an hour, from 0.001 to 100 | By wood |
| `crush_limit` | The squeeze, in percent of width, past which it stays narrower | 0.4 |
| `strain_limit` | The stretch, in percent of width, past which it may split | 0.9 |
| `note` | Anything | |

### The log
The second file is a CSV file with the columns `time` and `humidity`, in percent from 1 to 100. Other columns
are ignored. The example's begins:

    time,humidity
    2025-10-01,52
    2025-10-02,52

A time is `2027-01-31`, `2027-01-31 18:30` or RFC 3339. Readings can come at any intervals and in any
order, and each holds until the next.

## Before you rely on a report
- **A joint needs both of its clearances.** "To shrink" leaves out crushing, so it's only enough if the joint
  also has its room to swell. In one test, an oak side needs 1.4 mm to shrink and has 3.0, yet it may split,
  because it has no room to swell and one summer leaves it 8.1 mm narrower.
- **A log is of one sensor.** The readings of two are blended with no warning, even if a column tells them
  apart.
- **The first reading counts from midnight.** If a logger is switched on in a damp hand in the evening, its
  first minute stands for most of that day, and can show as crushing.
- **A file that's cut off inside its last number is read as it stands.** A last reading of 49 that has lost
  its 9 is taken for 4%.
- **A very slow board is forecast to move too much,** because each rate is rounded up. In the example's year,
  the shrinkage of painted oak comes out 1% high at 45 mm thick and 3% at 80 mm, and that of bare oak 12% high
  at 300 mm and 85% at 1,000 mm. This error grows in a stay. Over ten of the example's years, bare oak's
  shrinkage is 144% high at 1,000 mm.
- **The forecast hasn't been compared with real furniture.** The tables of woods and finishes hold typical
  values, so give your own numbers where you have them.

## The recommended range
The range guards against splits and crushing, for a piece that's still as it was measured. A fixed panel
that's been crushed is too narrow for its fixings, and may split inside the range: after one summer at
68%, the left side reaches 137% of its limit at 43%. So when "Joints at risk" has a fixed panel that's
crushed, the lines under the range end with the warning above. It only goes by the air that's forecast,
so a report without it doesn't make damper air safe.

A floating joint may still bind or gap inside the range, and is then listed after it. First come its
lines from a replay of the log or the stay, with the air held within the range. That air may never
reach the range's ends, so a joint is also listed if it would bind once settled at the high end, or
gap once settled at the low one:

    would bind if the air stayed at 54%
    would open a gap of up to 0.9 mm if the air stayed at 40%

The first is left out if the joint binds in the replay, and the second if it gaps there. So a gap
that's given with its first day is the replay's, and other weather in the range could open it wider.
A thick or painted board can take years to settle, and these lines don't say how long.

## A stay of many years
One year can mislead. A log from October meets its winter before the summer that crushes a panel, so
the worse second winter, when the panel is already too narrow, is never forecast. A thick or painted
board can also take more than a year to swell fully. Either of these options forecasts a stay instead:

| Option | What to write | By default |
|-|-|-|
| `--from DATE` | The day that the piece arrives, like 2027-03-15. It may be before, inside or after the log | The log's first day |
| `--years N` | A whole number from 1 to 100 | 1 |

    tmp/panelcast examples/bureau.csv examples/apartment.csv --from 2027-10-01 --years 10

The risks, the clearances and the replay then cover the whole stay. The logged humidity, the warnings
about the log and mold, the range and the days too dry or damp are as without the options. From two
years on, the report also lists each joint that starts to bind after the first year, or whose gap or
crushing grows, or whose strain rises and ends above 80% of its limit:

    6 panels over 3,653 days, from 2027-10-01 to 2037-09-30
    Air taken from the log of 2025-10-01 to 2026-09-30
    ...
    Joints that get worse after the first year: 1 of 6
      left side  strain rises from 192% to 219% of its limit

Panels start as measured, and moisture and crushing carry over from year to year. The stay ends the
day before DATE's Nth anniversary, or on 28 February if it began on the 29th. It has to end by
9999-12-31, and needs a log of at least 365 days.

A day inside the log has its own air. Any other has that of the log's latest day with the same month
and day, or if there's none, as for 29 February, what the day before it would have. So a stay never
meets air that's drier or damper than the log's.

It can miss the worst air of a log that's longer than a year, or has a mistyped year. If its driest or
its dampest hour differs from the logged humidity, the report's opening lines end with the stay's own:

    Careful: the stay only meets 52% to 52%. Forecast the whole log too, without --from or --years.

Only those two figures are compared. A stay that touches both gets no warning, even if the log has a
year in which that air lasts much longer.

## A range for a humidistat
The dial on a humidifier or a dehumidifier moves in steps of 5%. `--humidistat` recommends a range that
it can be set to, with or without a stay:

    tmp/panelcast examples/bureau.csv examples/apartment.csv --humidistat

    Recommended humidity: 45% to 60%
      Below 43%, left side is at risk of splitting.
      Above 61%, left side is at risk of being crushed.
      The logged room is too dry on 187 days, and too damp on 61 days.
      Replayed within this range, the log keeps every panel under its strain limit.
      Careful: keep to this range from the first day. Once crushed, a panel may split inside it.

Each end goes to the nearest multiple of 5 that's safe for every panel. It may go a little past the
logged humidity, and the two ends may meet. But if a panel is at risk above 63%, that end is 60% and
not 65%. If no multiple of 5 is safe, as with 42% to 44%, the report says so and gives no range.

The days too dry or damp, the replay, the warning about mold and the joints still at risk follow the
range as it's printed. The "Below" and "Above" lines keep their whole percents, and nothing above the
range changes. If no range is safe without the option, the report is the same with it.

## Mistakes and exit codes
A mistake in either file is refused with its line, and nothing is forecast. Two kinds may surprise you.

**Ditto marks.** In CSV, a `"` in each of two rows makes one cell of all that's between them. So a cell
or a heading is refused if it holds a line break and at least as many commas as separate the file's
columns. The message names the line on which its row begins. Other notes of several lines are accepted.
A real note can meet that test too, with only two commas in a log of three columns, and then has to be
put on one line or lose some commas.

**Fractions.** A humidity has to be a percent from 1 to 100. A spreadsheet can write 55% as 0.55, so
anything less than 1 is refused with its line, even 0 or 0.99. A 1 is always taken for 1%, and never 100%.

The program exits with 0 after any report, 1 for a mistake in a file, 2 for a wrong argument, a stay
that's refused or a file that can't be read, and 3 if output was lost. If its reader goes away, it
stops quietly with 141.

## The model
Moisture diffuses through each board's thickness and its two finishes, an hour at a time, and the
board's width follows its mean moisture. Frames are rigid. The model leaves out temperature, cupping, creep
and the lag between wetting and drying curves.

## Speed
Each SIMD lane steps one panel through the log, 32 panels to a block, on all cores. A first pass in
floats brackets every result to a few millionths of the panel's width. Where both ends of a bracket
round to the same figures and days, those are the answer. The other panels, about one in six, go
through the log again in whole numbers, exactly as the plain simulation does.

The example takes a millisecond. On four cores, 500,000 panels with a year of readings a minute apart
take about 0.27 s and 49 MB with AVX-512, and 0.5 s with AVX2. `python3 bench/load.py FOLDER` writes
those files. A file with a mistake in it is read again by a slower reader that says what's wrong,
which takes up to 2 s for a list of that size.

A stay's time grows with its length. A hundred years take 0.03 s for the example. For those 500,000 panels
they have taken from 18 to 40 s, and about 70 MB.

## What's proved, and what's only tested
In short, the forecast's figures and the safety of its range are proved, which means that they've been checked
for every possible input. Reading your files, turning them into a model of each board and printing the report
are mostly only tested, which means that they've been tried on many examples.

A forecast is defined by the plain simulation in src/plain.stet, which steps one panel an hour at a
time. The proofs are about that model, and not about real wood. They start once both files have been
turned into its numbers, and end at the figures that are handed over for printing. They hold for any
panels and a log of any length. They're about runs that finish, and don't rule out a crash.

### Proved
**Figures and first days**
- Every figure and first day that's found is the plain simulation's, whichever other panels are on
  the list, and whatever shortcuts are taken for speed. A length is only rounded up to 0.1 mm, and a
  share of the limit to a whole percent.
- The day that's given for passing the strain limit is the day on which that first happens. A panel
  that passes it is always listed as at risk, at over 100%.
- A panel is listed as at risk just when it binds, gaps, is crushed or is stretched past four fifths
  of its limit.

**Room to move**
- A panel whose joint has room for its swelling and shrinking is never pressed, crushed or stretched,
  and isn't listed as at risk. One that moves further than its room is pressed, stretched or left with
  a gap. A floating panel is never stretched at all.
- A panel that's given at least the clearances that are found for it has that room through the same
  log or stay. The digits that are written for those clearances are the ones that were found.

**The range**

A humidity is *safe* if every panel could settle in it without being crushed, or stretched past four
fifths of its limit. That's for panels as they were measured. One that has since been crushed by damper
air can split inside the range.
- No weather that stays inside the recommended range from the start crushes any panel on the list, or
  stretches one past four fifths of its limit, with or without `--humidistat`.
- Without that option, the range has just the safe whole percents, out of those that are searched. The
  search covers at least the logged humidity, and 40% to 60%. Where a panel is found to set an end, one
  percent further isn't safe for it.
- With the option, each of those ends goes to the nearest safe multiple of 5.
- The report only says that no range is safe if no whole percent from 0 to 100 is. It only says that
  none in steps of 5% is safe if some whole percent is, and no multiple of 5.
- Before a range is given, every panel is replayed through the log or the stay, with its air held
  within the range that's printed. The replay is checked on every run, and it's also proved to pass.
- The joints "still at risk" are just those at risk in that replay, and the floating ones that would bind
  once settled at the printed range's high end, or gap at its low end.
- A joint that isn't among them never binds or gaps in any weather that stays inside the range from the
  start. No such weather opens a wider gap than the one that's found for the low end.
- If the plain simulation of the log or the stay crushes a fixed panel, the lines under a recommended
  range end with the warning to keep to it from the first day.

**A stay**
- The stay is the one that the options ask for, and ends the day before its anniversary. Given a valid
  date and number, it's refused just when the log is under 365 days or it would end after 9999-12-31.
- Its figures and first days are the plain simulation's, of air that's written out for every hour of
  it. A day has its own air if it's in the log, or else that of the latest day with its month and day.
  With no such day it has the day before's, provided that the log has that one's month and day.
- A longer stay from the same day never finds less harm or a smaller clearance, and never moves a first
  day, in the forecast or in the replay.
- The joints that are found to get worse are just those that do, by plain simulations of the stay and
  of its first year. They include every joint that's at risk only after the first year.
- If a logged hour is drier than every hour of the stay, or damper, the opening lines end by asking for a
  forecast of the whole log.

**Reading**

A quick reader tries each file first. Only a file that it gives up on goes to the plain reader, which
says what's wrong. That either of them notices every mistake is only tested.
- Nothing is forecast once a plain reader has found a mistake.
- Some of the quick readers' shortcuts are sound. A word that they match is that word, in either
  case. They trim a cell as the library does, and only work out a number by themselves if it's digits
  with at most one point. Their test of names passes no character that's unsafe to print, and their
  search for two names with the same hash misses none.

The proof of the first pass, in floats, rests on some facts about each of the 65,536 rates at which wood
can follow the air. The build checks those by trying them all. src/estimates.stet says where each part
of that proof is. src/guarantees.stet, src/advice_proof.stet, src/humidistat.stet and
src/stay_proof.stet state most of the rules above, and `stet prove --list-claims` lists the claims.

### Only tested
A fault in any of these could give a wrong report although every proof holds. Those that matter most come first.

**Turning your files into the model.** The proofs don't cover how woods, finishes and readings become the
simulation's numbers. The vector code for diffusion is compared with the plain code. That is compared with a
separate layered simulation, and agrees to 1% of a change for oak of up to 25 mm.

**Noticing mistakes.** Tests check that the plain readers refuse every mistake with its line. That includes a
swallowed row, a humidity under 1, and a name that looks blank or like another. They check that other notes of
several lines are accepted, and that a bad date or number of years is refused. Only tests show that the quick
readers as a whole accept nothing more than the plain ones, and read the same values. The two are compared on
generated, restyled and damaged files, on a set of edits at each byte of a small one, and with a mistake far
into a large one.

**Printing the report.** The whole report is compared with a plain version, byte for byte. Only tests show that:
- No line is left out, and each name goes with the right line or end of the range.
- The columns, counts, dates and wording are right, and so are the printed figures other than the clearances
  and the range.
- The list of joints that get worse appears when it should, and each joint gets the right lines, both there and
  after the range.
- `--humidistat` doesn't change the text above the range, the "Below" and "Above" lines, or a report that has no
  safe range.
- A printed clearance reads back as the same length. Every tenth of a mm up to 10,000 mm is tried, and generated
  lists are forecast again with the clearances that were printed for them.

**The warnings.** The warnings about the log and about mold are only tested, and so are the days too dry or damp.
That includes that those days and the warning about mold follow the range as it's printed. The warnings about a
crushed panel and a stay's air are proved to be given. Only tests show that they're left out when they don't
apply, and that the second has the right figures.

**The ends of the range.** Only tests show that a panel really comes to harm in air that stays a percent beyond
its end of the range. The proof takes it to have settled there.

**A stay's calendar.** Only tests show that a log of 365 days has air for every day of a stay, even one from
0000-01-01. Logs that start on each day of the year are compared with a plain version that has a calendar of its
own.

**The shortcuts for speed.** Only tests show that the quick readers accept a valid file, and that an ordinary
panel's bracket is narrow. A fault there would make the program slow, but not wrong.

## Working on the code
A change has to pass `stet prove --thorough` and `stet test --thorough --scripts`. NOTES.md has the rules that
it must keep. A run goes through these modules of src/:

| Job | Where to start |
|-|-|
| Reading the files | `main`, then `quick_list` and `quick_log`, or the plain readers `parts` and `humidity_log` |
| Picking the air of the log or a stay | `exposure` and `stay` |
| Forecasting | `survey` for the whole list, `forecast` for a batch, and `estimates` and `lanes` for the vectors |
| Choosing the range and replaying it | `choice`, `advice`, `humidistat` and `replays` |
| Writing the text | `wording`, `joint_lists` and `clearances` |
| Printing it | `report` and `output` |

A module's tests are beside it. Those of the whole tool are in src/end_to_end/, with a file for each subject, and
the scripts in test/ run the built program. The plain readers, the plain models and the spec functions repeat the
code that they check on purpose, so don't merge them with it.
