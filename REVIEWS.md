# Reviews

## 2027-01-08, of commit 7c197f8
One bug was found. Nothing that was tried broke SPEC.md's three rules or the two for `--humidistat`.

### What was tried
- About 6,000 generated lists and logs through the built tool, against a separate model of the whole
  report. They had extreme boards, shuffled and repeated readings, long quoted notes, stays around
  29 February, and `--humidistat` with a range, with none on the dial and with none at all. Every line
  matched. The columns' padding wasn't compared.
- The diffusion against 900 terms of its series, for oak from 6 to 1,000 mm.
- Odd line endings, quotes, byte-order marks, numbers, times, names and options. Files that were
  doubled, cut short, linked, piped or replaced during a run, the report as input, and a full disk.
- 500,000 panels for a year (0.5 s) and for 100 years (40 s), and a log of 7,000 years. Nothing panicked.

The rows below have the columns of examples/bureau.csv.

### Bug 1: a joint that binds or gaps inside the recommended range isn't listed
    drawer,oak,flat,180,10,bare,bare,floating,0.3,5,45

    time,humidity
    2026-01-01,30
    2026-06-01,45
    2026-12-31,30

- **The right answer** lists the drawer after the range. README.md says "Joints that would still bind
  or gap inside it are listed after it", and NOTES.md says the same. With a log that stays at 50%, the
  tool itself says that this drawer binds on the second day.
- **The program** prints "Recommended humidity: 30% to 54%", or 30% to 50% with `--humidistat`, and then
  "Joints still at risk within that range: none". Binding isn't mentioned anywhere in the report.
- **A gap is missed too.** `back,pine,flat,300,8,bare,bare,floating,3,1,55`, with readings of 50, 60 and
  50 on those dates, gets 40% to 60% and "none". With a log that stays at 42%, it opens a gap of 0.7 mm.

### For the owner to decide
These follow the rules as they're written, or are stated gaps, but could hurt a user. The worst is first.

1. **Should the report say that the range only holds for a piece that's still as it was measured?** The
   example's left side gets 43% to 61%. Log 68% from 2026-06-01, and 43% from 2026-09-01 to 2027-05-31,
   as for an owner who only follows the advice after one summer. The crushed panel passes its limit on
   2026-09-08, in air inside the range, and peaks at 137%. Rule 4 in NOTES.md doesn't mention this.
2. **Should a stay take its air from a long silence?** In examples/apartment.csv, mistype the last date
   as 2027-09-30, and give `--from 2027-10-01 --years 10`. The whole stay is then one reading, and the
   report says "Joints at risk: none", with the left side at 26% of its limit in place of 219%. It warns
   that readings are 366 days apart, but still shows "Logged humidity: 22% to 68%".
3. **Should a note be allowed to swallow a row?** Add a `note` column, and type a ditto mark in two rows:

       back,oak,flat,300,9,wax,wax,floating,5,9,55,"
       side,oak,flat,480,14,veneer,bare,fixed,0,0,55,"

   That's valid CSV for one row, so the side is dropped with no warning. With the example's log, the
   report finds no risk and recommends 22% to 68%, in which the side reaches 192% of its limit.
4. **Should a file that ends with no line break get a warning?** Cut the last two bytes off the example's
   log, and 49% is read as 4%, which takes the drawer bottom from 63% of its limit to 100%. Do that to
   the list, and a panel was measured at 5%, so "No humidity range is safe". The 5% is never shown.
5. **Is the safe multiple of 5 the one that's wanted?** This is open in NOTES.md. The left side, measured
   at 54%, gets 42% to 60%, and with `--humidistat` 45% to 60%, where the ticket's nearest multiple is
   40%. At 40% it reaches 90% of its limit, so the program's choice is the safer one.
6. **Is a slow board's error acceptable in a stay?** README.md gives it for one year, and it can grow.
   Over ten of the example's years, bare oak's shrinkage is 7% high at 300 mm thick, but 144% high at
   1,000 mm. Up to 150 mm it's within 2%, so furniture is hardly affected.

## 2027-01-08, a second review, of commit ceb1239
No new bug was found. The code hasn't changed, so bug 1 and the six questions above are still open.

### What was tried
- The quick readers against the plain ones, which a blank first line forces. 600,000 panels from the
  whole range of boards and limits gave the same report. So did 500 edits near where a large file is cut
  into pieces, or else the same mistake and line. Shuffling those panels changed no clearance or strain.
- 100,000 of them, given the clearances that were printed for a five-year stay. None was left at risk.
- 336 boards against a separate layered simulation: three woods, 0.6 to 300 mm, unlike faces, and
  measured at 30% to 55%. No clearance was too small.
- A log of 2.6 million readings reversed, doubled and interleaved, and 3 million with one time. Leap
  seconds, zones, both ends of the calendar, and air held at and just past each end of the example's range.
- 16,000 empty columns, a million empty rows, one core, and output that's closed or non-blocking. Nothing
  panicked or was slow. 500,000 panels for 100 years took 18 s, which is near README.md's figure.
- Two oddities pass, and change no figure: a name that's only a blank braille cell (U+2800), and a
  misspelled wood or cut in a row whose own numbers replace it.

### For the owner to decide
These too follow the rules as they're written, but could hurt a user. The worst is first.

7. **Should a stay say that it leaves out a long log's earlier years?** Add a second year to
   examples/apartment.csv, at 52% every day, and forecast the bureau with `--from 2027-10-01 --years 10`.
   The report says "Air taken from the log of 2025-10-01 to 2027-09-30", "Logged humidity: 22% to 68%"
   and "Joints at risk: none", with no warning. Only the mild year was used, so the left side shows 21%
   of its limit, where the first year alone gives 219%. Unlike in 2, nothing is wrong with this log.
8. **Should a log of two sensors get a warning?** Give each of the example's readings the time 09:00, and
   add one of 55% from a storeroom at 09:01, with a `room` column to tell them apart. The storeroom's
   holds for all but a minute of each day, so the report says "Logged humidity: 52% to 55.2%" and "Joints
   at risk: none". With a cellar's 65% at 09:00 instead, the two are averaged, and no panel "may split".
9. **Should the table say that a joint needs both clearances?** "To shrink" leaves out crushing. Forecast
   `side,oak,flat,480,14,veneer,bare,fixed,0,3,30` with the example's log and `--years 2`. It needs 1.5 mm
   to shrink and has 3.0, yet reaches 150% of its limit. Without the option it shows only 41%, so a
   restorer who loosens the fixings and accepts the crushing could take the split to be prevented.
10. **Should a humidity of under 1% be taken for a fraction?** A spreadsheet can write 55% as 0.55. With
    that in the bureau's list, the report recommends "0% to 4%", with no warning like the one for mold.
    With fractions in the log too, it also says "Joints at risk: none". In air under 1%, the real left
    side reaches 406% of its limit.
11. **Should the first reading count from midnight?** A logger that's switched on in a damp hand reads 85%
    at 18:00, and 55% at 18:01. That's taken as 18 hours at 85%, and the left side "is crushed by its
    frame" by 1.1 mm. With one more reading, of 55% at 17:59, it isn't at risk.
