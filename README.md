# panelcast

Forecasts how the wooden panels of an antique will move in a year of indoor air. Give it a list of
panels and a humidity log. It names the joints that will gap, bind or risk a split, the clearance
that each needs, and the humidity range to recommend to the owner.

    stet build -o tmp/panelcast
    tmp/panelcast examples/bureau.csv examples/apartment.csv

The example is a made-up bureau that leaves a workshop at 55% humidity for a heated apartment:

    6 panels over 365 days, from 2025-10-01 to 2026-09-30
    Logged humidity: 22% to 68%

    Joints at risk: 5 of 6
      left side      may split: over its strain limit on 2025-11-10, and peaks at 192% of it
                     is crushed by its frame, and stays up to 1.2 mm narrower
      top            may split: over its strain limit on 2026-01-08, and peaks at 103% of it
      backboard      opens a gap of up to 2.0 mm, first on 2025-10-28
      drawer side    binds, first on 2026-06-07
                     is crushed by its frame, and stays up to 0.3 mm narrower
      drawer bottom  is crushed by its frame, and stays up to 0.1 mm narrower

    Clearance that each joint needs to move freely, in mm
      panel          joint     to swell  has  to shrink  has  of strain limit
      left side      fixed          3.1  0.0        8.3  0.0             192%
      top            fixed          1.7  0.0        5.1  0.5             103%
      backboard      floating       1.9  3.0        4.0  2.0                -
      door panel     floating       1.0  1.5        2.7  4.0                -
      drawer side    floating       1.4  0.3        3.3  5.0                -
      drawer bottom  fixed          1.8  0.0        3.9  1.5              63%

    Recommended humidity: 43% to 61%
      Below 43%, left side is at risk of splitting.
      Above 61%, left side is at risk of being crushed.
      The logged room is too dry on 178 days, and too damp on 44 days.
      Replayed within this range, the log keeps every panel under its strain limit.

    Joints still at risk within that range: 1 of 6
      drawer side  binds, first on 2026-06-07

It exits with 0 after any report, 1 for a mistake in a file, 2 for a wrong argument or a file that
can't be read, and 3 if output was lost. If its reader goes away, it stops quietly with 141.

## The list of panels
A CSV file with a row for each panel. Measure across the grain, and add both edges' room together.

| Column | What to write |
|-|-|
| `name` | A name that no other panel has |
| `wood` | ash, beech, birch, cherry, elm, lime, mahogany, maple, oak, pine, poplar, spruce, teak or walnut |
| `cut` | flat, rift or quarter |
| `width_mm`, `thickness_mm` | From 1 to 10,000, and from 0.1 to 1,000 |
| `front`, `back` | Each face's finish: bare, wax, oil, veneer, shellac, varnish or paint |
| `joint` | `fixed` if it's glued, nailed or screwed across the grain. `floating` for a panel in a groove, a door or a drawer |
| `swell_room_mm` | How much it can widen before the frame stops it |
| `shrink_room_mm` | How much it can narrow before its fixings pull, or if it floats, before a gap shows |
| `measured_at_rh` | The humidity, in percent, that it had settled in when you measured it |

These columns are optional, and so is each of their cells. With the first two, `wood` and `cut` aren't needed.

| Column | What to write | If it's blank |
|-|-|-|
| `swelling` | Percent of width for each percent of moisture, from 0.01 to 0.8 | By wood and cut |
| `diffusivity` | Square mm an hour, from 0.001 to 100 | By wood |
| `crush_limit` | The squeeze, in percent of width, past which it stays narrower | 0.4 |
| `strain_limit` | The stretch, in percent of width, past which it may split | 0.9 |
| `note` | Anything | |

## The log
A CSV file with the columns `time` and `humidity`, in percent. Other columns are ignored. A time is
`2027-01-31`, `2027-01-31 18:30` or RFC 3339. Readings can come at any intervals and in any order.

## The model
Moisture diffuses through each board's thickness and its two finishes, an hour at a time, and the
board's width follows its mean moisture. Frames are rigid. It leaves out temperature, cupping, creep
and the lag between wetting and drying curves. The tables of woods and finishes hold typical values,
and the forecast hasn't been compared with real furniture, so give your own numbers where you have them.

The recommended range guards against splits and crushing. Joints that would still bind or gap inside
it are listed after it.

## Speed
Each SIMD lane steps one panel through the log, 32 panels to a block, on all cores. A first pass in
floats brackets every result to a few millionths of the panel's width. Where both ends of a bracket
round to the same figures and days, those are the answer. The other panels, about one in six, go
through the log again in whole numbers, exactly as the plain simulation does.

The example takes a millisecond. On four cores, 500,000 panels with a year of readings a minute apart
take about 0.27 s and 47 MB with AVX-512, and 0.5 s with AVX2. `python3 bench/load.py FOLDER` writes
those files. A file with a mistake in it is read again by a slower reader that says what's wrong,
which takes up to 2 s for a list of that size.

## What's proved, and what's only tested
These are proved of the plain simulation in src/plain.stet, for every panel and log:
- The first hour that it gives for passing the strain limit is the hour in which that happens.
- A panel whose joint has room for its swelling and shrinking is never pressed, crushed or stretched.
  A floating panel is never stretched at all.
- A joint that's given the clearances that it finds, rounded as in the report, has that room through
  the same log.
- No weather that stays inside the range that's found for some panels, or inside a narrower one, takes
  any of them to its strain limit or crushes it.

The replay of the log within the range is checked for every panel on every run, before the range is
given.

These are only tested:
- That the lanes give the plain simulation's figures and first days. That covers the exact lanes, the
  floats' brackets, and the whole report, which is compared with a plain version byte for byte.
- Reading both files, and turning woods, finishes and readings into the simulation's numbers. The
  quick readers and the vector code for diffusion are compared with plain ones. The diffusion is also
  compared with a separate layered simulation, and agrees to 1% of a change.
- That the recommended range is the narrowest of those found for each batch of panels, that a range is
  found when there is one, and that it's as wide as it can be. Also that the replay's air is the log's,
  held within it.
- Which results count as risks, turning hours into dates, and the report's wording.
