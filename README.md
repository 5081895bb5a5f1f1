# grabmap

A grab that's dropped from a crane doesn't land where the ship's antenna was. grabmap carries each
antenna fix through heading, pitch, roll and the boom to the seabed. It adds up the replicates at each
station, and works out their mean grain size and sorting. It saves an SVG map colored by both, and
prints a table of positions that also lists any grabs that it couldn't place. Given the survey plan, it
also checks each grab against its target, and says which stations are still short.

## Running it
Build it with `stet build`, and try the made-up survey in example/:

    tmp/main --releases example/releases.csv --motion example/motion.csv \
      --arms example/arms.csv --sieves example/sieves.csv --map tmp/map.svg > tmp/table.csv

`--max-gap 200ms` sets how far in time a motion record may be from a release. The default is 500 ms.
Add `--plan example/plan.csv` to check the survey against its plan. An option that's given twice is refused,
even with the same value, so join several days' files into one first.

It exits with 0 even if some grabs weren't placed or some stations are short, with 1 for a mistake in
the data, with 2 for a wrong option or a file that can't be read, and with 3 if it can't write its
output. If the table's reader stops early, as `head` does, it ends quietly with 141.

## What it reads
Each file is CSV in UTF-8 with a header, and its rows and columns may come in any order. A time is either
like `2026-06-01T09:30:00.250Z` or whole milliseconds since 1970.

| File | Columns | |
|-|-|-|
| releases | `grab`, `station`, `time`, `latitude`, `longitude`, `depth_m`, `boom` | The antenna's fix in degrees on WGS 84, and the water depth. Grabs with the same station are replicates. |
| motion | `time`, `heading`, `pitch`, `roll` | Degrees. Heading is clockwise from true north, pitch is positive bow up, and roll is positive starboard down. |
| arms | `boom`, `leg`, `forward_m`, `starboard_m`, `down_m` | A boom's legs, such as antenna to pedestal and pedestal to tip, are added up. One leg is enough. |
| sieves | `grab`, one column for each sieve, `pan` | The grams left on each sieve, under its opening in micrometers. |
| plan (optional) | `station`, `latitude`, `longitude`, `tolerance_m`, `replicates` | Each station's target, how far from it a grab may land, and how many grabs are wanted. |

In the motion log, a heading, pitch or roll that's blank or `NaN`, in any case, is a missing reading. It's
copied from the first row in the file that has the same time and has that reading, so each sensor may have
its own row. If there's none, it's copied from the latest earlier row that has it, going by time and then
by the file's order. It never comes from a later time. The filled row is a record at its own time. A row
that can't be filled, as at the start of the log, is passed over, though its readings can fill later rows.
Standard error says how many rows had missing readings.

A filled reading has to have been logged within `--max-gap` of the release too. So if the gyro stops while
the logger goes on, the grabs in that stretch are listed with `no motion record within the allowed gap`.
A slower sensor needs a wider gap.

A depth of exactly 0 or 9999, however it's written, is a sounder's code for no reading. It's treated like a
blank, so the grab is listed with `no depth`. A true 0 or 9999 has to be written a centimeter off, as 0.01
or 9999.01. Other codes from 0 to 12,000, such as 999 or 9999.9, are missed, and are taken as depths.

Units and quotes that look wrong are refused, by rules that can err both ways:

| Refused | What that wrongly refuses | What it misses |
|-|-|-|
| A whole-number time from 1,000,000,000 to 9,999,999,999, which looks like seconds. | True milliseconds from 12 January to 26 April 1970, as from a logger's own clock that has run for about 12 to 116 days. Add the same amount to the times in both files. | Seconds from before 9 September 2001, and seconds counted from the start of the day, the week or the survey. |
| A stack whose coarsest opening is under 250 and whose finest is under 1, which looks like millimeters. | A true stack for fines alone, such as a pipette's 63 down to 0.5 µm. Add a column of zeros headed 250. | A stack in millimeters with no sieve under 1 mm, or with one of 250 mm or more, and a stack that mixes the units and has a heading of 250 or more. |
| In any file, a quoted cell that runs over several lines and begins with a comma or a line break. It looks like a ditto mark, a lone `"` that would swallow the rows up to the next quote. | A true remark of several lines that begins that way. Put a space after its opening quote. | A ditto mark with a space or anything else after it in its cell. If a later mark in the same column closes it, the rows between them are still lost without a word. |

## What it makes
**The map** shows each station as a disc colored by mean size, in a ring colored by sorting. Dashes
around the ring mean that over 5% was on the top sieve or in the pan, so the statistics are partly
assumed. Dots mark where its grabs landed, with a line back to the antenna. Point at a symbol to see its
name, classes and warnings.

With up to 300 stations, no symbol overlaps another. Crowded ones are moved aside, each with a red line
to a cross at its true position. Point at a line or a cross to see whose it is. Where a hundred or so
lines run together, it's easier to point at the symbol and look its name up in the table. With up to 40,
every symbol is at least 20 pixels across, and every name of up to eight characters is shown, nearer its
own symbol than any other. Above 300, symbols stay where they lie. Those that overlap get no label, and
the line under the title counts them.

**The table** is CSV, with a row for each grab and then one for each station. `status` is `placed` or
`unplaced`, and `notes` gives the reason. The `tip_` columns are the boom tip's offset from the antenna,
and `motion_offset_ms` is how long after the release its motion record was taken. Mean size and sorting
are Folk and Ward's, in phi. A station whose notes end with `a grab landed over 100 m away` may have a
mistyped fix or station name among its replicates.

## With a plan
The table gains two columns before `notes`. `from_target_m` is the straight line from a grab's landing,
or a station's position, to the target, ignoring depth. `verdict` is one of these:

| Row | Verdict | |
|-|-|-|
| grab | `on target` | The printed distance is at most the tolerance. |
| grab | `off target` | It keeps its own position and statistics, but counts for nothing at its station. |
| station | `complete` | At least `replicates` of its grabs landed on target and held sediment. |
| station | `short by N` | It needs N more. Planned stations with no release come last, in the plan's order. |
| either | `unplanned` | The plan lacks the station, so its grabs are combined unchecked. |

An unplaced grab has no verdict. If an off-target or unplanned grab's notes end with `on target for S07`,
it may have been logged under the wrong station. Standard error and a line under the map's title say how
many planned stations are complete.

On the map, each target is a green cross in its tolerance circle, beneath the symbols. A planned station
with no position is a gray diamond at its target. A short station has an orange rim, with any dashes on
top of it, and pointing at a symbol shows its verdict. An off-target grab is a red triangle in place of a
dot. One that's over 1,000 m from its target isn't drawn, and the line under the title counts those.
Symbols may cover triangles, to keep their colors clear. That line then counts the triangles whose centers
are covered, as in `23 off-target grabs hidden under symbols`. Pointing at a symbol also says how many of
its own station's grabs landed off target, whether or not they can be seen.

## What's proved, and what's only tested
The proofs start from the values that were read, and cover any run that gets as far as an answer. They're
about what's worked out. That the table prints those numbers, and that the map draws them, is only tested.

| Proved | Only tested |
|-|-|
| A logged motion reading is never changed, and a missing one is exactly the first of its kind with the same time, or else the latest earlier one. No record takes an older reading when one was logged at its own time. Each row becomes a record at its own time, unless it can't be filled. The count of rows with missing readings is right. | Telling which cells are missing readings. |
| A release uses the nearest usable record, and its motion offset is that record's. A record is usable if it, and every reading that it was filled with, was logged within the allowed gap of the release. So a nearer record with an older reading is passed over. A tie goes to the earlier record, and then to the first in the file. | |
| A release is placed if, and only if, it has a fix, a depth and a usable record. Otherwise the reason names one that it lacks. | Reading 0 and 9999 as no depth, and the words for each reason. |
| A grab lands at its release's depth, and at its release's fix moved by the boom tip's offset under that record's attitude. | Adding up the boom's legs, rotating them, and the move in latitude and longitude. Landings agree with a separate calculation to about a centimeter. |
| Every grab that was released or sieved gets one result, with its own sample and station. | |
| With a plan, a placed grab is on target if, and only if, it landed within the tolerance of its own station's target. It's unplanned if, and only if, the plan lacks that station. | Measuring and rounding that distance. Finding the other station that it's on target for. |
| Each station that has a release or is planned is listed once. A grab counts toward its own station if it was placed and isn't off target. | The stations' order. |
| A station weighs exactly what the grabs that count do, in each size class and in total. Replicates are only refused if a class would hold over a billion grams. | Whether it's said to have no sediment. |
| A station has a position if, and only if, at least one grab counts. No other grab affects its position or depth. | Working out that mean position and depth, and saying why a station has none. |
| A planned station is complete if, and only if, enough of the grabs that count held sediment. Otherwise it's short by exactly the number missing. Each station's count of its off-target grabs is right. | Counting the complete stations. |
| Cumulative weights never decrease, and the last one is the total. | Working out mean size and sorting from them, which is tested by hand and against a slow model. |
| A mean or a sorting goes in the class whose limits hold it, at every boundary. | The classes' names and colors, and that the key agrees with the symbols. |
| The table has one row for each grab and each station, with the right names and status, and no position if it's unplaced. A grab's row has its verdict, or the reason that it's unplaced. A station's row says `complete` if, and only if, it is. | Every other cell, including `short by N`, and writing the rows as CSV. |
| Every placed grab is picked for drawing, unless it's off target and over 1,000 m from its target. No other grab is. | The drawing. Tests read each dot, antenna, target and station's true position back off the graticule, to half a pixel. |

These are also only tested:
- Reading the files and options, the checks of their units and for ditto marks, the messages and the
  exit codes.
- That each step is handed the results of the last, and the same plan.
- That a plan leaves no trace unless it's given, and that filling doesn't change the table or the map of
  a log with no missing reading.
- The note about 100 m, and the dashes.
- That every off-target grab shows on the map or is counted under its title. The count is compared with
  what's painted over each triangle in the SVG.
- That the map is saved whole, and never over an input, and that an option can't be given twice.
- All that's said above of overlaps and names, on generated surveys that are read back from the SVG. A
  name's width is an estimate, since the viewer chooses the font.

Each number's range is checked at run time, as it's read. Nothing proves that a run can't panic, though
damaged files are tested. The files are held in memory. A day's log at 20 rows a second takes about half a
second and 200 MB, and 11 million motion rows with 60,000 grabs took under 5 seconds and 1.2 GB. A plan of
40,000 stations with 60,000 grabs, all off target, takes 1 to 3 seconds. The slowest that was found took
11, with every circle just missing every grab.
