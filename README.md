# grabmap

A grab that's dropped from a crane doesn't land where the ship's antenna was. grabmap carries each
antenna fix through heading, pitch, roll and the boom to the seabed. It adds up the replicates at each
station, and works out their mean grain size and sorting. It saves an SVG map colored by both, and
prints a table of positions that also lists any grabs that it couldn't place. Given the survey plan, it
also checks each grab against its target, and says which stations are still short.

## Running it
Build it with `stet build`, and try the made-up survey in example/:

    tmp/main --releases example/releases.csv --motion example/motion.csv \
      --arms example/arms.csv --sieves example/sieves.csv --map tmp/map.svg > tmp/table.csv

`--max-gap 200ms` sets how far in time a motion record may be from a release. The default is 500 ms.
Add `--plan example/plan.csv` to check the survey against its plan.

It exits with 0 even if some grabs weren't placed or some stations are short, with 1 for a mistake in
the data, with 2 for a wrong option or a file that can't be read, and with 3 if it can't write its
output. If the table's reader stops early, as `head` does, it ends quietly with 141.

## What it reads
Each file is CSV in UTF-8 with a header, and its rows and columns may come in any order. A time is either
like `2026-06-01T09:30:00.250Z` or whole milliseconds since 1970.

| File | Columns | |
|-|-|-|
| releases | `grab`, `station`, `time`, `latitude`, `longitude`, `depth_m`, `boom` | The antenna's fix in degrees on WGS 84, and the water depth. Grabs with the same station are replicates. |
| motion | `time`, `heading`, `pitch`, `roll` | Degrees. Heading is clockwise from true north, pitch is positive bow up, and roll is positive starboard down. |
| arms | `boom`, `leg`, `forward_m`, `starboard_m`, `down_m` | A boom's legs, such as antenna to pedestal and pedestal to tip, are added up. One leg is enough. |
| sieves | `grab`, one column for each sieve, `pan` | The grams left on each sieve, under its opening in micrometers. |
| plan (optional) | `station`, `latitude`, `longitude`, `tolerance_m`, `replicates` | Each station's target, how far from it a grab may land, and how many grabs are wanted. |

In the motion log, a heading, pitch or roll that's blank or `NaN`, in any case, is a missing reading. It's
copied from the latest earlier row that has that reading, going by time and then by the file's order. The
filled row is a record at its own time. A row that can't be filled, as at the start of the log, is passed
over, though its readings can fill later rows. Standard error says how many rows had missing readings.

A filled reading has to have been logged within `--max-gap` of the release too. So if the gyro stops while
the logger goes on, the grabs in that stretch are listed with `no motion record within the allowed gap`.

Units that look wrong are refused, by rules that can err both ways:

| Refused | What that wrongly refuses | What it misses |
|-|-|-|
| A whole-number time from 1,000,000,000 to 9,999,999,999, which looks like seconds. | True milliseconds from 12 January to 26 April 1970, as from a logger's own clock that has run for about 12 to 116 days. Add the same amount to the times in both files. | Seconds from before 9 September 2001, and seconds counted from the start of the day, the week or the survey. |
| A stack whose coarsest opening is under 250 and whose finest is under 1, which looks like millimeters. | A true stack for fines alone, such as a pipette's 63 down to 0.5 µm. Add a column of zeros headed 250. | A stack in millimeters with no sieve under 1 mm, or with one of 250 mm or more, and a stack that mixes the units and has a heading of 250 or more. |

## What it makes
**The map** shows each station as a disc colored by mean size, in a ring colored by sorting. Dashes
around the ring mean that over 5% was on the top sieve or in the pan, so the statistics are partly
assumed. Dots mark where its grabs landed, with a line back to the antenna. Point at a symbol to see its
name, classes and warnings.

With up to 300 stations, no symbol overlaps another. Crowded ones are moved aside, each with a red line
to a cross at its true position. Point at a line or a cross to see whose it is. Where a hundred or so
lines run together, it's easier to point at the symbol and look its name up in the table. With up to 40,
every symbol is at least 20 pixels across, and every name of up to eight characters is shown, nearer its
own symbol than any other. Above 300, symbols stay where they lie. Those that overlap get no label, and
the line under the title counts them.

**The table** is CSV, with a row for each grab and then one for each station. `status` is `placed` or
`unplaced`, and `notes` gives the reason. The `tip_` columns are the boom tip's offset from the antenna,
and `motion_offset_ms` is how long after the release its motion record was taken. Mean size and sorting
are Folk and Ward's, in phi. A station whose notes end with `a grab landed over 100 m away` may have a
mistyped fix or station name among its replicates.

## With a plan
The table gains two columns before `notes`. `from_target_m` is the straight line from a grab's landing,
or a station's position, to the target, ignoring depth. `verdict` is one of these:

| Row | Verdict | |
|-|-|-|
| grab | `on target` | The printed distance is at most the tolerance. |
| grab | `off target` | It keeps its own position and statistics, but counts for nothing at its station. |
| station | `complete` | At least `replicates` of its grabs landed on target and held sediment. |
| station | `short by N` | It needs N more. Planned stations with no release come last, in the plan's order. |
| either | `unplanned` | The plan lacks the station, so its grabs are combined unchecked. |

An unplaced grab has no verdict. If an off-target or unplanned grab's notes end with `on target for S07`,
it may have been logged under the wrong station. Standard error and a line under the map's title say how
many planned stations are complete.

On the map, each target is a green cross in its tolerance circle, beneath the symbols. A planned station
with no position is a gray diamond at its target. A short station has an orange rim, with any dashes on
top of it, and pointing at a symbol shows its verdict. An off-target grab is a red triangle in place of a
dot. One that's over 1,000 m from its target isn't drawn, and the line under the title counts those.

## What's proved, and what's only tested
The proofs start from the values that were read, and cover any run that gets as far as an answer.

| Proved | Where the proof stops, and tests take over |
|-|-|
| Each motion row becomes a record at its own time, unless it lacks a reading that no earlier row has. A reading that was logged is never changed, and a missing one is exactly the latest earlier one of its kind. The count of rows with missing readings is right. | Telling which cells are missing readings, and printing the count. |
| A record is within the allowed gap if it and all its readings were logged that near the release. Of those, a release uses the nearest in time, and a tie goes to the earlier. Of those with the same time, it uses the first. Its motion offset is that record's. | |
| A release is placed if, and only if, it has a fix, a depth and a record within the allowed gap. Otherwise the reason that's given is true of it. | The words for each reason. |
| A grab lands at its own release's depth, and at that release's fix moved by the boom tip's offset under that record's attitude. | The rotation and the move in latitude and longitude. They agree with a separate calculation to about a centimeter. |
| Every grab that was released or sieved gets one result, with its own sample and station. | |
| With a plan, a placed grab is on target if, and only if, its landing's distance from its own station's target is at most the tolerance. It's unplanned just if the plan lacks that station. | Measuring and rounding that distance. Finding the other station that it's on target for, which is tested against measuring to every target. |
| Each station that's released at or planned is listed once. The grabs that count toward it are its own that were placed and aren't off target. It weighs exactly what they do, in each size class and in total. It has a position if, and only if, there's one of them, and its position and depth are worked out from theirs alone. Replicates are only refused if a class would hold over a billion grams. | Working out that mean position and depth, the stations' order, and whether one is said to have no sediment. |
| A planned station is complete if, and only if, enough of the grabs that count toward it held sediment. Otherwise it's short by just the number missing. | Counting the complete stations. |
| Cumulative weights never decrease, and the last one is the total. | Working out mean size and sorting from them, which is tested by hand and against a slow model. |
| A mean or a sorting goes in the class whose limits hold it, at every boundary. | The classes' names and colors, and that the key agrees with the symbols. |
| The table has one row for each grab and each station. A grab's row has its name, station, status and verdict, and if it's unplaced, the reason and no position. A station's row has its name and status, no position if it's unplaced, and the verdict `complete` just if it's complete. | The rest of each row, and writing the rows as CSV. |
| The grabs that are picked for drawing are just those that were placed, less any that are off target by over 1,000 m. | The drawing. Tests read each dot, antenna, target and station's true position back off the graticule, to half a pixel. |

Also only tested: reading the files and options, the checks of their units, the note about 100 m, the
dashes, that main hands each step's results and the same plan to the next, that nothing changes without
a plan, that a log with no missing reading gives the table and map that it always did, the exit codes, and
that the map is saved whole and never over an input. So is all that's said above of overlaps and names, on
generated surveys that are read back from the SVG. A name's width is an estimate, since the viewer chooses
the font.

Each number's range is checked at run time, as it's read. Nothing proves that a run can't panic, though
damaged files are tested. The files are held in memory. A day's log at 20 rows a second takes about half a
second and 200 MB, and 11 million motion rows with 60,000 grabs took under 5 seconds and 1.2 GB. A plan of
40,000 stations with 60,000 grabs, all off target, takes 1 to 3 seconds. The slowest that was found took
11, with every circle just missing every grab.
