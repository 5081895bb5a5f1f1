# grabmap

grabmap is for analysts of seabed surveys. A grab that's dropped from a crane on a rolling ship doesn't
land where the ship's antenna was, so grabmap carries each antenna fix through heading, pitch, roll and
the boom to the seabed. It then adds up the replicate grabs at each station, and works out their mean
grain size and sorting.

It saves an SVG map colored by both, and prints a table of positions that also lists any grabs that it
couldn't place. Given the survey plan, it checks each grab against its target too, and says which
stations still need more grabs.

## A first run
From this folder, build the program and run it on the made-up survey in example/:

    stet build
    tmp/main --releases example/releases.csv --motion example/motion.csv \
      --arms example/arms.csv --sieves example/sieves.csv --map tmp/map.svg > tmp/table.csv

It prints a summary on standard error:

    grabmap: placed 34 of 36 grabs

Open tmp/map.svg in a browser to see the map. The table is in tmp/table.csv, and here are its header and
its rows for station S06. One of that station's three grabs had no motion record near enough in time, so
it's listed but left off the map.

    kind,grab,station,status,latitude,longitude,depth_m,tip_north_m,tip_east_m,tip_down_m,motion_offset_ms,total_g,mean_phi,mean_um,sorting_phi,size_class,sorting_class,notes
    grab,S06a,S06,placed,56.4591592,-5.4780505,21.10,15.92,-1.15,7.25,-15,107.4,0.762,589.7,0.736,coarse sand,moderately sorted,
    grab,S06b,S06,placed,56.4591330,-5.4780722,20.80,15.83,4.14,6.28,31,106.21,0.748,595.4,0.736,coarse sand,moderately sorted,
    grab,S06c,S06,unplaced,,,,,,,,159.34,0.706,613.0,0.734,coarse sand,moderately sorted,no motion record within the allowed gap
    station,,S06,placed,56.4591461,-5.4780614,20.95,,,,,213.61,0.755,592.5,0.736,coarse sand,moderately sorted,2 of 3 grabs combined

There are two more options. `--plan example/plan.csv` checks the survey against its plan. `--max-gap 200ms`
sets the allowed gap, which is how far in time a motion record may be from a release. The default is 500 ms.

## What the map and the table show
**The map** shows each station as a disc colored by mean size, in a ring colored by sorting. Dashes
around the ring mean that over 5% was on the top sieve or in the pan, so the statistics are partly
assumed. Dots mark where its grabs landed, with a line back to the antenna. Point at a symbol to see its
name, classes and warnings.

With up to 300 stations, no symbol overlaps another. Crowded ones are moved aside, each with a red line
to a cross at its true position. Point at a line or a cross to see whose it is. With up to 40 stations,
every symbol is at least 20 pixels across, and every name of up to eight characters is shown, nearer its
own symbol than any other.

**The table** is CSV, with a row for each grab and then one for each station. `status` is `placed` or
`unplaced`, and `notes` gives the reason. The `tip_` columns are the boom tip's offset from the antenna,
and `motion_offset_ms` is how long after the release its motion record was taken. Mean size and sorting
are Folk and Ward's, in phi. A station whose notes end with `a grab landed over 100 m away` may have a
mistyped fix or station name among its replicates.

## The files that you supply
Each file is CSV in UTF-8 with a header, and its rows and columns may come in any order. A time is either
like `2026-06-01T09:30:00.250Z` or whole milliseconds since 1970.

| Option | Columns | What they hold |
|-|-|-|
| `--releases` | `grab`, `station`, `time`, `latitude`, `longitude`, `depth_m`, `boom` | Each row has the antenna's fix in degrees on WGS 84, and the water depth. Grabs with the same station are replicates. |
| `--motion` | `time`, `heading`, `pitch`, `roll` | The angles are in degrees. Heading is clockwise from true north, pitch is positive bow up, and roll is positive starboard down. |
| `--arms` | `boom`, `leg`, `forward_m`, `starboard_m`, `down_m` | A boom's legs, such as antenna to pedestal and pedestal to tip, are added up. One leg is enough. |
| `--sieves` | `grab`, one column for each sieve, `pan` | Each sieve's column is headed by its opening in micrometers, and holds the grams left on it. |
| `--plan` (optional) | `station`, `latitude`, `longitude`, `tolerance_m`, `replicates` | Each row has a station's target, how far from it a grab may land, and how many grabs are wanted. |

An option that's given twice is refused, even with the same value, so join several days' files into one
first. A `--map` that names one of the inputs is refused too.

The program exits with 0 even if some grabs weren't placed or some stations are short. It exits with 1
for a mistake in the data, with 2 for a wrong option or a file that can't be read, and with 3 if it can't
write its output. If the table's reader stops early, as `head` does, it ends quietly with 141.

## Checking against a plan
With a plan, the table gains two columns before `notes`. `from_target_m` is the straight line from a
grab's landing, or a station's position, to the target, ignoring depth. `verdict` is one of these, though
an unplaced grab has none:

| Row | Verdict | What it means |
|-|-|-|
| grab | `on target` | The printed distance is at most the tolerance. |
| grab | `off target` | It keeps its own position and statistics, but counts for nothing at its station. |
| station | `complete` | At least `replicates` of its grabs landed on target and held sediment. |
| station | `short by N` | It needs N more. Planned stations with no release come last, in the plan's order. |
| either | `unplanned` | The plan lacks the station, so its grabs are combined unchecked. |

If an off-target or unplanned grab's notes end with `on target for S07`, it may have been logged under the
wrong station. Standard error and a line under the map's title say how many planned stations are complete.

On the map, each target is a green cross in its tolerance circle, beneath the symbols. A planned station
with no position is a gray diamond at its target. A short station has an orange rim, with any dashes on
top of it. Pointing at a symbol shows its verdict, and how many of its own grabs landed off target,
whether or not they can be seen.

An off-target grab is a red triangle in place of a dot. One that's over 1,000 m from its target isn't
drawn, and the line under the title counts those. Symbols may cover triangles, to keep their colors clear.
That line then counts the triangles whose centers are covered, as in
`23 off-target grabs hidden under symbols`.

## Missing readings
In the motion log, a heading, pitch or roll that's blank or `NaN`, in any case, is a missing reading. It's
copied from the first row in the file that has the same time and has that reading, so each sensor may have
its own row. If there's none, it's copied from the latest earlier row that has it, going by time and then
by the file's order. The filled row is a record at its own time. A row that can't be filled, as at the
start of the log, is passed over, though its readings can fill later rows. Standard error says how many
rows had missing readings.

A filled reading has to have been logged within the allowed gap of the release too. So if the gyro stops
while the logger goes on, the grabs in that stretch are listed with
`no motion record within the allowed gap`. A slower sensor needs a wider gap.

A depth of exactly 0 or 9999, however it's written, is a sounder's code for no reading. It's treated like a
blank, so the grab is listed with `no depth`.

## What's proved, and what's only tested
The proofs start from the values that were read, and cover any run that gets as far as an answer. They're
about what's worked out. That the table prints those numbers, and that the map draws them, is only tested.

**Filling the motion log.** It's proved that a logged reading is never changed, and that a missing one is
the first of its kind with the same time, or else the latest earlier one. No record takes an older reading
when one was logged at its own time. Each row that can be filled becomes a record at its own time, and the
rows with missing readings are counted rightly. Telling which cells are missing is only tested.

**Choosing a record.** It's proved that a release uses the nearest usable record, and that its motion
offset is that record's. A record is usable if it and all its readings were logged within the allowed gap
of the release. A tie goes to the earlier record, and then to the first in the file.

**Placing a grab.** It's proved that every grab that was released or sieved gets one result, with its own
sample and station. A release is placed exactly when it has a fix, a depth and a usable record, and
otherwise the reason names one that it lacks. It lands at its own depth, and at its fix moved by the boom
tip's offset under that record's attitude. Adding up the boom's legs, rotating them and moving the fix are
only tested, and agree with a separate calculation to about a centimeter.

**Combining replicates.** A grab counts toward its station if it was placed and isn't off target. It's
proved that a station weighs exactly what the grabs that count do, in each size class and in total, and
that they're only refused if a class would hold over a billion grams. A station has a position exactly
when a grab counts, and no other grab affects its position or depth. Each station that has a release or is
planned is listed once. The stations' order, the working out of their mean positions and depths, and the
note about 100 m are only tested.

**Grain size.** It's proved that cumulative weights never decrease, and that the last one is the total. A
mean or a sorting goes in the class whose limits hold it. Working out the mean and the sorting is only
tested, by hand and against a slow model.

**The plan.** It's proved that a placed grab is on target exactly when it landed within the tolerance of
its own station's target, and unplanned exactly when the plan lacks that station. A planned station is
complete exactly when enough of the grabs that count held sediment, and is otherwise short by the number
missing. Each station's count of off-target grabs is right. Measuring and rounding the distance, finding
another station that a grab is on target for, and counting the complete stations are only tested.

**The table.** It's proved to have one row for each grab and each station, with the right names and status,
and no position if it's unplaced. A grab's row has its verdict, or the reason that it's unplaced. A
station's row says `complete` exactly when it is. Every other cell, the wording of the reasons, and
writing the rows as CSV are only tested.

**The map.** It's proved that every placed grab is picked for drawing, unless it's off target and over
1,000 m from its target, and that no other grab is. All the drawing is only tested, by reading the SVG
back. The tests find each dot, antenna, target and station's true position on the graticule, to half a
pixel. They check the colors and dashes against the key and the table. On generated surveys, they check
what's said here of overlaps and names, and that every off-target grab shows or is counted.

**Everything else** is only tested. That includes reading the files and options, the messages and exit
codes, and that each step is handed the results of the last. It's also tested that the map is saved whole
and never over an input, that a plan leaves no trace unless it's given, and that filling changes nothing
in a log with no missing reading. Nothing proves that a run can't panic, though damaged files are tested.

## Limits

### Mistakes that can go unnoticed
Each of these can give a wrong answer with no warning, and an exit code of 0.

- **Sieves in other units.** Mesh numbers such as `10,18,35,60`, and phi headings such as `1,2,3,4`, are
  read as micrometers, so sand comes out as mud. A stack in millimeters is caught only by the rule below.
  That misses one with no sieve under 1 mm, and any stack with a heading of 250 or more.
- **Other whole-number times.** A packed date such as 20260601093000 is read as milliseconds, so a record
  from five minutes later can seem to be within the gap. The same goes for seconds from before
  9 September 2001, and seconds counted from the start of the day, the week or the survey.
- **A file that's cut inside its last number.** It's read as whole, so a weight of 35.5 may become 3.
- **A grab that's logged under the wrong station.** Without a plan, it's combined with that station's
  own. The note about 100 m is measured from their mean position, so two replicates can be nearly 200 m
  apart and get no note.
- **Other codes for no depth.** One such as 999 or 9999.9 is taken as a depth.
- **A ditto mark with a space or anything else after it in its cell.** If a later mark in the same column
  closes it, the rows between them are lost.
- **Sending the table to the map's file.** With `--map out.svg > out.svg`, the table is lost.

### Good data that can be taken for a mistake
- A whole-number time from 1,000,000,000 to 9,999,999,999 is refused, since it looks like seconds. That
  includes true milliseconds from 12 January to 26 April 1970, as from a logger's own clock that has run
  for about 12 to 116 days. To use those, add the same amount to the times in both files.
- A stack whose coarsest opening is under 250 and whose finest is under 1 is refused, since it looks like
  millimeters. For a true stack of fines, such as a pipette's 63 down to 0.5 µm, add a column of zeros
  headed 250.
- In any file, a quoted cell that runs over several lines and begins with a comma or a line break is
  refused. It looks like a ditto mark, a lone `"` that would swallow the rows up to the next quote. If a
  true remark begins that way, put a space after its opening quote.
- A true depth of 0 or 9999 has to be written a centimeter off, as 0.01 or 9999.01.

### What the files may hold
A number that's out of its range stops the run.

- Each release has one antenna fix. A continuous navigation log isn't read.
- Heading is from -180 to 360 degrees, pitch is within 90, and roll is within 180.
- A leg is at most 1,000 m along each axis, and a depth is from 0 to 12,000 m.
- A stack has at most 63 sieves, with openings from 0.001 µm to 10 m. A weight has at most six decimals,
  and a class holds at most a billion grams, even with its replicates added.
- A plan's tolerance is from 0 to 1,000 m. Its replicates are from 1 to 1,000, with no decimal point.

### What the map can't show well
- Above 300 stations, symbols stay where they lie. Those that overlap get no label, and the line under the
  title counts them.
- Where a hundred or so red lines run together, it's easier to point at a symbol and look its name up in
  the table than to follow its line.
- A name's width is an estimate, since the viewer chooses the font. Names of round capitals, such as O, are
  a little wider than that, and two of them may run together.
- One wild fix, such as 0,0, shrinks the rest of the survey to a blot, unless a plan shows that it's off
  target. So does a wrong target.
- The scale is true at the middle latitude, so a survey that spans many degrees or lies at a pole looks
  stretched. The table isn't affected.

### Time and memory
The files are held in memory. A day's log at 20 rows a second takes about half a second and 200 MB, and
11 million motion rows with 60,000 grabs took under 5 seconds and 1.2 GB. A plan of 40,000 stations with
60,000 grabs, all off target, takes 1 to 3 seconds. The slowest that was found took 11 seconds, with every
circle just missing every grab.

NOTES.md has the finer rules, and AGENTS.md says how the code is laid out.
