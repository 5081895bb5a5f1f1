# Reviews

## 2027-01-07, at 8840acb
One bug was found. It's a deliberate departure from the ticket, which NOTES.md puts to the owner.

### What was tried
- 3,000 generated surveys of 1 to 301 stations against a separate model, with and without a plan, at the
  poles and the 180th meridian, with shuffled logs, tied times and missing readings. Positions,
  statistics, verdicts, overlaps and short names all agreed with the rules as NOTES.md words them.
- Odd times, weights, readings, gaps and names; byte-order marks and CR LF; files that were empty, cut
  short, doubled or piped in; and `--map` at a link to an input, a folder and standard output.
- A day's log (0.3 to 0.6 s), and 100,000 grabs or planned stations, spread out or on one spot (under
  2 s). Five maps were looked at in a browser. Nothing panicked.

### Bug: a filled record at the very time of a release is passed over
With the arm `crane,all,-12,6,9.5` and the release `A1,A,1780304657600,56.46,-5.48,20,crane`, give this log:

    time,heading,pitch,roll
    1780304657000,90,0,0
    1780304657600,,0,10
    1780304658000,90,0,5

- **Right:** `motion_offset_ms` 0 and `tip_north_m` -4.26, as when the 90 is filled in by hand. The ticket
  says that a filled row "is a record at its own time", and SPEC.md that each release "uses the motion
  record nearest in time".
- **Seen:** `motion_offset_ms` 400 and `tip_north_m` -5.15, with no note. The roll that was logged at the
  release is dropped for one 400 ms later, and the grab moves 0.89 m.

It also loses grabs, with the ticket's own logger. Give rows at 1780304657000 and each 50 ms up to 200 ms
later, with a heading in only the first and the last, a release at 1780304657100, and `--max-gap 50ms`.

- **Right:** placed, with `motion_offset_ms` 0, as when the log is filled in by hand.
- **Seen:** unplaced, with `no motion record within the allowed gap`, though three filled rows are within it.

Here are 1,000 releases at random times, on a log of 20 rows a second with a steady heading and a 10° roll.
Filled in by hand, the same logs place them all.

| Gyro | `--max-gap` | Unplaced | Placed by a farther record | Moved by up to |
|-|-|-|-|-|
| 5 a second | 500 or 200 ms | 0 | 0 | |
| 5 a second | 100 ms | 0 | 361 | 0.15 m |
| 5 a second | 50 ms | 467 | 136 | 0.07 m |
| 1 a second | 500 ms | 0 | 468 | 0.64 m |
| 1 in 2 seconds | 500 ms | 485 | 236 | 0.64 m |

The departure is meant for a gyro that stopped minutes or hours before. What should happen then is still
the owner's to decide, since the ticket as written would use the old heading.

### For the owner to decide
Each of these was seen, exits with 0, and gives no warning of its own.

1. **Sieves in other units still turn sand or gravel into mud.** Weights of `0,10,40,30,10,2,1,1` under
   `63,31.5,16,8,4,2,1,pan` in millimeters are gravel, and come out as mud of 15.9 µm. README.md names
   that gap. It doesn't name mesh numbers: `1,10,40,30,10,2,1` under `10,18,35,60,120,230,pan` is coarse
   sand, and comes out as mud. Phi headings of `1,2,3,4` give mud too.
2. **Other whole-number times are read as milliseconds.** In seconds of the day, a release at 34200 is
   placed from a record at 34600, which is 400 s later. README.md names that gap. It doesn't name packed
   dates: 20260601093000 is placed from 20260601093459, five minutes later, with an offset of 459 ms.
3. **A file that's cut short inside its last number is read as whole.** Under `grab,500,250,pan`, cutting
   `A1,10,40,35.5` to `A1,10,40,3` turns very fine sand into medium sand. The only sign is that the last
   line has no ending.
4. **One wild fix can still shrink the survey to a blot,** without a plan or under a station that the
   plan lacks. Add a release at 0,0 under `s01` to the example, and its scale bar becomes 2,000 km.
   NOTES.md names this.
5. **`--map out.svg > out.svg` loses the table.** NOTES.md names this.

## 2027-01-07, a second look, at 54c1ec8
No new bug was found. The code hasn't changed, so the bug and the five items above still stand.

### What was tried
- About 3,000 generated surveys of 2 to 400 stations, in lines, rings, grids and heaps, with short, wide
  and long names. Each map was read back by a separate checker, for overlaps and their count, covered
  crosses, names, and symbols or circles off the chart. Each `on target for` was checked against a search
  of every target. All agreed with README.md and NOTES.md.
- 346 more maps were measured in a browser. No labels collided or left the chart, and every disc and ring
  could be pointed at.
- Names with markup, quotes, line breaks and control characters, which all gave well-formed SVG. Quotes in
  ignored columns, lone CRs, other encodings, time zones, a leap second, and times in microseconds.
- Repeated options, the table given back as an input, a full disk, and `--map` at a hard link to an input,
  a dangling link and a private file. Nothing panicked.

### For the owner to decide
Each of these was seen, exits with 0, and gives no warning of its own. The worst come first.

6. **An option that's given twice drops its first file.** Split the example's releases and sieves into
   two days of 18 grabs, and give `--releases` and `--sieves` once for each day. It says
   `placed 17 of 18 grabs`, and the first day is in neither the table nor the map. With two `--motion`
   logs, the first one's grabs get `no motion record within the allowed gap`, and `--map` will overwrite
   that log if it's named. Many commands let the last option win, but nothing here says so.
7. **Ditto marks in an ignored column swallow rows.** Add a last column `remarks` to the example's plan,
   with a lone `"` for S12 and S13. S13, which was never sampled, vanishes, and it says
   `10 of 12 planned stations complete`. A release is lost the same way. That's valid CSV for a cell of
   two lines, so it takes a file that was typed by hand.
8. **A sounder's 0 or 9999 for no reading is averaged in as a depth.** Replicates at 40, 0 and 9999 m give
   a station at 3346.33 m. Only codes under 0 or over 12,000 are refused.
9. **With a row for each sensor, a reading at the very time of a release can go unused.** With the first
   review's arm and a release at 1780304657000, give this log:

       time,heading,pitch,roll
       1780304656600,90,0,0
       1780304657000,90,,
       1780304657000,,0,10

   The roll from 400 ms before is used, though `motion_offset_ms` is 0. Swap the last two rows, and the
   grab moves 1.74 m. That follows from the ticket's order of filling, and from NOTES.md's rule that the
   first of the records with one time is used.
10. **Without a plan, a grab that's logged under the next station is combined unremarked.** Put the
    example's S01b under S02, 55 m away. S02 moves 14 m, and its mean goes from 1305 to 1518 µm. The note
    about 100 m is measured from the mean, so two replicates can be nearly 200 m apart without it.
11. **Shrunken symbols can hide every off-target triangle.** On a 15 by 15 grid of stations 500 m apart,
    with 23 grabs about 45 m from the others at their stations and off target, the key shows a triangle
    and the chart shows none. The table and the orange rims are right. NOTES.md names this for dots, but
    README.md says that only a grab over 1,000 m away isn't drawn.
