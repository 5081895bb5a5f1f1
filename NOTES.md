# Notes

## Rules that must always hold
1. Of the motion records within the allowed gap, each release uses the nearest in time, and a tie goes to
   the earlier one.
2. A release with no record within the allowed gap is left off the map and listed, never guessed. A
   filled record is within the gap only if the rows that its readings came from are too, even if that
   passes over a nearer record.
3. A grab lands straight below the boom tip, wherever heading, pitch and roll have swung it.
4. Adding replicates keeps each size class separate, and the combined total is exactly the sum of the
   replicates' totals.
5. A grab's cumulative weights never decrease, and the last one is its total.
6. No grab goes missing: each one in the input is in the table once, placed or with the reason why not.
7. On a map of up to 300 stations, both colors of every station can be seen, and where it truly lies
   can be found.
8. No label stands for a symbol that another overlaps.
9. Nothing from an off-target grab reaches any station's weights, position or depth, and the grabs that
   count still add up exactly.
10. Every planned station is in the table once, and is called complete only if enough of its own grabs
    landed on target and held sediment.
11. Without `--plan`, the table and the map have no trace of a plan: no column, mark or line of text.
12. A reading that's in the motion log is never changed, and a record never takes an older reading when
    one was logged at its own time. A filled one is exactly the first of its kind with that time, or else
    the latest earlier one, and never a zero or one from a later time.
13. Filling has no effect on the table or the map of a log with no missing reading.
14. No input file that's named on the command line is ever silently dropped or replaced.
15. Every off-target grab either shows on the map or is counted under its title.

## Other rules
- Each release has one antenna fix. A continuous navigation log isn't read.
- The depth is the water depth. The grab falls plumb, so the depth never moves it sideways.
- A replicate that couldn't be placed doesn't count toward its station. The table still gives its own
  statistics.
- "Moderately sorted" starts at 0.7 phi, though some published versions of the scale have 0.71.
- A record exactly the allowed gap away is used. Of records with the same time, the first in the file
  is used.
- A release with a blank latitude, longitude or depth is listed as unplaced, and so is a grab that was
  sieved but never released. A heading, pitch or roll that's blank or `NaN` is a missing reading. Any
  other blank or bad cell, such as a time, a weight or a heading of `-NaN`, stops the run, and names its
  file and line.
- A motion row with a time and no readings is filled like any other. The count of rows with missing
  readings includes those that couldn't be filled, but not rows of empty cells.
- A release that lacks several things is listed with the first of them: motion, then fix, then depth.
- A repeated grab, sieve, leg of a boom or planned station is refused, and so is a boom that the arms
  file lacks.
- Extra columns are ignored, except in the sieves file, where one may be a mistyped sieve. Headings may
  be in any case, and one that's read may not be repeated. The names of grabs, stations and booms must
  match exactly.
- A row of empty cells is passed over, even above the header. Any other must be as wide as the header.
- A ditto mark that's the last quote in its file is refused as `a quote isn't closed`, at its own line.
- Heading is from -180 to 360, pitch within 90 and roll within 180 degrees. A leg is at most 1,000 m
  along each axis, a depth from 0 to 12,000 m, and a sieve's opening from 0.001 µm to 10 m.
- A stack has at most 63 sieves. A weight has at most six decimals, and a class holds at most a billion
  grams, even with its replicates added. Within those limits, every sum is exact.
- The ship's attitude is applied as heading, then pitch, then roll.
- A grab counts toward its station if it was placed and isn't off target. The station's position and
  depth are the means over those that held sediment. If none did, they're the means over all that count,
  and its symbol is white.
- Replicates are combined however far apart they are. If a grab that counts toward the station's position
  landed over 100 m from it, the station's notes end with `a grab landed over 100 m away`.
- A white symbol says "no sediment" only if every grab at the station, even one that's unplaced or off
  target, was sieved and weighed nothing. Otherwise it says "no usable sample".
- Replicates are added by weight, so a heavier one counts for more.
- Percentiles are interpolated in phi within a class. One that falls on empty classes takes their
  coarse end.
- The top sieve's class is taken to end at twice its opening, and the pan's at 1 µm (or half the finest
  opening, if that's less). The table notes when either holds over 5%, since the statistics then
  depend on that, and the map marks such a station's symbol.
- Pointing at a station's symbol also shows its notes about the 5% and the 100 m.
- Mean and sorting are rounded to three decimals before they're classed. A value on a boundary goes to
  the finer or the less sorted class.
- The map's scale is true at its middle latitude, so a survey that spans many degrees or lies at a pole
  looks stretched. The table isn't affected.
- Symbols shrink until no more than a tenth are crowded, but up to 300 stations, never below 12 pixels
  across. A symbol covers the landing dots if it has shrunk, or if over 12 of them lie on it. An
  off-target grab's triangle counts as two dots.
- Up to 40 stations, a station is also crowded if a name of up to eight characters has no room beside
  it. Any other label is left out if it has no room that's nearest its own symbol.
- Up to 300 stations, all the crowded symbols are moved aside, so that none covers another's true
  position. Those with room stay, unless that would leave no room for the rest, when all are moved.
  Landing dots, antennas and the table's positions never move.
- A symbol's dashes and its mark for being short are part of it, so a symbol that only they overlap is
  counted, and has no label.
- A triangle counts as hidden if its center is under a disc or anywhere inside that disc's dashes or rim,
  or is under a diamond or its rim. One between a diamond and its rim shows, and isn't counted.
- Triangles are painted over names, dots, lines and crosses, so one may cover part of a name, or the cross
  that a line leads to. Triangles on the same spot look like one, and aren't counted as hidden.
- `--map` replaces an existing file, all or nothing, but never one of the inputs. If the table is
  redirected to that same file, the map replaces it too.
- A leap second is read as the second after it.
- A plan's tolerance is from 0 to 1,000 m. Its replicates are from 1 to 1,000, with no decimal point.
- A plan with no rows is still a plan, so every station is `unplanned`, and 0 of 0 are complete.
- A distance from a target is rounded to two decimals before it's compared with anything: the tolerance,
  the distance to another target, or the 1,000 m beyond which an off-target grab isn't drawn.
- `on target for NAME` names the nearest station whose own tolerance holds the grab, and of equally near
  ones the earliest in the plan. The grab is never reassigned.
- In `2 of 3 grabs combined`, the 3 is all the station's releases, on target or not.
- A station with no position says why: `no grab was released`, `no grab was placed` or
  `no grab landed on target`. If it's planned, it has a symbol at its target, which counts as a station
  in the rules on overlaps and names.
- An off-target grab that's too far away to draw still counts as placed, and its antenna isn't drawn
  either. An unplanned grab is always drawn, so a wrong fix there still widens the map, as does a wrong
  target.
- A tolerance circle is drawn by the scale bar, so it stays round where the map is stretched.
