# Notes

## Open question
Should names get more room? The layout allows 9 pixels for most capitals, but an O in bold Arial takes 9.3.
So `OOOOOO1` and `OOOOOO2`, on stations about 62 pixels apart, run together by up to half a pixel. A wider
estimate in `label_width` would part them, but would change some maps, so it has been left as it is.

## Rules that must always hold
1. Each release uses the nearest motion record within the allowed gap, and a tie goes to the earlier one.
   A release with no such record is left off the map and listed, never guessed. A filled record is within
   the gap only if the rows that its readings came from are too, even if that passes over a nearer record.
2. A reading that's in the motion log is never changed. A missing one is exactly the first of its kind
   with the same time, or else the latest earlier one, and never a zero or one from a later time.
3. A grab lands straight below the boom tip, wherever heading, pitch and roll have swung it. The depth
   never moves it sideways.
4. A station's weights are exactly the sum of its grabs that were placed and aren't off target, in each
   size class and in total. Nothing from any other grab reaches its weights, position or depth.
5. A grab's cumulative weights never decrease, and the last one is its total.
6. Every grab in the input and every planned station is in the table once, placed or with the reason why
   not.
7. A station is called complete only if enough of its own grabs landed on target and held sediment.
8. On a map of up to 300 stations, both colors of every station can be seen, and where it truly lies can
   be found. On any map, no label stands for a symbol that another overlaps.
9. Every off-target grab either shows on the map or is counted under its title.
10. No input file that's named on the command line is ever silently dropped or replaced.

## Other rules

### Reading the files
- A release with a blank latitude, longitude or depth is listed as unplaced, and so is a grab that was
  sieved but never released. Apart from a missing motion reading, any other blank or bad cell, such as a
  time, a weight or a heading of `-NaN`, stops the run, and names its file and line.
- A repeated grab, sieve, leg of a boom or planned station is refused, and so is a boom that the arms
  file lacks.
- Extra columns are ignored, except in the sieves file, where one may be a mistyped sieve. Headings may
  be in any case, and one that's read may not be repeated. The names of grabs, stations and booms must
  match exactly.
- A row of empty cells is passed over, even above the header. Any other must be as wide as the header.
- A ditto mark that's the last quote in its file is refused as `a quote isn't closed`, at its own line.
- A leap second is read as the second after it.

### Placing a grab
- A record exactly the allowed gap away is used.
- A motion row with a time and no readings is filled like any other. The count of rows with missing
  readings includes those that couldn't be filled, but not rows of empty cells.
- The ship's attitude is applied as heading, then pitch, then roll.
- A release that lacks several things is listed with the first of them: motion, then fix, then depth. The
  table still gives its own statistics.

### Stations and their sediment
- A station's position and depth are the means over the grabs that count toward it and held sediment. If
  none did, they're the means over all that count, and its symbol is white.
- Replicates are added by weight, so a heavier one counts for more.
- Replicates are combined however far apart they are. The note about 100 m is given if a grab that counts
  toward the station's position landed that far from it.
- In `2 of 3 grabs combined`, the 3 is all the station's releases, on target or not.
- A station with no position says why: `no grab was released`, `no grab was placed` or
  `no grab landed on target`.
- Percentiles are interpolated in phi within a class. One that falls on empty classes takes their
  coarse end.
- The top sieve's class is taken to end at twice its opening, and the pan's at 1 µm (or half the finest
  opening, if that's less). The table notes when either holds over 5%.
- Mean and sorting are rounded to three decimals before they're classed. A value on a boundary goes to
  the finer or the less sorted class. "Moderately sorted" starts at 0.7 phi, though some published
  versions of the scale have 0.71.

### The plan
- A plan with no rows is still a plan, so every station is `unplanned`, and 0 of 0 are complete.
- A distance from a target is rounded to two decimals before it's compared with anything: the tolerance,
  the distance to another target, or the 1,000 m beyond which an off-target grab isn't drawn.
- `on target for NAME` names the nearest station whose own tolerance holds the grab, and of equally near
  ones the earliest in the plan. The grab is never reassigned.

### The map
- `--map` replaces an existing file, all or nothing.
- A tolerance circle is drawn by the scale bar, so it stays round where the map is stretched.
- An off-target grab that's too far away to draw still counts as placed, and its antenna isn't drawn
  either. An unplanned grab is always drawn.
- A white symbol says "no sediment" only if every grab at the station, even one that's unplaced or off
  target, was sieved and weighed nothing. Otherwise it says "no usable sample".
- Symbols shrink until no more than a tenth are crowded, but up to 300 stations, never below 12 pixels
  across. A symbol covers the landing dots if it has shrunk, or if over 12 of them lie on it. An
  off-target grab's triangle counts as two dots.
- Up to 40 stations, a station is also crowded if a name of up to eight characters has no room beside
  it. Any other label is left out if it has no room that's nearest its own symbol.
- Up to 300 stations, all the crowded symbols are moved aside, so that none covers another's true
  position. Those with room stay, unless that would leave no room for the rest, when all are moved.
  Landing dots, antennas and the table's positions never move.
- In the rules on overlaps and names, a diamond counts as a station, and a symbol's dashes and rim are
  part of it.
- A triangle counts as hidden if its center is under a disc or anywhere inside that disc's dashes or rim,
  or is under a diamond or its rim. One between a diamond and its rim shows, and isn't counted.
- Triangles are painted over names, dots, lines and crosses, so one may cover part of a name, or the cross
  that a line leads to. Triangles on the same spot look like one, and aren't counted as hidden.
