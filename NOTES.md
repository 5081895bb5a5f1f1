# Notes

## Open questions
- **Is there one antenna fix for each release?** Taken as yes, since the spec carries "each fix" to
  the seabed. A continuous navigation log isn't read.
- **What is the depth measured from?** Taken as the water depth. The grab is taken to fall plumb from
  the boom tip, so the depth says how far down it lands and never moves it sideways.
- **Does a replicate that couldn't be placed count toward its station?** Taken as no: it is "left off
  the map", so its sediment mustn't color the map either. The table still gives its own statistics.
- **How long is the allowed gap?** The spec gives no number. It is an option, and 500 ms by default,
  which is just enough for a log with one record a second.
- **Which mean and sorting?** Folk and Ward's graphic measures, since the spec speaks of cumulative
  weights.
- **Where does "moderately sorted" start?** Taken as 0.7 phi, as the map's key shows. Some published
  versions of the scale have 0.71.
- **What if stations are too close to draw apart?** Each is drawn where it lies, so a later one covers
  an earlier one, whose label may then stand beside the wrong colors. One reference station 30 km away
  does that to two that are 30 m apart. They could be spread out on leader lines, or shown in an inset.
- **Should units that look wrong be refused?** They're taken as given. Sieves headed in millimeters make
  sand into mud. Times in whole seconds, in both files, make the allowed gap 500 seconds. A floor on the
  top sieve and on the date would catch both, but would refuse clay-only stacks and elapsed times.
- **How far apart may replicates be?** There's no limit, so a mistyped station or fix moves the station
  to where no grab landed. A limit could refuse that, or the table could note it.
- **Should a blank time, attitude or weight stop the run?** Taken as yes. The grab could be listed as
  unplaced or not sieved instead, and the motion record passed over.
- **Should the map show which statistics rest on an open class?** Only the table notes it. With a coarse
  finest sieve, the pan's assumed width can decide a station's color.

## Rules that must always hold
1. Each release uses the motion record nearest in time, and a tie goes to the earlier one.
2. A release with no record within the allowed gap is left off the map and listed, never guessed.
3. A grab lands straight below the boom tip, wherever heading, pitch and roll have swung it.
4. Adding replicates keeps each size class separate, and the combined total is exactly the sum of the
   replicates' totals.
5. A grab's cumulative weights never decrease, and the last one is its total.
6. No grab goes missing: each one in the input is in the table once, placed or with the reason why not.

## Other rules
- A record exactly the allowed gap away is used. Of records with the same time, the first in the file
  is used.
- A release with a blank latitude, longitude or depth is listed as unplaced, and so is a grab that was
  sieved but never released. Any other blank or bad cell stops the run, and names its file and line.
- A release that lacks several things is listed with the first of them: motion, then fix, then depth.
- A repeated grab, sieve or leg of a boom is refused, and so is a boom that the arms file lacks.
- Extra columns are ignored, except in the sieves file, where one may be a mistyped sieve. Headings may
  be in any case, and one that's read may not be repeated. The names of grabs, stations and booms must
  match exactly.
- A row of empty cells is passed over, even above the header. Any other must be as wide as the header.
- Heading is from -180 to 360, pitch within 90 and roll within 180 degrees. A leg is at most 1,000 m
  along each axis, a depth from 0 to 12,000 m, and a sieve's opening from 0.001 µm to 10 m.
- A stack has at most 63 sieves. A weight has at most six decimals, and a class holds at most a billion
  grams, even with its replicates added. Within those limits, every sum is exact.
- The ship's attitude is applied as heading, then pitch, then roll.
- A station's position and depth are the means over its placed grabs that held sediment. If none did,
  they're the means over all its placed grabs, and its symbol is white.
- A white symbol says "no sediment" only if every grab at the station, placed or not, was sieved and
  weighed nothing. Otherwise it says "no usable sample".
- Replicates are added by weight, so a heavier one counts for more.
- Percentiles are interpolated in phi within a class. One that falls on empty classes takes their
  coarse end.
- The top sieve's class is taken to end at twice its opening, and the pan's at 1 µm (or half the finest
  opening, if that's less). The table notes when either holds over 5%, since the statistics then
  depend on that.
- Mean and sorting are rounded to three decimals before they're classed. A value on a boundary goes to
  the finer or the less sorted class.
- The map's scale is true at its middle latitude, so a survey that spans many degrees or lies at a pole
  looks stretched. The table isn't affected.
- On a crowded map, the symbols shrink and cover the landing dots, and a label with no room is left out.
- `--map` replaces an existing file, all or nothing, but never one of the inputs. If the table is
  redirected to that same file, the map replaces it too.
- A leap second is read as the second after it.
