# Notes

## Open questions
- **Is there one antenna fix for each release?** Taken as yes, since the spec carries "each fix" to
  the seabed. A continuous navigation log isn't read.
- **What is the depth measured from?** Taken as the water depth. The grab is taken to fall plumb from
  the boom tip, so the depth says how far down it lands and never moves it sideways.
- **Does a replicate that couldn't be placed count toward its station?** Taken as no: it is "left off
  the map", so its sediment mustn't color the map either. The table still gives its own statistics.
- **How long is the allowed gap?** The spec gives no number. It is an option, and 500 ms by default,
  which is just enough for a log with one record a second.
- **Which mean and sorting?** Folk and Ward's graphic measures, since the spec speaks of cumulative
  weights.

## Rules that must always hold
1. Each release uses the motion record nearest in time, and a tie goes to the earlier one.
2. A release with no record within the allowed gap is left off the map and listed, never guessed.
3. A grab lands straight below the boom tip, wherever heading, pitch and roll have swung it.
4. Adding replicates keeps each size class separate, and the combined total is exactly the sum of the
   replicates' totals.
5. A grab's cumulative weights never decrease, and the last one is its total.
6. No grab goes missing: each one in the input is in the table once, placed or with the reason why not.
