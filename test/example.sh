#!/bin/sh
# Runs the README's example through the built program.
set -eu

example=$(dirname "$0")/../example
releases=$example/releases.csv
run() {
  "$PROGRAM" --releases "$releases" --motion "$example/motion.csv" \
    --arms "$example/arms.csv" --sieves "$example/sieves.csv" --map map.svg "$@"
}

run > table.csv 2> summary
echo 'grabmap: placed 34 of 36 grabs' | diff - summary
grep -q '^grab,S06c,S06,unplaced,.*no motion record within the allowed gap$' table.csv
grep -q '^grab,S10b,S10,unplaced,.*no antenna fix$' table.csv
[ "$(grep -c '^station,,S[0-9]*,placed,' table.csv)" = 12 ]
grep -q '<title>S08: fine sand, very well sorted</title>' map.svg
marked=$(sed -n 's/.*<title>\(S[0-9]*\): .*; over 5% on the top sieve or in the pan<.*/\1/p' map.svg)
[ "$(echo $marked)" = 'S01 S05 S12' ]

# Each line that README.md shows the program printing is one that it printed.
sed -n -E 's/^    (grabmap: |kind,|grab,|station,)/\1/p' "$example/../README.md" > shown
[ -s shown ]
cat summary table.csv | grep -xFf shown | diff - shown

# Without a plan, both are byte for byte what they were before there were plans.
[ "$(cat table.csv map.svg | cksum)" = '797671305 26600' ]

run --plan "$example/plan.csv" > table.csv 2> summary
grep -qx 'grabmap: 10 of 13 planned stations complete' summary
grep -q '>10 of 13 planned stations complete\.<' map.svg
grep -q '^grab,S08a,S08,placed,.*,17.55,off target,$' table.csv
grep -q '^station,,S13,unplaced,.*,short by 3,no grab was released$' table.csv

# A grab that's logged under the wrong station changes nothing there but the count of its releases.
expected=$(grep '^station,,S11,' table.csv | sed 's/3 of 3/3 of 4/')
sed 's/^S07a,S07,/S07a,S11,/' "$example/releases.csv" > mislogged.csv
releases=mislogged.csv
run --plan "$example/plan.csv" > table.csv 2> summary
grep -qxF "$expected" table.csv
grep -q '^grab,S07a,S11,placed,.*,off target,on target for S07$' table.csv
grep -q '^station,,S07,placed,.*,short by 1,2 of 2 grabs combined$' table.csv

# A table that's lost to a full disk mustn't look like a success. Not every system has this device.
if [ -c /dev/full ]; then
  code=0
  run > /dev/full 2> summary || code=$?
  [ "$code" = 3 ]
  grep -q '^grabmap: the table is incomplete: ' summary
fi
