#!/bin/sh
# Runs the README's example through the built program.
set -eu

example=$(dirname "$0")/../example
run() {
  "$PROGRAM" --releases "$example/releases.csv" --motion "$example/motion.csv" \
    --arms "$example/arms.csv" --sieves "$example/sieves.csv" --map map.svg
}

run > table.csv 2> summary
echo 'grabmap: placed 34 of 36 grabs' | diff - summary
grep -q '^grab,S06c,S06,unplaced,.*no motion record within the allowed gap$' table.csv
grep -q '^grab,S10b,S10,unplaced,.*no antenna fix$' table.csv
[ "$(grep -c '^station,,S[0-9]*,placed,' table.csv)" = 12 ]
grep -q '<title>S08: fine sand, very well sorted</title>' map.svg
marked=$(sed -n 's/.*<title>\(S[0-9]*\): .*; over 5% on the top sieve or in the pan<.*/\1/p' map.svg)
[ "$(echo $marked)" = 'S01 S05 S12' ]

# A table that's lost to a full disk mustn't look like a success. Not every system has this device.
if [ -c /dev/full ]; then
  code=0
  run > /dev/full 2> summary || code=$?
  [ "$code" = 3 ]
  grep -q '^grabmap: the table is incomplete: ' summary
fi
