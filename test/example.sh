#!/bin/sh
# Runs the README's example through the built program.
set -eu

example=$(dirname "$0")/../example
"$PROGRAM" --releases "$example/releases.csv" --motion "$example/motion.csv" \
  --arms "$example/arms.csv" --sieves "$example/sieves.csv" --map map.svg > table.csv 2> summary

echo 'grabmap: placed 34 of 36 grabs' | diff - summary
grep -q '^grab,S06c,S06,unplaced,.*no motion record within the allowed gap$' table.csv
grep -q '^grab,S10b,S10,unplaced,.*no antenna fix$' table.csv
[ "$(grep -c '^station,,S[0-9]*,placed,' table.csv)" = 12 ]
grep -q '<title>S08: fine sand, very well sorted</title>' map.svg
