#!/bin/sh
# Checks a report of some 10 MB with rounded percentages, one in ten of which is a digit too high.
# It ends with two figures of 10,000 decimals, which are judged by the last of them.
set -eu

awk 'BEGIN {
  for (i = 1; i <= 200000; i++) {
    print "In this district, nearly two-thirds (" (i % 10 ? 67 : 68) "%) agreed.\n"
    if (i % 10 == 0) print "document:" 2 * i - 1 ":19" > "expected"
  }
  for (n = 1; n < 10000; n++) sixes = sixes "6"
  print "Nearly two-thirds (66." sixes "7%) agreed."
  print "Nearly two-thirds (66." sixes "8%) agreed."
  print "document:" 2 * i ":1" > "expected"
}' > document

echo 'percentages = rounded' > sheet
code=0
"$PROGRAM" --style sheet document > out 2> err || code=$?
test "$code" = 1 || { echo "expected exit code 1, but got $code"; exit 1; }
echo 'figures: 20,001 problems, 180,001 pairs agree' | diff - err
sed -n 's/: the words say .*//p' out | diff expected - > changes || { head changes; exit 1; }
