#!/bin/sh
# Checks a single paragraph of some 5 MB that's full of amounts whose parts could be dropped. One
# line in ten has each of them wrong. It ends with a word of 300,000 number words.
set -eu

awk 'BEGIN {
  for (i = 1; i <= 20000; i++) {
    is_right = i % 10
    print "2.11 Rs. 500 (five hundred " (is_right ? "rupees" : "dollars") ") buys five million (" \
      (is_right ? 5 : 6) "m) shares at fifty euro cents (" (is_right ? "0.50" : 50) " EUR) and" \
      " Two Hundred, FiftyThousand Dollars ($" (is_right ? 250 : 50) ",000), for over an" \
      " estimated five hundred (about " (is_right ? 510 : 490) ") days."
  }
  for (i = 1; i <= 300000; i++) printf "one"
  print " (1)"
}' > document

code=0
"$PROGRAM" document > out 2> err || code=$?
test "$code" = 1 || { echo "expected exit code 1, but got $code"; exit 1; }
echo 'figures: 10,001 problems, 90,000 pairs agree' | diff - err
if grep '^document:' out | grep -v -e '^document:[0-9]*0:' -e '^document:20001:1:'; then exit 1; fi
