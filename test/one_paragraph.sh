#!/bin/sh
# Checks a single paragraph of some 5 MB, in which a search that went back to the start or on to the
# end for each bracket would take far too long. Each line leaves a bracket open.
set -eu

awk 'BEGIN {
  for (i = 1; i <= 30000; i++) {
    print "Pay six dirhams (AED 6) by the twenty-first (21st), with fifty basis points (0.50%)" \
      " and ten dollars (the One Fee) ($" (i % 10 ? 10 : 11) "), or else two euros (which is due"
    print "document:" i ":5" > "expected"
    if (i % 10 == 0) print "document:" i ":89" > "expected"
  }
}' > document

code=0
"$PROGRAM" --unchecked document > out 2> err || code=$?
test "$code" = 1 || { echo "expected exit code 1, but got $code"; exit 1; }
echo 'figures: 3,000 problems, 87,000 pairs agree, 30,000 near pairs not compared' | diff - err
sed -n 's/: the words .*//p' out | diff expected - > changes || { head changes; exit 1; }
