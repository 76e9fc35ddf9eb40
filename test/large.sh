#!/bin/sh
# Checks a document of some 10 MB, whose words come from a speller that shares nothing with the
# program. One sum in ten is off by a cent, and the corrections have to be that speller's too.
set -eu

awk '
function spell(n,    rest) {
  if (n < 20) return small[n + 1]
  if (n < 100) return tens[int(n / 10) - 1] (n % 10 ? "-" small[n % 10 + 1] : "")
  if (n < 1e3) return scaled(n, 100, "hundred")
  if (n < 1e6) return scaled(n, 1e3, "thousand")
  if (n < 1e9) return scaled(n, 1e6, "million")
  return scaled(n, 1e9, "billion")
}
function scaled(n, size, name) {
  return spell(int(n / size)) " " name (n % size ? " " spell(n % size) : "")
}
function words(dollars, cents) { return spell(dollars) " dollars and " spell(cents) " cents" }
function figures(dollars, cents) { return sprintf(" ($%.0f.%02d)", dollars, cents) }
BEGIN {
  split("zero one two three four five six seven eight nine ten eleven twelve thirteen fourteen " \
    "fifteen sixteen seventeen eighteen nineteen", small)
  split("twenty thirty forty fifty sixty seventy eighty ninety", tens)
  for (i = 1; i <= 50000; i++) {
    dollars = 1000 + i * i * 7
    said = 2 + i % 97
    shown = i % 10 ? said : said + 1
    print "The Buyer shall pay " words(dollars, said) figures(dollars, shown) " on delivery.\n"
    if (said == shown) continue
    print "document:" 2 * i - 1 ":21" > "expected"
    print words(dollars, said) figures(dollars, said) > "expected"
    print words(dollars, shown) figures(dollars, shown) > "expected"
  }
}' > document

code=0
"$PROGRAM" document > out 2> err || code=$?
test "$code" = 1 || { echo "expected exit code 1, but got $code"; exit 1; }
echo 'figures: 5,000 problems, 45,000 pairs agree' | diff - err
sed -n 's/: the words say .*//p; s/^  if the [a-z]* are right: *//p' out | diff expected - > changes \
  || { head changes; exit 1; }
