# Figures Against Words

Contracts and reports often state an amount twice, in digits and in English words, and an edit may change only one of them. `figures` finds these pairs in a document and checks that their two halves agree. It gives an editor each disagreement with its line and column, and with corrected wording for either reading.

## Running it

Build it with `stet build -o out/figures`, and then give it a document:

    $ echo 'Pay five thousand dollars ($5,500) within thirty (30) days.' | out/figures
    <stdin>:1:5: the words say $5,000, but the figures say $5,500
      found:                    five thousand dollars ($5,500)
      if the words are right:   five thousand dollars ($5,000)
      if the figures are right: five thousand five hundred dollars ($5,500)
    figures: 1 problem, 1 pair agrees

The command is `figures [--style SHEET] [--all] [--unchecked] [FILE...]`. It reads plain text or Markdown in UTF-8, from standard input if no file is named, and never changes it.
- `--style` names a [style sheet](#the-style-sheet), which says how far "about", "nearly" and "over" may round an amount.
- `--all` lists the pairs that agree too, so you can see what was checked.
- `--unchecked` or `-u` lists the [near pairs](#near-pairs), which look like pairs and weren't checked.

It exits with 0 if all is well, 1 if it reports a problem, and 2 if an option, a file or the style sheet can't be used. A clean run doesn't show that every amount is right, so read the [limits](#limits) before you rely on one.

### Checking a contract

**For a contract, set all three margins to 0%.** Otherwise "payable over thirty (31) days" passes as a rounded amount.

    $ printf 'about = 0%%\nnearly = 0%%\nover = 0%%\n' > out/contract
    $ echo 'It is payable over thirty (31) days.' | out/figures --style out/contract --unchecked
    <stdin>:1:15: the words say over 30 (up to 0% more), but the figures say 31
      found:                                     over thirty (31)
      if the words are right:                    over thirty (over 30)
      if the figures are right:                  thirty-one (31)
      if the figures are right and "over" stays: over thirty-one (31)
    figures: 1 problem, 0 pairs agree

Leave `percentages = rounded` out of that sheet, and read by hand whatever `--unchecked` lists.

## What it reads

The command reads these forms of an amount.

| Form | For example |
|-|-|
| Either order | thirty (30) days; $500 (five hundred dollars); 2,950,000, or nearly three million |
| Cents | ten dollars and five cents ($10.05); Ten and 05/100 Dollars ($10.05); Ten Dollars and 05/100 Cents ($10.05) |
| Number words that run together | One Hundred Twentyfive Dollars ($125); Two Hundred FiftyThousand (250,000) |
| An ampersand | One Hundred & Fifty Pounds (£150); Five Thousand & 50/100 Dollars ($5,000.50) |
| Spoken decimals | two point nine five million ($2.95m) |
| Fractions | two-thirds (66 2/3%); half a million (500,000); one-half of one percent (0.5%) |
| The currency in front, when the coin takes the last number below a hundred | Rupees Five Thousand Fifty Paise Only (Rs. 5,000.50) |
| Whole units with no name | Five Thousand One Hundred Twenty and Fifty Cents ($5,120.50) |
| Whose coin it is | fifty euro cents (€0.50); 50 US cents (fifty cents); ten pounds and five British pence (£10.05) |
| A part of a coin | one-tenth of one cent ($0.001); half a cent ($0.005) |
| One in five | nearly one in five (19%); 90% (nine out of ten); six-in-ten (60%); one in every five (20%) |
| Lakh and crore | Rs. 1,25,00,000/- (Rupees One Crore Twenty-Five Lakh Only); Rs. 1 crore 25 lakh (one crore twenty-five lakh rupees) |
| M and B | five hundred million (500M); two billion users (2B users); five million (5m) |
| Further words in the bracket | Five Thousand Dollars ($5,000 per month); five percent (5% p.a.); £900 (nine hundred pounds plus VAT) |
| Ordinals, which no qualifier rounds | fifth (5th); 21st (twenty-first); one hundredth (100th) |
| Basis points and percentage points | fifty basis points (0.50%); 25 bp (one quarter of one percent); two percentage points (200 bps) |
| A bracket between two sums or two percentages | Five Thousand Dollars (the "Deposit") ($5,000); 6% (the "Base Rate") (six percent) |
| Markdown's escaped dollar sign | `five dollars (\$5)`; `ten dollars (US\$10)` |

Numbers can be of any size, and the command never rounds one. Digits such as 1.500, 12,5 and 1.234,56 are flagged as ambiguous, even if the words fit them or there are no words. NOTES.md has the finer rules.

Words with a slip in them, as in "one milion two hundred dollars ($200)" and "thrity (60) days", are reported as unreadable. A slip is one letter that's added, dropped or changed, or two that are swapped. In "one" to "ten" it counts only directly before a scale, a currency or "percent". Everyday words such as "forth", "fifth", "for" and "fine" aren't slips. "Fourty" and "ninty" are read as they're meant.

In a sum of money, "m" and "b" are a million and a billion. Outside money, a capital M or B that touches the digits always is. Any other "m" or "b" is one only if the pair's own words have "million" or "billion". Failing that, "five hundred (500m)" is a near pair, unless the words name metres, as in "two hundred metres (200 m)".

A hundred or more before "and fifty cents" is the whole dollars or the like, unless the words read as one number of coins, as "two hundred and fifty pence" does.

A comma after "hundred" continues the amount wherever the words would be one number without it, as in "Two Hundred, Fifty Thousand Dollars" and "Five Hundred, and Fifty". "One hundred, two hundred (200)" is still two amounts.

A bracket's sum of money or percentage may be followed by further words that hold no other number, and start with "per", "each", "plus", "including", "excluding", "net", "gross", "monthly", "annually", "p.a." or a slash. The pair is judged as it would be without them.

## Near pairs

A near pair is a round bracket that isn't part of a pair, readable or not, where either:
- one of its first three words has a digit, and one of the six words before it has a number word; or
- it holds no digit, one of its first three words has a number word, and one of the six before it has a digit.

Words here are split at white space. A number word is a whole word or a hyphenated part of one, and scales, ordinals and fractions count. The six stop short at a blank line, a pair or another near pair.

A near pair isn't a problem, though ambiguous digits in it are still flagged. The summary always counts them, and `--unchecked` lists them for you to read:

    $ echo 'Pay one thousand dirhams (AED 6,000).' | out/figures --unchecked
    <stdin>:1:5: the words and the figures weren't compared
      found: one thousand dirhams (AED 6,000)
    figures: 0 problems, 0 pairs agree, 1 near pair not compared

## The style sheet

A style sheet is a text file that gives a margin to each qualifier, which is a phrase such as "about".

    # How far the true amount may be from the stated one.
    about = 3%            # either way
    nearly = 2%           # less, and never more
    over = any            # more, and never less

    just over = 1%        # a built-in phrase, with a margin of its own
    some = about          # a new phrase, with the margin of "about"
    under = nearly 20%    # a new phrase, with a margin of its own

What a sheet leaves out keeps its default:

| Word | Margin | Phrases that follow it |
|-|-|-|
| about | 5% | approximately, approx., approx, around, roughly, circa, ~, ≈ |
| nearly | 5% | almost, just under |
| over | 10% | more than, just over, well over |

A rule for "approx." or "approx" covers both, unless the sheet has one for each.

A limit, such as "not more than five hundred (500)", isn't rounded, and passes only if its two halves are exactly the same. A qualifier makes one up to four words after "not", "no" or "never". In front of a pair, it also makes one after "in no event", "in no case", "under no circumstances", "at no time" or "shall not", to the end of that sentence. A sentence ends at a blank line, or at a point, "?" or "!" that's followed by white space and a capital.

"Over" keeps its side with up to two words between it and its amount. Where a pair's first half has no qualifier of its own, and "over" or a built-in phrase in its direction ends within the three words before, in the same sentence, a smaller second half is reported as a limit is. So "over an estimated five hundred (about 490)" is flagged, and with "(about 510)" it passes.

### Percentages that were rounded for print

A survey finds 66.6%, and the report rightly says "nearly two-thirds (67%)". To let that pass, add:

    percentages = rounded

**This line is for reports, and not for contracts.** The default is `percentages = exact`.

A percentage in digits then stands for any value within half a unit of its last digit, ends included. So 47% is 46.5% to 47.5%, 47.0% is 46.95% to 47.05%, and 53 bps is 52.5 to 53.5 bps. Where the words have a qualifier, the pair passes if any of those values would. On the default margins "nearly half (47%)" passes, and "nearly half (46%)" and "nearly half (51%)" don't.

**"Over" still never passes for a smaller figure,** so "over a third (33%)" and "more than a third (33%)" are flagged, though 33% may stand for 33.4%. Print 33.4% there.

The line changes nothing for a pair with no qualifier, a limit, a figure with a qualifier of its own, a figure with a fraction such as 47 1/4%, or anything that isn't a percentage.

## What is proved, and what is only tested

The proofs start from a paragraph that has been split into words and digits. They're about runs that finish, and don't rule out a crash.

### Proved of a pair

These proofs start from the number, the unit and the qualifier that were read for each half. Reading them is only tested, so **a wrong pair can pass if a half is misread.**
- A pair never passes if its digits are ambiguous, or a half was found to be unreadable. The rules below are for the other pairs.
- With no qualifier, it passes just if the halves are worth exactly the same. That includes converting cents, percentages and basis points, and giving a bare number its unit.
- A bare number below one may count as a share, as in "one half (50%)", or take the other half's unit. So it's only tested that "one fifth (0.2%)" is flagged.
- Halves that were read as two currencies never pass, even if one is in coins such as "euro cents".
- With a qualifier, it passes just if the other half is on the qualifier's side and within its margin.
- With `percentages = rounded`, qualified words pass beside a percentage just if a value within half a unit of its last digit would. That doesn't go for a figure that has a qualifier of its own, or is too small for "over".
- `percentages = rounded` never flags a pair that passes without it. It changes a verdict only where the words have a qualifier, the figure has none, and neither is money.
- If the qualifier has the word "over" in it, the pair never passes for a smaller value, whatever the style sheet says. That "more than" and the other built-in phrases keep their directions is only tested, and so is finding the "over" in "over about five".
- If an "over" was found shortly before a pair whose first half has no qualifier, the pair never passes for a smaller second half, whatever the style sheet says. Finding that "over" is only tested.
- A pair that was found to be a limit passes only if its halves are worth exactly the same, whatever the style sheet says. Finding the limits is only tested.
- A pair that was found to be of ordinals passes just if their numbers are the same, whatever qualifies them.

### Proved of digits

- A run of digits is ambiguous just if it breaks the rules under "Separators" in NOTES.md. So 12,5 and 0,125 always are, and so are 1.500 and 1.234,56, but 1,500 isn't.
- Any other run is read as the number that it spells. That this number is the one that's then compared is only tested.
- A figure that was read as a fraction is never taken to be rounded. That every other percentage can be is only tested.
- The place of a rounded figure's last digit follows from its decimals and its scale. For a figure of several parts, such as "2 million 5 thousand", that's only tested.
- Every ambiguous run of digits is flagged, whatever any words say. The exception is one that looks like a clause, a date or a list and isn't in a pair. That it's flagged if it has a unit or a scale is only tested.

### Proved of the report

- Every pair that's found, readable or not, is a problem unless it passes. That innocent text isn't flagged is only tested.
- A disagreement has a wording for the words being right, and one for the figures. What those say, and that each is printed beside its own label, are only tested.
- Unless the command exits with 2, each file is checked, and each problem is printed with its wordings and with the line and column at which it was found.
- Beside the problems, it prints just the kinds of entry that are asked for, and keeps their order.
- The search for near pairs returns no bracket that opens inside a pair that it's given. That it's given every pair, and misses no other bracket, is only tested.
- Once the options and the style sheet are accepted, it exits with 2 just if a file can't be read or the report can't be written. Otherwise it exits with 1 if it found a problem, and 0 if it didn't. What's counted as a near pair never counts as a problem.

### Checked on every call

- Each amount or ordinal that's written out, in words or in digits, is first read back by the command's own reader, and has to be exactly the same number. If the document's style can't carry it, a plain style is tried, and if that failed too the command would stop, and not print it. Tests have found no amount for which it does. They also read what's written with a second reader, which shares only the library of big integers with the command.
- Each correction of a pair is tried between the eight words or signs on either side of it. If it would be flagged there, a wording that passes is looked for, and if there were none the first would be offered. Tests have found no pair that's flagged again.
- Adding, multiplying and dividing fractions are proved exact, given a check that each common factor really divides.

### Only tested

- **The command line.** Tests check that the options, the files and the style sheet that it names are handed on, and that each margin and the line for percentages are taken from the sheet.
- **Reading the text.** Tests cover splitting it into paragraphs, words and digits, and reading words, units, signs, scales and fractions. They also cover whether an "m" is a million, and which number a currency belongs to.
- **Finding the pairs.** Tests cover finding each pair, its qualifiers and any slip or unreadable half, and where a pair or a near pair starts. They check that all of an amount is judged.
- **Text inside a pair.** Tests check that further words in a bracket, or a bracket between the halves, change no verdict and stay in each correction.
- **Corrections.** Tests check that one keeps its noun, the capitals of unreadable words, the backslash of `\$` and the balance of emphasis. They also check that it fits a name to its number, leaves none of the old words over, and still passes once it's printed on one line.
- **Messages.** Tests cover the messages and the summary, and check that `percentages = rounded` leaves a flagged pair's message and wordings as they were.

## Limits

The command goes by phrasing, and doesn't know what a sentence means. `--all` shows what it took for each pair. The examples here use the default margins, unless they say otherwise.

### Only a part of an amount is judged

In these forms a wrong pair can pass. A right one can be flagged, and its correction can then repeat or damage the rest of the amount.
- A hyphen beside emphasis or a space splits the words, so `forty-**five** (5)` and `twenty- five dollars ($5)` pass.
- Only the last words are judged after digits or before "a hundred", so "2 million five hundred thousand dollars ($500,000)" and "two thousand and a hundred dollars ($100)" pass.
- Cents are cut off from their sum by a bracket, a code, an unknown nation or a currency with another coin. So "Five Thousand ($5,000.00) Dollars and Fifty Cents" and "Five Thousand Dollars USD and Fifty Cents ($0.50)" pass, and "Five Thousand Rupees and Fifty Cents (LKR 5,000.50)" is flagged.
- A coin is missed after the bracket and an unknown nation, or in front with no sum. So "fifty ($50) Jamaican cents" and "Paise Fifty Only (Rs. 50)" pass.
- Only a figure's last group is judged if markup or Indian-style spaces divide it, so `€2&nbsp;500 (five hundred euros)` and `Rs. 1 00 500 (five hundred rupees)` pass.
- A "T" for trillion is dropped, so "$5T (five dollars)" passes.
- A sign that the command doesn't know is ignored after a bracket's digits, so "five hundred dollars (500 ₽)" and "five percent (5‰)" pass.
- A figure after "of one" is compared with the "one", so "one quarter of one (1%) percent" passes.

The forms in this table are judged in part too, or aren't checked.

| Form | Only a part is judged | Not checked |
|-|-|-|
| One in five | one in five (0.2), which has no percentage | one in five adults (20%); 20%, or one in five; 1 in 5 (20%) |
| A part of a unit or a sum | one-tenth (1/10) of one cent ($0.001); 1/2 of one percent (0.5%); one half of five dollars ($2.50); two years and a half (2.5) | 1/10 of one cent ($0.001); one and a half of one cent ($0.015) |
| Coins after whole units that have no name | ninety and fifty cents ($90.50), which may be a range; one hundred twenty, fifty cents ($120.50), which has no "and" | |
| A misspelling | a slip in "one" to "ten" with no scale or unit after it, as in "twenty fvie (20)"; an everyday word, as in "fine hundred dollars ($100)" and "one core and fifty (50)"; two slips in one word; a slip in a word such as "half" or "point"; a slip in a scale that's the first word, or the last after a label, as in "$20 in words: twenty thousnad" | fvie (5) days; fith (5th); 50 (two hundered fifty), since a small count may come before an aside |
| Words in pieces | two fifty (250); five (5) million dollars ($5,000,000); a word that's hyphenated over two lines; a word that runs together with more than "zero" to "ninety" and scales, as in "one thousand onehundredandten (1,110)" | Five Thousand 50/100 Dollars ($5,000.50) |
| A figure in pieces | $1, 500 (fifteen hundred); Rs. 1 lakh 25,000 (one lakh twenty-five thousand); Rs. 5000=00 (five thousand) | |
| More words in the bracket | | five percent (3% last year); five dollars ($3 plus $2 in shares); five dollars ($5, plus VAT); five dollars (see clause 2) ($5); thirty days (the "Term") (30) |

### Other wrong pairs that pass

- All dollars count as one currency, and so do all rupees, so "five US dollars (C$5)" passes.
- Money passes for a percentage that's named after the bracket, and the other way round, as in "five ($5.00) percent" and "five (5%) dollars".
- Periods aren't compared, so "twelve thousand dollars per year ($12,000 per month)" passes.
- "Minus" after most words is taken for a subtraction, so "Growth reached minus five percent (5%)" passes.
- A cap that's worded in an unknown way is rounded, so "Neither party is liable for more than five hundred dollars ($540)" passes. So does that sum after "In no event shall the U.S. Government pay", since "U.S. Government" ends a sentence.
- A bound that the sheet doesn't know is ignored beside "about", so "at least five hundred (about 490)" passes.
- A bare number below one is a share, so with `over = any`, "over one percent (0.9)" passes as 90%.
- A coarse percentage covers a lot, so with `percentages = rounded`, "about fifty basis points (1%)" passes.

### Right text that is flagged

Here a correction would change what the document says, so read each one before you paste it.
- A list's number or a year can be taken for the other half, as in "within thirty days, (2) pay the rent" and "Inflation peaked in 2022 (nine percent)".
- So can a bracket about something else, as in "two percent above prime (8.5%)", "two years and six months (30 months)" and "twelve thousand dollars ($1,000 per month)". A count and its share are flagged too, as in "twelve (40%)" and "No one (0%) agreed".
- So can the next item of a list or the next cell of a table, as in `| Basic | ten dollars | $100 |`.
- An alternative is taken for a restatement in "The fee is ten dollars, or $15, if paid late".
- A range or a list can be read as one number, as in "between five hundred thousand and one million dollars ($1,000,000)" and "lots of one hundred, fifty (50) or ten".
- A count can be read as a fraction, as in "the next three quarters (3)" and "two third-party audits (2)". The fraction in "one five-hundredth (1/500)" is read as 0.05.
- "Five Thousand and Fifty Cents" is 5,050 cents, so it's flagged beside $5,000.50, and passes beside $50.50. Name the dollars there.
- A clause's capital letter can be read as a scale, as in "Section two (2B)".
- An "m" is a million if the words have "million", even where they name metres. So "two million metres (2,000,000 m)" is flagged, and with "(2 m)" it passes.
- "¥" always means yen, so "five hundred yuan (¥500)" is flagged.
- A "no" or "not" that denies something else still makes a limit. So "Those who said no were nearly half (48%)" is flagged, and the message doesn't say why.
- The everyday words that aren't slips come from a list, so a rare word or a name may be taken for one, as in "Sven Dollars ($5)".

### Amounts that leave no trace

A pair that's phrased in a way that the command doesn't know isn't checked. These aren't counted as near pairs either, so `--unchecked` doesn't list them.
- An unknown restatement with no round bracket is missed, as in "one thousand dirhams, being AED 6,000" and "2,500,000, or nearly three million of them".
- A misspelt word isn't a number word, so "fvie (6) days" is missed.
- A third statement of an amount is missed, so the last bracket of "five (5) percent (6%)" is neither judged nor counted.
- Other scripts' digits and brackets aren't read, as in "five hundred rupees (₹६००)" and "five hundred dollars （$600）".

### Other limits

- Some innocent text is listed as a near pair, such as "two steps: (1)".
- A correction repeats a unit that's named after the bracket and another word. So "five (6%) additional percent" becomes "six percent (6%) additional percent".
- A style sheet whose lines end in a CR alone is one line. If that starts with a comment, such as `# margins`, all of its rules are lost without a warning, and the default margins apply.
- A style sheet that makes "exactly" a qualifier can crash the command. With `exactly = about`, it stops at "twnety dollars exactly $12,5", which has that word between unreadable words and ambiguous digits.
