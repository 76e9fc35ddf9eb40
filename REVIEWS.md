# Reviews

Bugs 1, 2, 4, 8 and 13 have since been fixed.

## 2027-01-07, at b8172e5

Tried some 300 phrasings by hand, 1.2 million random paragraphs (no panic), a 10 MB paragraph with 130,000 problems (5 s), Markdown that holds a picture or long lists of numbers, a link, a folder, a file cut short, the same file twice, and the command piped into itself. Under three sheets with `percentages = rounded`, 90,000 pairs matched a separate model, and every correction passed when it was read again. The bugs are all in how the halves are found and read.

### Bugs, worst first
Each input is a whole document, with no style sheet. "Passes" means that it's counted as a pair that agrees, with exit 0.

1. **The "M" or "B" of a count is dropped, and metres are taken for millions.**
   - `The company issued five hundred (500M) shares.` should be flagged, or at least not be said to agree: the words have lost their "million", and unqualified amounts must match exactly. It passes. So do `five hundred shares (500M shares)` and `two users (2B users)`. With `500K` it's flagged.
   - `one million two hundred and fifty thousand shares (1.25M shares)` is right. It's flagged with "the figures say 1.25", and the wording for the words is `(1,250,000.00M shares)`, which is a million times too much, and then passes.
   - `The bridge is two hundred metres (200 m) long and cost $3 million.` is right. It's flagged with "the figures say 200,000,000".
2. **After "hundred" and a comma, only the last words are judged.**
   - `Two Hundred, Fifty Thousand Dollars ($50,000)` says $250,000, and should be flagged. It passes. So does `One Thousand, Five Hundred, and Fifty Dollars ($50)`.
   - With the right figure, `($250,000)`, the first is flagged, and its wording pastes in as `Two Hundred, Two Hundred Fifty Thousand Dollars`. Rule 8 in NOTES.md says that no old words are left over.
3. **So are the last words after a hyphen that's beside emphasis or a space.** NOTES.md says that emphasis is ignored.
   - `within forty-**five** (5) days` and `**twenty**-five dollars ($5)` should be flagged, and pass. So does `twenty- five dollars ($5)`, with or without a line break after the space.
   - `within **forty**-five (45) days` is right. It's flagged, and its wording pastes in as `**forty**-forty-five (45)`.
4. **Coins are misread in three phrasings.**
   - `fifty euro cents (€50)` should be flagged, and passes. `fifty euro cents (€0.50)` is right, and is flagged, with the wordings `fifty euro cents (€50.00)` and `fifty cents cents (€0.50)`.
   - `Rupees Five Thousand Fifty Paise Only (Rs. 5,000.50)` is right. It's flagged as 5,050 paise, and with `(Rs. 50.50)` it passes. The other wording pastes in as `Rupees exactly Five Thousand Rupees and Fifty Paise Only`, against rule 8.
   - `Five Thousand One Hundred Twenty and Fifty Cents ($0.50)` should be flagged, and passes. With `($5,120.50)` only "Fifty Cents" is judged and replaced, so the correction states the dollars twice.
5. **A sign after the bracket's digits is ignored.** `five hundred dollars (500 ₽)`, `five percent (5‰)` and `five percent (5¹⁄₂%)` each state two different amounts, so they should be flagged or be near pairs. All pass.
6. **A list's number or a year is taken for the other half.** Neither restates the amount, so there's no problem to report. Each exits with 1, and either wording damages the document.
   - `The Tenant shall (1) give notice within thirty days, (2) pay the rent, and (3) leave.` is offered `thirty days, (30)` and `two days, (2)`.
   - `Inflation peaked in 2022 (nine percent).` gets "the figures say 2022%". `Sales were five million dollars (2019) and six million dollars (2020).` is flagged twice.
7. **A range is read as one number.** `between five hundred thousand and one million dollars ($1,000,000)` is right, and shouldn't be flagged, just as `between one thousand and two thousand dollars ($2,000)` isn't. It gets "the words say $500,001,000,000", and the wording for the figures deletes the lower end.

### Gaps, for the owner to decide
These follow README.md or NOTES.md, but could hurt a user.
- **All dollars are one currency, and so are all rupees.** `five thousand US dollars (C$5,000)` and `five thousand Indian rupees (PKR 5,000)` pass.
- **A wrong pair passes where only a part is judged,** and isn't a near pair: `fine hundred dollars ($100)`, `twenty fvie (20)`, `two fifty (50)`.
- **A contract's cap may be rounded on the default margins.** `Neither party is liable for more than five hundred dollars ($540)` passes. So does that sum after `In no event shall the U.S. Government pay`, and so does `payable over thirty (31) days`.
- **Periods aren't compared.** `twelve thousand dollars per year ($12,000 per month)` passes, and `twelve thousand dollars ($1,000 per month)` is offered `($12,000 per month)`.
- **A bare number below one is a share,** so with README.md's `over = any`, `over one percent (0.9)` passes as 90%.
- **A coarse percentage covers a lot.** With `percentages = rounded`, `about fifty basis points (1%)` and `nearly half a percent (0%)` pass.
- **Some wrong amounts leave no trace,** even with `--unchecked`: `fvie (6) days` and `one thousand dirhams, being AED 6,000`. Nor does `2,500,000, or nearly three million of them`, which neither page mentions.

## 2027-01-07, at ae29cc1

The code is that of the review above, so its bugs stand, and this one looked elsewhere. Tried some 750 phrasings by hand (run-together words, cents, currencies, fractions, ordinals, separators, Markdown's lists and tables), 22 odd style sheets, odd arguments, a full disk, positions after a BOM and CR LF, and some software licences. Also 33 shapes of repetitive input, such as 100,000 digits or 20,000 number words in a row: none panicked or took over a second.

### Bugs, worst first
Inputs and "passes" are as above, and `⏎` is a line break. The numbers go on from that list.

8. **Two number words with no space between them are skipped.**
   - `Two Hundred FiftyThousand Dollars ($200)`, `One Hundred Twentyfive Dollars ($100)` and `Twentyfive Thousand Dollars ($1,000)` state two different amounts, and should be flagged, if only as unreadable. All pass.
   - `One Hundred Twentyfive Dollars ($125)` gets "the words say $100". One wording changes the right figure to $100, and the other is `One Hundred Twenty-Five Twentyfive Dollars`, against rule 8 in NOTES.md.
9. **Cents are cut off from their dollars.**
   - `Five Thousand ($5,000.00) Dollars and Fifty Cents` should be flagged, and passes. With `($5,000.50)` it's right, and is flagged, and one wording pastes in as `Five Thousand Point Five ($5,000.50) Dollars and Fifty Cents`.
   - `Five Thousand Dollars USD and Fifty Cents ($5,000.50)` is right, since NOTES.md makes a code part of the amount. It gets "the words say 50 cents", and with `($0.50)` it passes. So does `Five Thousand Jamaican Dollars and Fifty Cents ($0.50)`.
   - `Five Thousand Rupees and Fifty Cents (LKR 5,000.50)` is right for Sri Lanka. It's flagged, and one wording pastes in as `Five Thousand Rupees and Five thousand rupees and fifty paise`.
10. **Money passes for a percentage.** `Interest is five ($5.00) percent a year.` and `five (5%) dollars` should be flagged. NOTES.md gives a bare half the unit after the bracket, and so flags "five (€5) dollars". Both pass.
11. **Only the last group of a figure is judged.**
    - `€2&nbsp;500 (five hundred euros)`, `$2,**500** (five hundred dollars)` and `Rs. 1 00 500 (five hundred rupees)` should be flagged, and pass.
    - `€2&nbsp;500 (two thousand five hundred euros)` is right. It gets "the figures say €500", and its wording pastes in as `€2&nbsp;2,500`.
    - `Rs. 1 00 000 (one lakh rupees)` should pass or be called ambiguous. It gets "the figures say ₹0", and is offered `000 (zero rupees)`.
12. **Only the last words are judged in two more phrasings.**
    - `2 million five hundred thousand dollars ($500,000)` and `two thousand and a hundred dollars ($100)` should be flagged or be near pairs. Both pass.
    - `one million, a hundred thousand dollars ($1,100,000)` is right. It's flagged, and its wording pastes in as `one million, one million one hundred thousand dollars`.
13. **"Over" passes for a smaller value if a word follows it.** `over some five hundred (about 490)` and `over an estimated five hundred (about 490)` should be flagged by SPEC.md and rule 3, as `over five hundred (about 490)` is. Both pass.
14. **A "T" for trillion is dropped,** much as the "M" of bug 1, but from a sum of money. `$5T (five dollars)` should be flagged, and passes. `$5T (five trillion dollars)` is right. It's flagged, and offered `$5,000,000,000,000T`.
15. **The yuan's own sign is refused.** `five hundred yuan (¥500)` is right. It's flagged, and the wording for the figures changes the currency, to `five hundred yen (¥500)`.
16. **A bracket about something else is taken for the other half.** None of these has a problem. Each exits with 1, and either wording changes what the document says.
    - `The Tenant pays two percent above prime (8.5%).` is offered `two percent above prime (2.0%)` and `eight point five percent above prime (8.5%)`. `five dollars off the price ($20)` is flagged too.
    - `two years and six months (30 months)` is offered `(6 months)` and `two years and thirty months`. `ten business days (14 calendar days)` is flagged too.
    - `No one (0%) agreed.` is offered `No one (1%)` and `No zero percent (0%)`.
17. **So is the next item of a list, or the next cell of a table.** `The buyer may choose:⏎* five hundred dollars⏎* $600, paid monthly` has two prices and no problem. It's flagged, and the wording `five hundred dollars * $500` changes one price and joins the items. So is the row `| Basic | ten dollars | $100 |`, under the heads Monthly and Yearly.
18. **A count is read as a fraction, or a fraction as another.** All three are right, and are flagged.
    - `for the next three quarters (3)` is offered `(0.75)`, or `three (3)` without its noun.
    - `two third-party audits (2)` is offered `(2/3)`, or `two-party audits (2)`.
    - `one five-hundredth (1/500)` gets "the words say 0.05", and is offered `(1/20)`. With `(0.05)` it passes.

### Gaps, for the owner to decide
- **A bound that the sheet doesn't know is ignored beside "about".** `at least five hundred (about 490)` and `less than five hundred (about 510)` pass.
- **"Minus" after most verbs is taken for a subtraction,** so `Growth reached minus five percent (5%)` passes.
- **A "no" or "not" that denies something else still makes a limit.** `Those who said no were nearly half (48%) of all.` is flagged, and the message doesn't say why "nearly" was left out.
- **"Of one" hides a wrong rate** in the usual layout of a contract. `one quarter of one (1%) percent` passes, and `one-half of one (0.5%) percent` is flagged.
- **An alternative is taken for a restatement,** as in `The fee is ten dollars, or $15, if paid late.`
- **Other scripts' digits and brackets leave no trace,** even with `--unchecked`: `five hundred rupees (₹६००)` and `five hundred dollars （$600）`.
- **A sheet whose lines end in a CR alone is one line.** If it starts with a comment, all of its rules are lost without a warning, and the default margins apply.
