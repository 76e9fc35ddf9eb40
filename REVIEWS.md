# Reviews

## 2027-01-07, at b8172e5

Tried some 300 phrasings by hand, 1.2 million random paragraphs (no panic), a 10 MB paragraph with 130,000 problems (5 s), Markdown that holds a picture or long lists of numbers, a link, a folder, a file cut short, the same file twice, and the command piped into itself. Under three sheets with `percentages = rounded`, 90,000 pairs matched a separate model, and every correction passed when it was read again. The bugs are all in how the halves are found and read.

### Bugs, worst first
Each input is a whole document, with no style sheet. "Passes" means that it's counted as a pair that agrees, with exit 0.

1. **The "M" or "B" of a count is dropped, and metres are taken for millions.**
   - `The company issued five hundred (500M) shares.` should be flagged, or at least not be said to agree: the words have lost their "million", and unqualified amounts must match exactly. It passes. So do `five hundred shares (500M shares)` and `two users (2B users)`. With `500K` it's flagged.
   - `one million two hundred and fifty thousand shares (1.25M shares)` is right. It's flagged with "the figures say 1.25", and the wording for the words is `(1,250,000.00M shares)`, which is a million times too much, and then passes.
   - `The bridge is two hundred metres (200 m) long and cost $3 million.` is right. It's flagged with "the figures say 200,000,000".
2. **After "hundred" and a comma, only the last words are judged.**
   - `Two Hundred, Fifty Thousand Dollars ($50,000)` says $250,000, and should be flagged. It passes. So does `One Thousand, Five Hundred, and Fifty Dollars ($50)`.
   - With the right figure, `($250,000)`, the first is flagged, and its wording pastes in as `Two Hundred, Two Hundred Fifty Thousand Dollars`. Rule 8 in NOTES.md says that no old words are left over.
3. **So are the last words after a hyphen that's beside emphasis or a space.** NOTES.md says that emphasis is ignored.
   - `within forty-**five** (5) days` and `**twenty**-five dollars ($5)` should be flagged, and pass. So does `twenty- five dollars ($5)`, with or without a line break after the space.
   - `within **forty**-five (45) days` is right. It's flagged, and its wording pastes in as `**forty**-forty-five (45)`.
4. **Coins are misread in three phrasings.**
   - `fifty euro cents (€50)` should be flagged, and passes. `fifty euro cents (€0.50)` is right, and is flagged, with the wordings `fifty euro cents (€50.00)` and `fifty cents cents (€0.50)`.
   - `Rupees Five Thousand Fifty Paise Only (Rs. 5,000.50)` is right. It's flagged as 5,050 paise, and with `(Rs. 50.50)` it passes. The other wording pastes in as `Rupees exactly Five Thousand Rupees and Fifty Paise Only`, against rule 8.
   - `Five Thousand One Hundred Twenty and Fifty Cents ($0.50)` should be flagged, and passes. With `($5,120.50)` only "Fifty Cents" is judged and replaced, so the correction states the dollars twice.
5. **A sign after the bracket's digits is ignored.** `five hundred dollars (500 ₽)`, `five percent (5‰)` and `five percent (5¹⁄₂%)` each state two different amounts, so they should be flagged or be near pairs. All pass.
6. **A list's number or a year is taken for the other half.** Neither restates the amount, so there's no problem to report. Each exits with 1, and either wording damages the document.
   - `The Tenant shall (1) give notice within thirty days, (2) pay the rent, and (3) leave.` is offered `thirty days, (30)` and `two days, (2)`.
   - `Inflation peaked in 2022 (nine percent).` gets "the figures say 2022%". `Sales were five million dollars (2019) and six million dollars (2020).` is flagged twice.
7. **A range is read as one number.** `between five hundred thousand and one million dollars ($1,000,000)` is right, and shouldn't be flagged, just as `between one thousand and two thousand dollars ($2,000)` isn't. It gets "the words say $500,001,000,000", and the wording for the figures deletes the lower end.

### Gaps, for the owner to decide
These follow README.md or NOTES.md, but could hurt a user.
- **All dollars are one currency, and so are all rupees.** `five thousand US dollars (C$5,000)` and `five thousand Indian rupees (PKR 5,000)` pass.
- **A wrong pair passes where only a part is judged,** and isn't a near pair: `fine hundred dollars ($100)`, `twenty fvie (20)`, `two fifty (50)`.
- **A contract's cap may be rounded on the default margins.** `Neither party is liable for more than five hundred dollars ($540)` passes. So does that sum after `In no event shall the U.S. Government pay`, and so does `payable over thirty (31) days`.
- **Periods aren't compared.** `twelve thousand dollars per year ($12,000 per month)` passes, and `twelve thousand dollars ($1,000 per month)` is offered `($12,000 per month)`.
- **A bare number below one is a share,** so with README.md's `over = any`, `over one percent (0.9)` passes as 90%.
- **A coarse percentage covers a lot.** With `percentages = rounded`, `about fifty basis points (1%)` and `nearly half a percent (0%)` pass.
- **Some wrong amounts leave no trace,** even with `--unchecked`: `fvie (6) days` and `one thousand dirhams, being AED 6,000`. Nor does `2,500,000, or nearly three million of them`, which neither page mentions.
