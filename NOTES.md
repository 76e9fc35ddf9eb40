# Notes

## Rules that must always hold
1. Any amount that the command writes out, even an ordinal or one in basis points, reads back as exactly the same number.
2. Two amounts with no word such as "about" pass only if they're exactly the same. So do the halves of a limit, and two ordinals, whatever qualifies them and whatever the style sheet says.
3. "Over" never passes for a smaller value, whatever the style sheet says, and even with two words between it and its amount. That goes by the figure as it's printed, even if percentages are rounded.
4. A rounded amount passes only within the margin that the style sheet gives it. A figure stands only for itself, or with `percentages = rounded`, for no value that's more than half a unit of its last digit away.
5. `percentages = rounded` never flags a pair that passes without it, and a pair that's still flagged keeps its message and its wordings.
6. A figure with ambiguous separators is always flagged, even if the words fit one of its readings.
7. The whole amount is judged, and a pair never passes because a part of it fits. That goes for an amount with "&", "in", "out of", "of one" or `\$`, a count with an "M" or a "B", coins with an owner or with whole units before them, a comma after "hundred", and words that run together. README.md gives the limits of these forms.
8. A pair with a slip in a scale or a small number word never passes, and its correction leaves no misspelt word behind.
9. Every disagreement comes with its position, and with wording that settles it either way. Any correction that's pasted over the text that was found states the amount once in words and once in figures, keeps its noun, leaves none of the old words over, and passes.
10. Further words in a bracket, such as "per month", and a bracket that stands between the halves never change a pair's verdict. They're in its quote, and each correction keeps them as they are.
11. A round bracket that fits README.md's description of a near pair is part of a pair, readable or not, or is counted as a near pair: never both, and never neither.
12. A near pair isn't a problem. `--unchecked` only adds entries, and changes no other entry, no count and no exit code.

## Other rules

### Pairs
- A pair may run over lines, but not over a blank line. Quotes are ignored, and so are Markdown's emphasis, its marks for a quotation and a line break, and `&nbsp;` between words. `&amp;` and an escaped `&`, `%` or bracket read as the sign itself.
- "&" continues an amount wherever "and" does, and nowhere else stands for it. Words that are rewritten use "and".
- The second half is in brackets, or follows a label such as "in words". After ", or", "i.e.", a dash or the like, it counts only if both halves have the same unit, or have none and are at least ten.
- The point of "per cent." or "5 cr." doesn't end a pair, unless a bare figure follows, which may number a clause.
- A bracket's sum or percentage has to name its own unit to take further words, so "five dollars (6 per month)" isn't a pair. They may be of any length, and hold brackets of their own. Any digits, number word or fraction in them is another number, even with a slip, and an ordinal in words isn't.
- A noun may come between the halves, as in "thirty days (30)". A whole count below ten needs a noun of time, since "two options (1)" may start a list.
- One bracket, round or square, may stand between two sums of money or two percentages, if it holds no digit and isn't itself a half, readable or not. Each half has to name its own unit. A noun may come before that bracket, but not after it. It may hold brackets of its own, to sixteen deep.
- An ordinal in words pairs with one in digits only if the second is in brackets. The digits' ending isn't judged, so "second (2th)" agrees. A qualifier is left as it is for a limit.
- Beside an ordinal in digits, "one hundredth" and the "third" of "a third" are ordinals. "One-fifth" is always a fraction.
- These aren't pairs: a range, an ordinal beside anything but an ordinal, "one week (7 days)", "twelve shares ($300)", "120 (two thirds)" and a citation such as "three million [12]".
- Beside a percentage, two whole numbers in words that are joined by "in" or "out of", with or without "every", are one fraction, if the second is above zero and the first is no greater. A qualifier in front applies to all of it. "Ten out of ten" is 100%, and "one in five (20) percent" agrees.
- A bracket that's one slip from an amount, as in "1,000 (one thousnad)" or "one thousand (1, 000)", is reported as unreadable, if the amount before it has a unit or is at least 100. So are words that run on into a stray piece of a number, as in "five thousnad (5,000)". Only the other half gives a wording.
- Words with a misspelt scale in the middle, as in "one milion two hundred" or "five thousnad dollars and ten cents", pair as they would if spelt right, and are reported as unreadable from their first word. If the digits are ambiguous too, one report says both. If they can't be read either, there's no wording. A bracket after a figure goes by the line above, so in "1.200 (one thousnad two hundred)" the digits are flagged first, alone.
- Words with a slip in "zero" to "ninety" pair as they would if spelt right, and are reported in the same way. Such a slip is ignored outside a pair's words. For "one" to "ten", a coin such as "cents" counts as a currency, and a currency that starts a figure, as in "USD 500", doesn't. Once an amount has one slip, any others in it count too, as in "twnety fvie".
- A word that runs two separate numbers together, as "twofifty" does, is reported as unreadable. One that's also a slip, as "sixten" is, counts as the slip.
- A slip counts in an ordinal's words too, and in its last word if that's above "tenth", as in "twelth (12th)".
- A range such as "one milion and two million" stays two amounts. An everyday word such as "core", "lakes" or "lack" is a slip only in rupees or taka, before lakh or crore, or directly before a number that has a scale. So "four cores and eight (8) threads" passes. As the last word, it's a slip only where the words themselves name rupees or taka, as in "Rupees Two Core".

### Near pairs
- A bracket counts only if it's closed in its paragraph. One that's inside a near pair isn't another.
- "Dozen" is a number word. "Thousands" and "seconds" aren't.
- The quote leaves out a qualifier, and any quotation mark, emphasis or opening bracket that its first word starts with.

### Units
- A basis point ("basis point", "bp" or "bps") is a hundredth of a percent, and a percentage point is a percent. Both are percentages wherever a rule names those. A bare half takes the one that's named after it, so "two full percent (200 bps)", "ten basis points (10 points)" and "one half (50 bps) of one percent" agree.
- A half with no unit takes the one after the bracket or at the end of its noun, or else the other half's. So "five (€5) dollars" disagrees. A currency that a number follows belongs to that number. A bare number below one is a share beside coins too, so "fifty cents (0.50)" agrees.
- A currency between two numbers, as in "2.11 Rs. 500 (five hundred)", goes to the second if that starts a pair and has no other unit. It stays with the first in "500 dollars three (3) times" and "500 USD 30 (thirty) days", where the pair names no unit, and the currency has no capital or a noun of time follows.
- Beside a percentage, a fraction below one in words is always a share, so "one fifth (0.2%)" is flagged. It isn't if "percent" or "of one percent" follows the pair. A spoken decimal may be either, so "point two (0.2%)" passes.
- After a fraction, "of one" reads as "of a" if a coin or a currency comes directly next. So "one-tenth of one cent" is $0.001, but in "one half of five thousand dollars ($5,000)" the pair is "five thousand dollars ($5,000)".
- After "of one", a figure repeats the last amount. So "one-half (1/2) of one percent (0.5%)" and "one half of one million dollars ($500,000)" are flagged, and pass with (1%) and ($1,000,000).
- Any currency or known nation before a coin makes it a hundredth of that currency, so "fifty Swiss cents" is CHF 0.50. After any other word it's just a coin, as in "fifty Jamaican cents ($0.50)". Coins that stand alone keep their owner's name in a correction, if they're still its coins. A sum that ends in another currency's coins, as "ten dollars and fifty euro cents" does, is reported as unreadable.
- With the currency in front and no whole units, as in "Rupees Twenty-Five Paise", all of the number is coins. If it ends in a scale, the coins are what follows its last "and", or else all of it.
- Whole units with no name are in the figure's currency if it has their coin, and otherwise in dollars, pounds or rupees. The coins after them are fewer than a hundred, so "between one hundred and two hundred pence" is two amounts.
- "A dollar" starts an amount only if cents follow it. After a word such as "the", a bare "hundred", "half" or "quarter" starts one only if more of the number follows, as in "the half million".
- "Five Dollars and 50/100 Cents" is $5.50, as it is on a check. Any other fraction of a cent is just that, so "five dollars and 1/2 cent" is $5.005.
- Pence need no name at the end of a bracket or a clause, before a bracket's further words or "in figures", or before a bracket that holds a sum of money, as in "five pounds fifty (about £5.50)". In those places "five dollars and a half" is $5.50.
- A code beside a currency's name or sign is part of the amount, as in "five dollars USD" and "USD $5". A correction keeps it, unless the currency changes.
- Different currencies disagree, unless a qualifier and a different number make the pair a conversion, which isn't checked.
- "Minus" is a sign, unless it reads as a subtraction, as in "the price minus five dollars ($5)".
- A figure may have lesser parts with scales or coins of their own, as in "Rs. 1 crore 25 lakh" and "5 dollars and 50 cents". It's corrected to one run of digits. After rupees, "L" is a lakh.
- The short forms "mm", "mil", "mio" and "bil" go by the rule for a small "m", so "five hundred (500MM)" is a near pair, and "two hundred millimetres (200 mm)" agrees. A misspelt "million" in the words counts. With no round bracket, such halves aren't compared or counted.
- A billion is a thousand million. "A million and a half" is 1,500,000, and "a million and a quarter" is 1,250,000. Any other fraction there is of one, so "one million and one half" is 1,000,000.5.

### Qualifiers
- A margin is a share of the amount that has the qualifier, and includes its ends. If both halves have one, both have to hold.
- An equal amount passes with any qualifier, as in "over eighteen (18) years".
- A qualifier after "over" gives the margin, and "over" keeps its side. So "over about five hundred" allows 500 to 525, and "over nearly five hundred" only 500.
- The three words that "over" reaches are split at white space, quotes, emphasis and "—". A figure is a word, and punctuation alone isn't. The sense of that "over" isn't asked, so "over the year, five hundred (about 490)" is flagged.
- The tildes of Markdown's strikethrough don't mean "about". What they strike out is checked like any other text.
- A phrase that the style sheet doesn't know has to match exactly.
- Either half can make its pair a limit, so "not more than five hundred (about 510)" and "about five hundred (not more than 510)" are flagged, even if the sheet has a rule for "not more than". A limit's quote starts at its amount, and its corrections leave its qualifiers as they are.
- After "in no event" and the like, a qualifier that's only on the second half rounds it, as in "shall not pay five hundred (about 510)". Quotes and emphasis count as white space at the end of a sentence.
- For a negative amount, "nearly" means nearer to zero, and "over" means greater.
- A style sheet can't give a phrase two rules, or change the direction of a built-in phrase or of one with "over" in it.

### Rounded percentages
- A bare figure that takes a percentage's unit is a percentage, as in "nearly fifty (47) percent" and "nearly fifty percent (47)". A share such as the 0.47 of "nearly fifty percent (0.47)" isn't, and stays exact.
- Each half's unit is settled from the figure as it's printed. So "about point nine (1%)" is 90% against 1%.
- A scale counts toward the last digit, so "1.2 thousand percent" is 1,150% to 1,250%.
- Only a phrase that the style sheet knows is a figure's own qualifier, so by default "nearly half (just 47%)" is judged as "nearly half (47%)" is.
- "Percentages" can't be one of a sheet's phrases, so `percentages = about` is an error. So is a second line for it with the same value.

### Separators
- Commas in threes or in the Indian way, spaces and apostrophes are clear, with a point for decimals. So 1,500 is clear.
- 1.500 is ambiguous, and so is a decimal comma or an irregular group. A rate of 5.125% is flagged too, and the wording that's offered is 5.1250%.
- A raised dot, as in 1·5, is a point. Wide and Arabic commas and points count as plain ones, and an underscore as a space.
- 1 234,567 is ambiguous. It's two numbers only after a month or a word such as "year" or "section", as in "May 5 100,000".
- A clause's number, a date or a list, such as 4.2.1, 1,2,3 or 1,23,45, is flagged only if it has a unit or a scale, or is in a pair. The letter of 4.2.1B isn't a scale there. No item of a list starts with a zero, so 1,50,00 is flagged.

### Reports
- A position is where the pair starts, and its column counts characters. A line ends at LF or CR LF, and not at a CR alone. The summary goes to standard error.
- `\$` is read as `$`. Quotes and corrections keep the backslash, and columns count it. A pair that starts with it is reported at the `$`, and its quote and its wordings start there too. They take in the backslash only if a wording has to move or drop it, as `about \$5` or `€5` does.
- A pair that runs over lines is quoted and corrected on one, without the marks of a quotation.
- A message gives basis points as "50 bps", and an ordinal as "21st". A correction keeps basis points and percentage points as each half writes them. "Point" becomes singular or plural, and "bp" and "bps" don't.
- The summary gives the near pairs before any files that weren't checked. A near pair's quote runs from the earliest word that makes it one, or from the start of that word's amount, to the end of its bracket.
- A currency's or a coin's name is singular after one, and plural after any other number, in messages and in corrections. It stays as it is before its number, as in "Rupees One", after a figure such as 1/2, and in "5-dollar" and "a five (6) dollar fee".
- A correction keeps the document's style where it can. The half that's rewritten takes the other's qualifier. If that drops a qualifier from before the pair, a further wording keeps it.
- A correction passes even if it's no longer a pair. "Twenty shares (5)" is corrected to "five shares (5)", which is only a near pair.
- Words that replace unreadable ones keep their capitals and those of their unit, and are otherwise plain, but for the unit of a percentage. So "Rupees Two Lkah Only" becomes "Two Hundred Thousand Rupees". They keep any noun, and beside a bare figure they keep their unit.
- Emphasis that opens or closes inside a half that's rewritten is moved to that half's start or end. Emphasis that's all inside it is dropped.
- A wording that would join the text beside it is set apart, by "exactly" or else a colon. So "May 5 about 600 (five hundred)" gets "exactly 500 (five hundred)". If rewriting one half doesn't settle the pair, both are rewritten, as "half a million (0.4m)" needs, and failing that, the pair is written afresh.
- A file that can't be read, isn't UTF-8 or holds a NUL is named, and the other files are still checked.
