// A half is judged with its currency, wherever that is named. One between two numbers goes to the
// number that's in a pair.
import server/scenarios
import ./amount
import ./command { report_on, with_tool }
import ./helpers {
  Small, expect_all_judged, expect_either_order, expect_whole, in_digits, in_sentence, kinds,
  messages, outline, reports, spelt,
}

test "a number before a sum's currency changes nothing in its report" (n: Small, is_right: Bool) {
  words = spelt(if is_right { n } else { n + 1 })
  for currency in ["Rs.", "Rs", "₹", "INR", "Rupees", "$", "USD $", "US$", "EUR"] {
    coins = if currency is "$" | "USD $" | "US$" | "EUR" { "cents" } else { "paise" }
    for pair in [
      "{currency} {n} ({words} dollars)",
      "{currency} {n},00,000 ({words} lakh rupees)",
      "{currency} {n} ({words})",
      "{currency} {n} ({words}) euros",
      "{currency} {n}m (the \"Fee\") ({words} million dollars)",
      "{currency} {n}/- in words: {words} dollars",
      "{currency} {n} ({words} thousnad dollars)",
      "{currency} {words} (${n})",
      "{currency} {words} and ten {coins} (${n}.10)",
      "{currency} {words} thousand ten {coins} (${n},000.10)",
    ] {
      alone = reports(pair)
      for number in ["2.11", "3", "4.2.1", "In 2027", "Rs. 100"] {
        expect reports("{number} {pair}") == alone
      }
    }
  }

  pair = "Rs. {n} ({words} dollars)"
  expect reports("Schedule Two {pair}") == reports(pair)
}

test "a currency stays with the number before it, unless the next is a sum in a pair" {
  (before, pair, after) = each(
    ("500 dollars ", "three (3)", " times"),
    ("500 USD ", "30 (thirty)", " business days"),
    ("500 USD ", "thirty days (30)", ""),
    ("500 USD ", "600 EUR (six hundred euros)", ""),
    ("", "5 Dollars 50 Cents (five dollars fifty cents)", ""),
    ("", "five dollars 50 cents ($5.50)", ""),
    ("", "five hundred dollars in figures: 500 USD", "\n3. Term"),
    ("", "500 USD Five Hundred Dollars", "."),
  )

  expect outline(in_sentence(before + pair + after)) == [(:agreement, copy pair)]
}

test "two currencies disagree, wherever the words have theirs" (
  n: Small,
  said: amount.Currency,
  shown: amount.Currency,
) {
  (words, figure) = (spelt(n), in_digits(n, 1, :money(shown)))
  for pair in [
    "{words} {said.many} ({figure})",
    "{said.many} {words} ({figure})",
    "{words} ({figure}) {said.many}",
    "{figure} ({words}) {said.many}",
    "{figure} ({words} {said.many})",
  ] {
    expect_whole(pair, if said == shown { :agreement } else { :disagreement })
  }
}

table Coded | many: Str | sign: Str | coins: Str {
  usd       | "dollars" | "$"       | "cents"
  cad       | "dollars" | "$"       | "cents"
  eur       | "euros"   | "€"       | "cents"
  gbp       | "pounds"  | "£"       | "pence"
  inr       | "rupees"  | "₹"       | "paise"
}

test "a currency's code is part of either half" (n: Small, money: Coded) {
  (code, name) = (money.name.upper_ascii(), "{spelt(n)} {money.many}")
  for words in [
    name,
    "{name} {code}",
    "{name} and no {money.coins} {code}",
    "{name} and 00/100 {code}",
  ] {
    for prefix in [money.sign, "{code}{money.sign}", "{code} {money.sign}"] {
      expect_all_judged(words, "{prefix}{n}", "{prefix}0.25")
    }

    expect_either_order(words, "¥{n}", :disagreement)
  }
}

test "a currency that's named twice doesn't hide its pair" {
  expect messages("$5 (five dollars USD)") == ["the words and the figures agree"]
  expect messages("five dollars USD (€6)") == ["the words say $5, but the figures say €6"]
  expect messages("Five Dollars (USD $6)") == ["the words say $5, but the figures say $6"]
}

test "a currency after the bracket has to be the figure's" {
  expect kinds("Five Thousand (€5,000) Dollars") == [:disagreement]
}

test "a clause's number doesn't take the currency of the sum after it" with scenarios {
  with_tool(() => {
    input = """
      2.11 Rs. 5,00,000 (five lakh dollars) is due.

      """
    expected = """
      <stdin>:1:6: the words say $5,00,000, but the figures say ₹5,00,000
        found:                    Rs. 5,00,000 (five lakh dollars)
        if the words are right:   $5,00,000 (five lakh dollars)
        if the figures are right: Rs. 5,00,000 (five lakh rupees)

      """
    expect report_on("", input) == (1, expected)
  })
}
