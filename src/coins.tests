// A sum with coins in it passes for its own value, and not for a hundred times that or a part of
// it.
import server/scenarios
import ./amount { Currency, Unit }
import ./command { report_on, with_tool }
import ./findings { Kind }
import ./helpers {
  Small, expect_all_judged, expect_either_order, expect_whole, in_digits, in_sentence, kinds,
  outline, spelt, wordings,
}
import ./spell { Manner }

table Owned | coins: Str          | currency: Currency {
  euro      | "euro cents"        | :euro
  hyphen    | "Euro-Cents"        | :euro
  code      | "EUR cents"         | :euro
  us        | "US cents"          | :dollar
  points    | "U.S. cents"        | :dollar
  both      | "US dollar cents"   | :dollar
  two_words | "New Zealand cents" | :dollar
  british   | "British pence"     | :pound
  indian    | "Indian paise"      | :rupee
  swiss     | "Swiss cents"       | :franc
}

test "a currency or a nation before a coin says whose it is" (n: Small, owned: Owned) {
  (money, words) = (Unit.money(owned.currency), "{spelt(n)} {owned.coins}")
  other = Unit.money(if owned.currency is :euro { :dollar } else { :euro })
  for (top, bottom, unit, kind) in [
    (n, 100, money, Kind.agreement),
    (n, 1, money, Kind.disagreement),
    (n + 1, 100, money, Kind.disagreement),
    (n, 100, other, Kind.disagreement),
  ] {
    figure = in_digits(top, bottom, unit)
    expect_either_order(words, figure, kind)
    expect_whole("{spelt(n)} ({figure}) {owned.coins}", kind)
  }

  in_figures = "{n} {owned.coins}"
  expect_either_order("zero {owned.currency.many} and {n}/100", in_figures, :agreement)
  expect_either_order("{spelt(n)} {owned.currency.many}", in_figures, :disagreement)
  expect_either_order(words, in_figures, :agreement)
  expect_either_order(words, "{n + 1} {owned.coins}", :disagreement)
  expect_either_order("two hundered {words}", in_digits(n, 100, money), :unreadable)

  // After a sum, they're a part of it.
  sum = "ten {owned.currency.many} and {words}"
  expect_either_order(sum, in_digits(1000 + n, 100, money), :agreement)
  expect_either_order(sum, in_digits(n, 100, money), :disagreement)
}

test "any other word before a coin leaves it a coin" (n: Small) {
  for noun in ["Jamaican cents", "South African cents", "additional cents", "more US cents"] {
    words = "{spelt(n)} {noun}"
    expect_whole("{words} ({in_digits(n, 100, :money(:dollar))})", :agreement)
    expect_whole("{words} (${n})", :disagreement)
    fitted = if n == 1 { words.trim_suffix("s") } else { words }
    expect wordings(in_sentence("{words} (${n})"))
      == ["{fitted} ($0.{n.zero_pad(2)})", "{spelt(n * 100)} {noun} (${n})"]
  }

  expect_whole("{spelt(n)} Jamaican dollars ({n} cents)", :disagreement)
}

test "a correction in coins keeps their owner" {
  expect wordings(in_sentence("Fifty Euro Cents (€0.60)"))[1] == "Sixty Euro Cents (€0.60)"
  expect wordings(in_sentence("Fifty-Five Euro Cents ($0.60)"))[1] == "Sixty Cents ($0.60)"
  expect wordings(in_sentence("fifty US cents (60 US cents)"))
    == ["fifty US cents (50 US cents)", "sixty US cents (60 US cents)"]
}

test "a coin that comes before its number isn't owned by the sum before it" {
  expect kinds(in_sentence("five rupees paise ten (Rs. 5.10)")) == [:agreement]
  expect_whole("Euros Ten and Euro Cents Fifty (€10.50)", :agreement)
}

test "with the currency in front, the coins are the last number below a hundred" (
  hundreds: u16,
  ones: u8,
  coins: Small,
  manner: Manner,
) {
  for (name, coin, currency) in [
    ("Rupees", "Paise", Currency.rupee),
    ("USD", "Cents", Currency.dollar),
    ("Euros", "Euro Cents", Currency.euro),
  ] {
    money = Unit.money(currency)
    expect_either_order("{name} {spelt(coins)} {coin}", in_digits(coins, 100, money), :agreement)
    expect_either_order("{name} {spelt(coins)} {coin}", in_digits(coins, 1, money), :disagreement)

    // After "twenty", a "five" would be a part of the same small number.
    round = (Int(hundreds) + 1) * 100
    for whole in [round, round * 1000, round + Int(ones) % 20] {
      for joint in [" ", ", ", " and "] {
        words = "{name} {spelt(whole, manner)}{joint}{spelt(coins)} {coin}"
        expect_either_order(words, in_digits(whole * 100 + coins, 100, money), :agreement)
        for part in [whole + coins, coins, whole * 100] {
          expect_either_order(words, in_digits(part, 100, money), :disagreement)
        }
      }
    }
  }
}

test "a hundred or more before the coins is whole units, of the figure's currency if it can be" (
  hundreds: u16,
  ones: Small,
  coins: Small,
) {
  whole = (Int(hundreds) + 1) * 100 + ones
  all = whole * 100 + coins
  for (coin, currency, other) in [
    ("cents", Currency.dollar, Currency.pound),
    ("cents", Currency.euro, Currency.yen),
    ("pence", Currency.pound, Currency.dollar),
    ("paise", Currency.taka, Currency.euro),
    ("euro cents", Currency.euro, Currency.dollar),
  ] {
    money = Unit.money(currency)
    for end in [" and {spelt(coins)} {coin}", ", & {coins} {coin}", " and {coin} {spelt(coins)}"] {
      words = spelt(whole) + end
      for (top, unit, kind) in [
        (all, money, Kind.agreement),
        (all, Unit.plain, Kind.agreement),
        (all, Unit.money(other), Kind.disagreement),
        (coins, money, Kind.disagreement),
        (coins * 100, money, Kind.disagreement),
        (whole * 100, money, Kind.disagreement),
        (all * 100, Unit.plain, Kind.disagreement),
      ] {
        expect_either_order(words, in_digits(top, 100, unit), kind)
      }

      expect_whole("two thousnad {words} ({in_digits(coins, 100, money)})", :unreadable)
    }

    expect_either_order(
      "{spelt(whole - ones)} and no {coin}",
      in_digits(whole - ones, 1, money),
      :agreement,
    )
  }
}

test "a range of coins stays two amounts, and one number of coins stays one" (
  low: Small,
  high: Small,
) {
  for (from, to) in [(low, high), (100 + low, 100 + high)] {
    pair = "{spelt(to)} cents ({in_digits(to, 100, :money(:dollar))})"
    expect outline(in_sentence("between {spelt(from)} and {pair}")) == [(:agreement, copy pair)]
  }

  expect_either_order("two hundred and {spelt(high)} pence", "{200 + high}p", :agreement)
}

test "coins after a sum never pass by themselves, whoever's they are" (n: Small) {
  (coins, cents) = (spelt(n), n.zero_pad(2))
  for sum in ["one hundred twenty", "one hundred twenty dollars"] {
    for nation in ["Jamaican", "South African"] {
      expect_either_order("{sum} and {coins} {nation} cents", "$120.{cents}", :agreement)
      expect_either_order("{sum} and {coins} {nation} cents", "$0.{cents}", :disagreement)
    }
  }

  for figure in ["€0.{cents}", "€10.{cents}", "$10.{cents}"] {
    expect_either_order("ten dollars and {coins} euro cents", figure, :unreadable)
  }
}

test "coins are judged with their sum, wherever the pair ends" (whole: Small, coins: Small) {
  (first, last) = (spelt(whole), spelt(coins))
  (words, pounds) = ("{first} pounds {last}", Unit.money(:pound))
  for (pence, kind) in [(coins, Kind.agreement), (0, Kind.disagreement)] {
    figure = in_digits(whole * 100 + pence, 100, pounds)
    for pair in [
      "{figure} in words: {words}",
      "{figure}, or {words}",
      "{words} in figures: {figure}",
      "{words}, or {figure}",
    ] {
      for after in ["\n\n", ".", ", it says,"] {
        expect outline(in_sentence(pair + after)) == [(kind, copy pair)]
      }
    }
  }

  rupees = Unit.money(:rupee)
  for joint in [" and ", " "] {
    expect_all_judged(
      "Rupees one hundred{joint}{first} Paise {last}",
      in_digits((100 + whole) * 100 + coins, 100, rupees),
      in_digits(100 * 100 + whole, 100, rupees),
    )
  }
}

test "pence with no name are judged with their pounds, whatever starts the bracket" {
  figure = each("(about £5.50)", "[£5.50]", "(550p)", "(5.50 pounds)")
  expect kinds("five pounds fifty {figure}") == [:agreement]
  expect kinds("five pounds fifty {figure.replace("5.", "").replace("55", "5")}") == [:disagreement]
}

test "coins that have an owner are reported in its currency" with scenarios {
  with_tool(() => {
    input = """
      The fee is fifty euro cents (€50).

      The fee is fifty euro cents (€0.50).

      Par is fifty US cents ($0.50).

      Pay Ten Euros and Fifty Euro Cents (€10.50).

      """
    expected = """
      <stdin>:1:12: the words say €0.50, but the figures say €50
        found:                    fifty euro cents (€50)
        if the words are right:   fifty euro cents (€0.50)
        if the figures are right: fifty euros (€50)
      <stdin>:3:12: the words and the figures agree
        found: fifty euro cents (€0.50)
      <stdin>:5:8: the words and the figures agree
        found: fifty US cents ($0.50)
      <stdin>:7:5: the words and the figures agree
        found: Ten Euros and Fifty Euro Cents (€10.50)

      """
    expect report_on("--all", input) == (1, expected)
  })
}

test "with the currency in front, a coin takes only the last number" with scenarios {
  with_tool(() => {
    input = """
      Pay Rupees Five Thousand Fifty Paise Only (Rs. 50.50).

      Pay Rupees Five Thousand Fifty Paise Only (Rs. 5,000.50).

      """
    expected = """
      <stdin>:1:5: the words say ₹5,000.50, but the figures say ₹50.50
        found:                    Rupees Five Thousand Fifty Paise Only (Rs. 50.50)
        if the words are right:   Rupees Five Thousand Fifty Paise Only (Rs. 5,000.50)
        if the figures are right: Rupees Fifty and Fifty Paise Only (Rs. 50.50)
      <stdin>:3:5: the words and the figures agree
        found: Rupees Five Thousand Fifty Paise Only (Rs. 5,000.50)

      """
    expect report_on("--all", input) == (1, expected)
  })
}

test "a hundred or more before the coins is their whole units" with scenarios {
  with_tool(() => {
    input = """
      Pay Five Thousand One Hundred Twenty and Fifty Cents ($0.50).

      The dividend is two hundred and fifty pence (250p).

      It costs between ten and fifty cents ($0.50).

      """
    expected = """
      <stdin>:1:5: the words say $5,120.50, but the figures say $0.50
        found:                    Five Thousand One Hundred Twenty and Fifty Cents ($0.50)
        if the words are right:   Five Thousand One Hundred Twenty and Fifty Cents ($5,120.50)
        if the figures are right: Fifty Cents ($0.50)
      <stdin>:3:17: the words and the figures agree
        found: two hundred and fifty pence (250p)
      <stdin>:5:26: the words and the figures agree
        found: fifty cents ($0.50)

      """
    expect report_on("--all", input) == (1, expected)
  })
}
