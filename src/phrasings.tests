// However an amount is phrased, all of it is judged, and a correction replaces all of it. These
// tests build each phrasing from its parts, so they know what it means without reading it.
import ./amount { Amount, Unit }
import ./findings { Finding }
import ./helpers {
  Measure, Slip, Small, expect_either_order, expect_whole, in_digits, in_sentence, judged, kinds,
  outline, spelt, with_slip,
}
import ./ratio
import ./spell { Manner }
import ./vocabulary { scale_of }

test "and, however it's written, joins the end of an amount to its start" (
  hundreds: u16,
  end: Small,
  is_indian: Bool,
) {
  start = (Int(hundreds) + 1) * 100
  (first, last) = (spelt(start, Manner { is_indian }), spelt(end))
  (dollar, rupee) = (Unit.money(:dollar), Unit.money(:rupee))

  // The words, with a + for "and", and what all of them and their end come to, in hundredths.
  forms: List<(Text, Unit, Int, Int)> = [
    ("{first}+{last}", :plain, (start + end) * 100, end * 100),
    ("{first} dollars+{last} cents", dollar, start * 100 + end, end),
    ("{first} dollars+no cents", dollar, start * 100, 0),
    ("{first}+{end}/100 dollars", dollar, start * 100 + end, end),
    ("{first} dollars+{end}/100", dollar, start * 100 + end, end),
    ("Rupees {first}+{last} Paise", rupee, start * 100 + end, end),
    ("Rupees {first}+Paise {last}", rupee, start * 100 + end, end * 100),
    ("{first}+three quarters percent", :percent, start * 100 + 75, 75),
    ("{last}+a half percent", :percent, end * 100 + 50, 50),
    ("{last} million+a half dollars", dollar, end * 100_000_000 + 50_000_000, 50),
  ]

  for (form, unit, all, tail) in forms {
    for joint in [" and ", "-and-", " & ", "-&-", "&"] {
      words = form.replace("+", joint)
      expect_either_order(words, in_digits(all, 100, unit), :agreement)
      expect_either_order(words, in_digits(tail, 100, unit), :disagreement)
    }
  }
}

test "so many in so many is that share, beside a percentage" (some_of: u16, others: u16) {
  count = Int(some_of)
  for (part, whole) in [(count, count + Int(others) + 1), (count + 1, count + 1)] {
    share = in_digits(part * 100, whole, :percent)

    // The last number, the first, and the share with its point in the wrong place.
    mistakes = [(whole, 1), (part, 1), (part, whole)].map(((a, b)) => in_digits(a, b, :percent))
    for joint in [" in ", "-in-", " out of ", "-out-of-"] {
      words = spelt(part) + joint + spelt(whole)
      expect_either_order(words, share, :agreement)
      for mistake in mistakes {
        if mistake != share { expect_either_order(words, mistake, :disagreement) }
      }

      if part == 0 { continue }
      a_little_less = in_digits(part * 99, whole, :percent)
      expect_either_order("nearly {words}", a_little_less, :agreement)
      expect_either_order("over {words}", a_little_less, :disagreement)
    }
  }
}

test "so many in so many is two amounts, beside any other figure" (part: Small, whole: Small) {
  for sign in ["", "$"] {
    pair = "{spelt(whole)} ({sign}{whole})"
    expect outline(in_sentence("{spelt(part)} in {pair}")) == [(:agreement, copy pair)]
    expect outline(in_sentence("{spelt(part)} out of {pair}")) == [(:agreement, copy pair)]
  }
}

type Bottom = Int where 2 <= it <= 99

test "a fraction of one of any unit is that fraction of it" (
  top: Small,
  bottom: Bottom,
  unit: Measure,
) {
  name: Text = match unit {
    :plain | :ordinal | :percent => "percent"
    :basis_points => "basis point"
    :money(currency) => currency.name
    :coins(coin) => coin.name
    :coins_of(owner) => "{owner.name} cent"
  }

  named: Unit = if unit is :plain { :percent } else { unit }
  part = top % (bottom - 1) + 1
  fraction =
    spell.spell(try ratio.of(part).divided_by(ratio.of(bottom)), Manner { prefers_fractions: true })
  one = in_digits(1, 1, named)
  for article in ["a", "one"] {
    words = "{fraction} of {article} {name}"
    expect_either_order(words, in_digits(part, bottom, named), :agreement)
    expect_either_order(words, one, :disagreement)
  }

  // These aren't read as one amount in words, so their end mustn't be judged in their place.
  for other in ["{part}/{bottom}", "two and {fraction}"] {
    if not named.is_percentage() {
      expect judged(in_sentence("{other} of one {name} ({one})")) == []
    }

    expect judged(in_sentence("{other} of a {name} ({one})")) == []
  }
}

test "a slip in any scale before the last word makes all of the words unreadable" (
  high: u32,
  end: Small,
  manner: Manner,
  slip: Slip,
  position: u8,
  has_many: Bool,
) {
  number = (Int(high) + 1) * 100 + end
  correct = spelt(number, manner).words().list()
  for at, word in correct {
    typed = with_slip(word, slip, position)
    if scale_of(word) is none or scale_of(typed) is not none { continue }
    body = correct[at + 1..]
      .map(next => if has_many and scale_of(next) is not none { "{next}x" } else { copy next })
      .join(" ")
    words = "{correct[..at].join(" ")} {typed} {body}"
    for meant in [number, end] {
      rupees = in_digits(meant, 1, :money(:rupee))
      expect_either_order("{words} rupees", rupees, :unreadable)
      expect_either_order("about Rupees {words} only", rupees, :unreadable)

      // With no rupees in sight, "one core and two" is ordinary English.
      if typed != "core" {
        expect_whole("{words.replace(" ", "-")} ({meant})", :unreadable)
      }

      expect_whole("{words} rupees and ten paise ({rupees})", :unreadable)
      expect_whole("{words} ({rupees}) rupees", :unreadable)
      expect_whole("{rupees} in words: {words} rupees", :unreadable)
    }

    expect_whole("{words} rupees (₹1.500)", :ambiguity)
  }
}

test "a fraction in words is one percentage, unless percent follows the pair" (
  top: Small,
  bottom: Bottom,
) {
  part = top % (bottom - 1) + 1
  words =
    spell.spell(try ratio.of(part).divided_by(ratio.of(bottom)), Manner { prefers_fractions: true })
  (share, hundredth) = (in_digits(part * 100, bottom, :percent), in_digits(part, bottom, :percent))
  for qualifier in ["", "about ", "nearly ", "over "] {
    expect_either_order(qualifier + words, share, :agreement)
    expect_either_order(qualifier + words, hundredth, :disagreement)
  }

  for unit in ["percent", "of one percent", "of a percent", "of 1%"] {
    expect kinds(in_sentence("{words} ({hundredth}) {unit}")) == [:agreement]
  }
}

test "no qualifier after over lets a smaller value pass" (thousands: u16) {
  n = (Int(thousands) + 1) * 1000
  for outer in ["over", "more than", "just over", "well over"] {
    for inner in ["about", "approx.", "~", "nearly", "just under", "over", "roughly about"] {
      lead = "{outer} {inner}"
      expect_either_order("{lead} {spelt(n)}", "{n - 1}", :disagreement)
      expect_either_order(spelt(n - 1), "{lead} {n}", :disagreement)
      expect_either_order("{lead} {spelt(n)}", "{n}", :agreement)

      // The second qualifier still says how much more it can be.
      is_below = inner is "nearly" | "just under"
      kind: findings.Kind = if is_below { :disagreement } else { :agreement }
      expect_either_order("{lead} {spelt(n)}", "{n + 1}", kind)
    }
  }
}

test "no markup makes an exact amount a rounded one" (hundreds: u16) {
  n = (Int(hundreds) + 1) * 100
  for mark in ["*", "**", "_", "__", "`", "\"", "~~", "~~~"] {
    for pair in ["{spelt(n)} ({n + 1})", "{n + 1} ({spelt(n)})"] {
      for text in ["{mark}{pair}{mark}", "{mark}old{mark} {pair}", "{mark}old{mark}{pair}"] {
        expect outline(in_sentence(text)) == [(:disagreement, copy pair)]
      }

      expect outline(in_sentence("~old~ {pair}")) == [(:disagreement, copy pair)]
      expect outline(in_sentence("{mark}old{mark} ~{pair}")) == [(:agreement, "~{pair}")]
    }
  }
}

test "two currencies disagree, wherever the words have theirs" (
  n: Small,
  said: amount.Currency,
  shown: amount.Currency,
) {
  (words, figure) = (spelt(n), in_digits(n, 1, :money(shown)))
  for pair in [
    "{words} {said.many} ({figure})",
    "{said.many} {words} ({figure})",
    "{words} ({figure}) {said.many}",
    "{figure} ({words}) {said.many}",
    "{figure} ({words} {said.many})",
  ] {
    expect_whole(pair, if said == shown { :agreement } else { :disagreement })
  }
}

type Group = Int where 100 <= it <= 999

test "whatever separates a figure's groups, its end is never judged alone" (
  first: Small,
  middle: Group,
  last: Group,
) {
  commas: List<Text> = [",", "，", "٬", "\u{200b},", ",\u{2060}"]
  marks: List<Text> = commas + [".", "'", "·", "．", "٫"]
  spaces: List<Text> = [" ", "\u{a0}", "\u{202f}", "_"]
  for left in marks + spaces {
    // In "1,500 250", the space is between two numbers.
    for right in if spaces.has(left) { marks + spaces } else { marks } {
      figure = "{first}{left}{middle}{right}{last}"
      for end in [last, middle * 1000 + last] {
        pair = "{figure} ({spelt(end)})"
        expect outline(in_sentence(pair)).map(((kind, quote)) => (kind is :agreement, copy quote))
          == [(false, copy pair)]
      }
    }

    // A last comma may be a decimal one, unless the other groups have commas too.
    lone = "{first}{left}{middle},{last}"
    expect outline(in_sentence(lone))
      == if commas.has(left) { [] } else { [(:ambiguity, copy lone)] }
  }
}

test "irregular groups are flagged, unless they could be a clause, a date or a list" (
  thousands: Small,
  lakhs: Small,
) {
  for typed in ["{lakhs},{thousands.zero_pad(2)},00", "{lakhs},00,{thousands}"] {
    expect outline(in_sentence(typed)) == [(:ambiguity, copy typed)]
  }

  // Nothing that has a scale or an apostrophe is a clause, a date or a list.
  for mark in [",", ".", "'"] {
    digits = "{lakhs}{mark}{thousands}{mark}{lakhs}"
    expect outline(in_sentence("{digits} million")) == [(:ambiguity, "{digits} million")]
    expect outline(in_sentence(digits)).is_empty() == (mark != "'")
  }
}

test "a slip in the last scale makes the words unreadable too" (
  count: Small,
  scale: vocabulary.Scale,
  slip: Slip,
  position: u8,
) {
  typed = with_slip(scale.name, slip, position)
  if scale_of(typed) is not none { return }
  words = "{spelt(count)} {typed}"
  for rupees in ["₹{count}", "₹{count}{"0".repeat(scale.zeros)}"] {
    expect_either_order("{words} rupees", rupees, :unreadable)
    expect_either_order("Rupees {words}", rupees, :unreadable)
  }

  if typed != "core" { expect_whole("{words} ({count})", :unreadable) }
}
