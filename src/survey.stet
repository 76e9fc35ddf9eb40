// Finds a paragraph's amounts, and then its pairs, readable or not.
import ./limits
import ./mentions { Mention }
import ./pairs { Pair }
import ./style_sheet { StyleSheet }
import ./tokens { Token }
import ./unreadable { UnreadablePair }

// `pairs` has those whose halves can both be read.
pub data Survey { mentions: List<Mention>, pairs: List<Pair>, unreadable: List<UnreadablePair> }

pub spec fn Survey.is_true_to(self, tokens: [Token]) -> Bool {
  (every mention in @mentions { mention.is_true_to(tokens) })
    and (every pair in @pairs {
      pair.is_true_to(tokens) and limits.is_applied_to(pair) and not pair.words.is_unreadable
    })
    and every pair in @unreadable { pair.other.is_true_to(tokens) }
}

// Returns the range of tokens of each pair, readable or not.
pub fn Survey.ranges(self) -> List<(Size, Size)> {
  @pairs.map(pair => (pair.start(), pair.end))
    + @unreadable.map(pair => (pair.frame.start, pair.frame.end))
}

// The two differ over a bracket of garbled words after a figure, as in "50 (twnety hundered fvie)".
// A report takes that for a pair only if the figure is clear, and isn't a small count, which may
// come before an aside. A trial of a guess or a wording always does. So the slips in such a bracket
// are still marked, which makes it a near pair, and no wording is offered that would leave one.
pub type Purpose = report | trial

pub fn Survey.new(tokens: [Token], sheet: StyleSheet, purpose: Purpose) -> Survey {
  claim result.is_true_to(tokens)

  found = mentions.find(tokens, sheet)
  var paired = pairs.find(tokens, found)
  if purpose is :report {
    paired.retain(pair => not unreadable.has_garbled_bracket(tokens, pair))
  }

  garbled = unreadable.find_garbled(tokens, found, paired)
  others = paired.filter(pair => pair.words.is_unreadable).map(pair => unreadable.of_pair(pair))
  paired.retain(pair => not pair.words.is_unreadable)
  Survey { mentions: found, pairs: paired, unreadable: others + garbled }
}
