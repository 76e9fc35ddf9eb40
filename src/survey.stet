// Finds a paragraph's amounts, and then its pairs, readable or not.
import ./garbled { Garbled }
import ./mentions { Mention }
import ./pairs { Pair }
import ./style_sheet { StyleSheet }
import ./tokens { Token }

pub data Survey { mentions: List<Mention>, pairs: List<Pair>, garbled: List<Garbled> }

pub spec fn Survey.is_true_to(self, tokens: [Token]) -> Bool {
  (every mention in @mentions { mention.is_true_to(tokens) })
    and every pair in @pairs { pair.is_true_to(tokens) and pair.keeps_over() }
}

// Returns the range of tokens of each pair, readable or not.
pub fn Survey.ranges(self) -> List<(Size, Size)> {
  @pairs.map(pair => (pair.start(), pair.end)) + @garbled.map(each => each.whole)
}

// The two differ over a bracket of garbled words after a figure, as in "50 (twnety hundered fvie)".
// A report takes that for a pair only if the figure is clear, and isn't a small count, which may
// come before an aside. A trial of a guess or a wording always does. So the slips in such a bracket
// are still marked, which makes it a near pair, and no wording is offered that would leave one.
pub type Purpose = report | trial

pub fn Survey.new(tokens: [Token], sheet: StyleSheet, purpose: Purpose) -> Survey {
  claim result.is_true_to(tokens)

  found = mentions.find(tokens, sheet)
  var paired = pairs.find(tokens, found)
  if purpose is :report {
    paired.retain(pair => not garbled.has_garbled_bracket(tokens, pair))
  }

  half_read = garbled.find_all(tokens, found, paired)
  Survey { mentions: found, pairs: paired, garbled: half_read }
}
