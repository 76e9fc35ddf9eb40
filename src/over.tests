// "Over" never passes for a smaller value, whatever stands between it and its amount.
import ./findings
import ./helpers { expect_either_order, spelt }

test "no qualifier after over lets a smaller value pass" (thousands: u16) {
  n = (Int(thousands) + 1) * 1000
  for outer in ["over", "more than", "just over", "well over"] {
    for inner in ["about", "approx.", "~", "nearly", "just under", "over", "roughly about"] {
      lead = "{outer} {inner}"
      expect_either_order("{lead} {spelt(n)}", "{n - 1}", :disagreement)
      expect_either_order(spelt(n - 1), "{lead} {n}", :disagreement)
      expect_either_order("{lead} {spelt(n)}", "{n}", :agreement)

      // The second qualifier still says how much more it can be.
      is_below = inner is "nearly" | "just under"
      kind: findings.Kind = if is_below { :disagreement } else { :agreement }
      expect_either_order("{lead} {spelt(n)}", "{n + 1}", kind)
    }
  }
}
