// For proofs only. Shares are awkward to add up, so a proof counts them in grains, which are small
// enough that every portion is a whole number of them.
import ../fraction { Portion }
import ../share { Share, sum_bottom, sum_top }

// The product of the numbers up to `n`, other than `skipped`.
spec fn product(n: Int, skipped: Int) -> Int {
  opaque

  claim result > 0

  if n <= 0 {
    1
  } else {
    product(n - 1, skipped) * if n == skipped { 1 } else { n }
  }
}

proof fn has_factor(n: Int, factor: Int) {
  require factor >= 1
  claim product(n, 0) == if factor <= n { product(n, factor) * factor } else { product(n, factor) }

  if n > 0 { has_factor(n - 1, factor) }
}

// The grains in a whole.
pub spec fn whole() -> Int {
  opaque

  claim result > 0

  product(1000, 0)
}

proof fn whole_has_factor(factor: Int) {
  require 1 <= factor <= 1000
  claim whole() == product(1000, factor) * factor

  has_factor(1000, factor)
  prove whole() == product(1000, 0)
}

// The grains in a portion.
pub spec fn of(portion: Portion) -> Int {
  opaque

  claim result * portion.bottom == portion.top * whole() by { whole_has_factor(portion.bottom) }

  portion.top * product(1000, portion.bottom)
}

// Portions add up as their grains do.
pub proof fn add_up(portions: [Portion]) {
  claim portions.sum(it => of(it)) * sum_bottom(portions) == sum_top(portions) * whole()
  claim sum_bottom(portions) > 0

  if portions.last() is some(last) {
    earlier = portions[..portions.size - 1]
    add_up(earlier)
  }
}

// Whether the share is `count` parts in `per`.
pub spec fn measures(share: Share, count: Int, per: Int) -> Bool {
  share.bottom.value() > 0 and share.top.value() * per == count * share.bottom.value()
}

// These follow a share's count through each thing that's done to it.
pub proof fn finer(share: Share, count: Int, per: Int, factor: Int) {
  claim if measures(share, count, per) { measures(share, factor * count, factor * per) }
}

pub proof fn portion_of(share: Share, portion: Portion, found: Share, count: Int, per: Int) {
  require measures(share, count, per)
  require found.top.value() == share.top.value() * portion.top
  require found.bottom.value() == share.bottom.value() * portion.bottom
  claim measures(found, count * of(portion), whole() * per)
}

pub proof fn product_of(
  a: Share,
  b: Share,
  found: Share,
  m: Int,
  per: Int,
  n: Int,
  other_per: Int,
) {
  require measures(a, m, per), measures(b, n, other_per)
  require found.top.value() == a.top.value() * b.top.value()
  require found.bottom.value() == a.bottom.value() * b.bottom.value()
  claim measures(found, m * n, other_per * per)
}

pub proof fn sum_of(a: Share, b: Share, found: Share, m: Int, n: Int, per: Int) {
  require measures(a, m, per), measures(b, n, per)
  require found.top.value() == a.top.value() * b.bottom.value() + b.top.value() * a.bottom.value()
  require found.bottom.value() == a.bottom.value() * b.bottom.value()
  claim measures(found, m + n, per)
}

pub proof fn cancel(a: Int, b: Int, factor: Int) {
  require a * factor == b * factor, factor > 0
  claim a == b
}
