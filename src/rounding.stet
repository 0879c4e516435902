// Rounds grams and millilitres to whole numbers, for the printed page alone.
part proofs/rounding

import ./card { Measured }
import ./fraction { Fraction, Portion }
import ./share { sum_bottom, sum_top }

// What the list of ingredients says, and what each step measures out.
pub data Rounded { listed: Int, measured: List<Int> }

// Whether `number` is less than 1 away from that portion of the amount.
spec fn is_within_one(number: Int, amount: Fraction, portion: Portion) -> Bool {
  (top, bottom) = (amount.top * portion.top, amount.bottom * portion.bottom)
  (number - 1) * bottom < top < (number + 1) * bottom
}

// Whether that portion of the amount is at least `number` - 1/2, and under `number` + 1/2.
spec fn is_nearest(number: Int, amount: Fraction, portion: Portion) -> Bool {
  (top, bottom) = (amount.top * portion.top, amount.bottom * portion.bottom)
  (2 * number - 1) * bottom <= 2 * top < (2 * number + 1) * bottom
}

spec fn is_small(amount: Fraction, portion: Portion) -> Bool {
  amount.top * portion.top < 10 * (amount.bottom * portion.bottom)
}

// The steps use up just what's listed, each is less than 1 away from its exact amount, and they
// have the nearest numbers whenever those add up.
spec fn is_shared_out(measured: [Int], amount: Fraction, portions: [Portion], listed: Int) -> Bool {
  closest = portions.map(portion => nearest(amount, portion))
  measured.sum() == listed
    and measured.size == portions.size
    and (every at in 0..portions.size { is_within_one(measured[at], amount, portions[at]) })
    and if closest.sum() == listed { measured == closest }
}

// `portions` are all that the steps take of the ingredient, in order. Returns none if its amounts
// are to be printed exactly.
pub fn round(ingredient: Measured, portions: [Portion]) -> Rounded? {
  proved require sum_top(portions) == sum_bottom(portions)
  claim (result is not none)
    == ((ingredient.unit == "g" or ingredient.unit == "ml")
      and not is_small(ingredient.amount, fraction.one)
      and every portion in portions { not is_small(ingredient.amount, portion) })

  claim if result is some(rounded) {
    is_nearest(rounded.listed, ingredient.amount, fraction.one)
      and is_shared_out(rounded.measured, ingredient.amount, portions, rounded.listed)
  }

  Measured { amount, unit, .. } = ingredient
  if unit != "g" and unit != "ml" { return none }

  // No portion is more than the whole, so if the list's amount is small then these are too.
  if portions.any(portion => shortfall(amount, portion, 10) < 0) { return none }
  listed = nearest(amount, fraction.one)
  Rounded { listed, measured: share_out(amount, portions, listed) }
}

// A half rounds up.
fn nearest(amount: Fraction, portion: Portion) -> Int {
  claim is_nearest(result, amount, portion)

  (top, bottom) = (amount.top * portion.top, amount.bottom * portion.bottom)
  (2 * top + bottom) / (2 * bottom)
}

// The nearest numbers can leave some unused or use some twice, as 33 g does for each third of
// 100 g. Then steps are rounded the other way, one at a time, until they add up.
fn share_out(amount: Fraction, portions: [Portion], listed: Int) -> List<Int> {
  proved require sum_top(portions) == sum_bottom(portions)
  proved require is_nearest(listed, amount, fraction.one)
  claim is_shared_out(result, amount, portions, listed)
  claim terminates

  var measured = portions.map(portion => nearest(amount, portion))
  while measured.sum() != listed {
    invariant every i in 0..portions.size { is_within_one(measured[i], amount, portions[i]) }
    decreases (measured.sum() - listed).abs()

    is_short = measured.sum() < listed
    proof one_can_give_way(amount, portions, measured, listed)
    at = furthest_off(amount, portions, measured, is_short)
    measured[at] += if is_short { 1 } else { -1 }
  }

  measured
}

// Finds the first step that's furthest under its exact amount if `is_short`, or else the last
// that's furthest over. So in a tie, the earlier step ends up with more.
fn furthest_off(amount: Fraction, portions: [Portion], measured: [Int], is_short: Bool) -> Int {
  proved require measured.size == portions.size
  proved require any i in 0..portions.size { is_off(measured[i], amount, portions[i], is_short) }
  claim 0 <= result < portions.size and is_off(measured[result], amount, portions[result], is_short)

  var found = 0
  for at in 1..portions.size {
    invariant is_off(measured[found], amount, portions[found], is_short)
      or every i in 0..at { not is_off(measured[i], amount, portions[i], is_short) }

    is_further_under = shortfall(amount, portions[at], measured[at]) * portions[found].bottom
      > shortfall(amount, portions[found], measured[found]) * portions[at].bottom
    proof off_comes_first(amount, portions[at], measured[at], portions[found], measured[found])
    if is_further_under == is_short { found = at }
  }

  found
}

// How far `number` is under that portion of the amount, times the bottoms of both.
fn shortfall(amount: Fraction, portion: Portion, number: Int) -> Int {
  amount.top * portion.top - number * (amount.bottom * portion.bottom)
}
