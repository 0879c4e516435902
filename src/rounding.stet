// Rounds grams and millilitres to whole numbers, for the printed page alone.
import ./card { Measured }
import ./fraction { Fraction, Portion }

// What the list of ingredients says, and what each step measures out.
pub data Rounded { listed: Int, measured: List<Int> }

// `portions` are all that the steps take of the ingredient, in order. Returns none if its amounts
// are to be printed exactly.
pub fn round(ingredient: Measured, portions: [Portion]) -> Rounded? {
  Measured { amount, unit, .. } = ingredient
  if unit != "g" and unit != "ml" { return none }

  // No portion is more than the whole, so if the list's amount is small then these are too.
  if portions.any(portion => shortfall(amount, portion, 10) < 0) { return none }
  listed = nearest(amount, fraction.one)
  Rounded { listed, measured: share_out(amount, portions, listed) }
}

// A half rounds up.
fn nearest(amount: Fraction, portion: Portion) -> Int {
  (top, bottom) = (amount.top * portion.top, amount.bottom * portion.bottom)
  (2 * top + bottom) / (2 * bottom)
}

// The nearest numbers can leave some unused or use some twice, as 33 g does for each third of
// 100 g. Then steps are rounded the other way, one at a time, until they add up.
fn share_out(amount: Fraction, portions: [Portion], listed: Int) -> List<Int> {
  var measured = portions.map(portion => nearest(amount, portion))
  while measured.sum() != listed {
    is_short = measured.sum() < listed
    at = furthest_off(amount, portions, measured, is_short)
    measured[at] += if is_short { 1 } else { -1 }
  }

  measured
}

// Finds the first step that's furthest under its exact amount if `is_short`, or else the last
// that's furthest over. So in a tie, the earlier step ends up with more.
fn furthest_off(amount: Fraction, portions: [Portion], measured: [Int], is_short: Bool) -> Int {
  var found = 0
  for at in 1..portions.size {
    is_further_under = shortfall(amount, portions[at], measured[at]) * portions[found].bottom
      > shortfall(amount, portions[found], measured[found]) * portions[at].bottom
    if is_further_under == is_short { found = at }
  }

  found
}

// How far `number` is under that portion of the amount, times the bottoms of both.
fn shortfall(amount: Fraction, portion: Portion, number: Int) -> Int {
  amount.top * portion.top - number * (amount.bottom * portion.bottom)
}
