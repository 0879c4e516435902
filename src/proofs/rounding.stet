// Why steps that don't add up always include one that can be rounded the other way.
part of rounding

// Whether `number` is under that portion of the amount if `is_short`, or else over it.
spec fn is_off(number: Int, amount: Fraction, portion: Portion, is_short: Bool) -> Bool {
  (top, bottom) = (amount.top * portion.top, amount.bottom * portion.bottom)
  if is_short { number * bottom < top } else { number * bottom > top }
}

// Comparing two steps' shortfalls puts one that's under before one that isn't, and one that's over
// after one that isn't.
proof fn off_comes_first(amount: Fraction, a: Portion, m: Int, b: Portion, n: Int) {
  spec under_a = amount.top * a.top - m * (amount.bottom * a.bottom)
  spec under_b = amount.top * b.top - n * (amount.bottom * b.bottom)
  claim if under_a * b.bottom > under_b * a.bottom {
    (under_a > 0 or under_b <= 0) and (under_b < 0 or under_a >= 0)
  } else {
    (under_b > 0 or under_a <= 0) and (under_a < 0 or under_b >= 0)
  }
}

// If `m` is at least top/bottom of the amount, and `n` at least the `last` portion of it, then
// their sum is at least both together. A `sign` of -1 turns "at least" into "at most".
proof fn add_bounds(
  m: Int,
  n: Int,
  amount: Fraction,
  top: Int,
  bottom: Int,
  last: Portion,
  sign: Int,
) {
  require bottom > 0, sign == 1 or sign == -1
  require sign * (m * amount.bottom * bottom - amount.top * top) >= 0
  require sign * (n * (amount.bottom * last.bottom) - amount.top * last.top) >= 0
  claim sign * (
    (m + n) * amount.bottom * (bottom * last.bottom)
      - amount.top * (top * last.bottom + last.top * bottom)
  ) >= 0
}

// If no step is under its exact amount then nor is their sum, and likewise for over.
proof fn none_is_off(amount: Fraction, portions: [Portion], measured: [Int], is_short: Bool) {
  require measured.size == portions.size
  require every i in 0..portions.size { not is_off(measured[i], amount, portions[i], is_short) }
  claim sum_bottom(portions) > 0
  claim if is_short {
    measured.sum() * amount.bottom * sum_bottom(portions) >= amount.top * sum_top(portions)
  } else {
    measured.sum() * amount.bottom * sum_bottom(portions) <= amount.top * sum_top(portions)
  }

  if portions.size > 0 {
    last = portions.size - 1
    none_is_off(amount, portions[..last], measured[..last], is_short)
    prove measured.sum() == measured[..last].sum() + measured[last]
    add_bounds(
      measured[..last].sum(),
      measured[last],
      amount,
      sum_top(portions[..last]),
      sum_bottom(portions[..last]),
      portions[last],
      if is_short { 1 } else { -1 },
    )
  }
}

proof fn one_can_give_way(amount: Fraction, portions: [Portion], measured: [Int], listed: Int) {
  require sum_top(portions) == sum_bottom(portions), is_nearest(listed, amount, fraction.one)
  require measured.size == portions.size, measured.sum() != listed
  claim any i in 0..portions.size {
    is_off(measured[i], amount, portions[i], measured.sum() < listed)
  }

  is_short = measured.sum() < listed
  if every i in 0..portions.size { not is_off(measured[i], amount, portions[i], is_short) } {
    none_is_off(amount, portions, measured, is_short)
    prove not is_off(measured.sum(), amount, fraction.one, is_short)
  }
}
