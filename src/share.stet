// Sums and products of portions. These outgrow a Fraction, since each one can add three digits.
import big { Nat }
import ./fraction { Fraction, Portion }

// A number from zero up, which needn't be in lowest terms.
pub type Share { pub readonly top: Nat, pub readonly bottom: Nat }

// The sum of some portions is `sum_top` over `sum_bottom`, since a/b + c/d = (ad + cb)/bd.
pub spec fn sum_top(portions: [Portion]) -> Int {
  last = portions.last() else return 0
  earlier = portions[..portions.size - 1]
  sum_top(earlier) * last.bottom + last.top * sum_bottom(earlier)
}

pub spec fn sum_bottom(portions: [Portion]) -> Int {
  last = portions.last() else return 1
  sum_bottom(portions[..portions.size - 1]) * last.bottom
}

pub fn Share.of(number: Fraction) -> Share {
  Share { top: Nat.from_u64(u64(number.top)), bottom: Nat.from_u64(u64(number.bottom)) }
}

pub fn Share.sum(portions: [Portion]) -> Share {
  claim result.top.value() == sum_top(portions) and result.bottom.value() == sum_bottom(portions)

  var total = Share { top: Nat.from_u64(0), bottom: Nat.from_u64(1) }
  for at, portion in portions {
    // The total so far is the sum of the portions before this one.
    invariant total.top.value() == sum_top(portions[..at])
    invariant total.bottom.value() == sum_bottom(portions[..at])

    total = total.plus(Share.of(portion))
  }

  total
}

pub fn Share.plus(self, other: Share) -> Share {
  Share {
    top: @top.mul(other.bottom).add(other.top.mul(@bottom)),
    bottom: @bottom.mul(other.bottom),
  }
}

pub fn Share.times(self, other: Share) -> Share {
  Share { top: @top.mul(other.top), bottom: @bottom.mul(other.bottom) }
}

// What's left of the whole once this is taken from it.
pub fn Share.rest(self) -> Share {
  proved require @top.value() <= @bottom.value()

  top = @bottom.checked_sub(@top) else panic("no more than the whole is taken")
  Share { top, bottom: @bottom }
}

// Returns -1, 0 or 1 if this is less than the whole, exactly the whole, or more.
pub fn Share.compared_to_whole(self) -> Int { @top.compare(@bottom) }

pub fn Share.reduced(self) -> Share {
  claim result.top.value() * @bottom.value() == @top.value() * result.bottom.value()
  claim if @bottom.value() > 0 { result.bottom.value() > 0 }

  common = @top.gcd(@bottom)
  Share { top: cancel(@top, common), bottom: cancel(@bottom, common) }
}

// `gcd` isn't proved, so this checks that it gave a factor.
fn cancel(number: Nat, factor: Nat) -> Nat {
  claim result.value() * factor.value() == number.value() and factor.value() > 0

  big.NatDivision { quotient, remainder } = divide(number, factor)
  if not remainder.is_zero() { panic("a common factor leaves no remainder") }
  quotient
}

fn divide(number: Nat, divisor: Nat) -> big.NatDivision {
  number.div_rem(divisor) else panic("a share's bottom is never zero")
}

// Prints in lowest terms, as a Fraction does.
pub Share is Shown {
  fn text(self) -> Text {
    Share { top, bottom } = @reduced()
    big.NatDivision { quotient: units, remainder: rest } = divide(top, bottom)
    if rest.is_zero() {
      "{units}"
    } else if units.is_zero() {
      "{rest}/{bottom}"
    } else {
      "{units} {rest}/{bottom}"
    }
  }
}
