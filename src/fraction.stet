// Exact numbers for amounts, portions and pots. A third of a cup has to survive being tripled and
// divided again, or a merge would see a change that nobody made.

const max_term = 1_000_000_000_000

type Term = Int where 1 <= it <= max_term

// A number above zero. It's in lowest terms, so `==` compares values.
pub type Fraction { pub readonly top: Term, pub readonly bottom: Term } where top.gcd(bottom) == 1

pub const one = Fraction { top: 1, bottom: 1 }

// How many times the single pot is being cooked.
pub type Pot = Fraction
  where it.top <= 1000 and it.bottom <= 1000, "must be a fraction of numbers up to 1000"

// A part of an ingredient, or of what a step makes.
pub type Portion = Fraction
  where it.top <= it.bottom <= 1000, "must be at most 1, as a fraction of numbers up to 1000"

// An amount for the single pot. It leaves room to be multiplied by any Pot.
pub type Amount = Fraction where it.top <= 1_000_000_000 and it.bottom <= 1_000_000_000

// Returns none unless both numbers are above zero, and fit once they're reduced.
pub fn Fraction.reduced(top: Int, bottom: Int) -> Fraction? {
  claim if result is some(it) { it.top * bottom == top * it.bottom }
  claim if 1 <= top <= max_term and 1 <= bottom <= max_term { result is not none }

  if top < 1 or bottom < 1 { return none }
  common = top.gcd(bottom)
  Fraction { top: try Term.of(top / common), bottom: try Term.of(bottom / common) }
}

// Whether `scaled` is exactly `amount` times `pot`.
pub spec fn is_scaled(scaled: Fraction, amount: Fraction, pot: Fraction) -> Bool {
  scaled.top * (amount.bottom * pot.bottom) == (amount.top * pot.top) * scaled.bottom
}

pub fn for_pot(amount: Amount, pot: Pot) -> Fraction {
  claim is_scaled(result, amount, pot)

  Fraction.reduced(amount.top * pot.top, amount.bottom * pot.bottom)
    else panic("an Amount has room")
}

// Returns the single pot's share of what was measured for `pot`, or none if that's no Amount.
pub fn for_single_pot(measured: Fraction, pot: Pot) -> Amount? {
  claim if result is some(amount) { is_scaled(measured, amount, pot) }

  // A double pot's amount is halved.
  claim if result is some(half) and pot.top == 2 and pot.bottom == 1 {
    2 * half.top * measured.bottom == measured.top * half.bottom
  }

  Amount.of(try Fraction.reduced(measured.top * pot.bottom, measured.bottom * pot.top))
}

// Prints as a cook writes it: "2", "1/2" or "1 1/2".
pub Fraction is Shown {
  fn text(self) -> Text {
    (units, rest) = (@top / @bottom, @top % @bottom)
    if rest == 0 {
      "{units}"
    } else if units == 0 {
      "{rest}/{@bottom}"
    } else {
      "{units} {rest}/{@bottom}"
    }
  }
}

pub Fraction is FromText {
  is_number = true
  misfit = "must be a number above zero, such as 2, 0.25, 1/3 or 1 1/2"

  fn read(text: Str) -> Fraction? {
    if text.cut('.') is (units, some(places)) {
      return mixed(try number(units), try number(places), try Int(10).checked_pow(places.size))
    }

    (left, some(bottom)) = text.cut('/') else return mixed(try number(text), 0, 1)
    (units, some(top)) = left.cut(' ') else return mixed(0, try number(left), try number(bottom))
    mixed(try number(units), try number(top), try number(bottom))
  }
}

fn number(digits: Str) -> Int? { Int.of(try digits.to_u64()) }

fn mixed(units: Int, top: Int, bottom: Int) -> Fraction? {
  Fraction.reduced(try (try units.checked_mul(bottom)).checked_add(top), bottom)
}
