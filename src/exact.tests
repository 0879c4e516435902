// Reads printed numbers of any size, and does sums on them without the help of the code under test.
import big { Nat }

pub data Ratio { top: Nat, bottom: Nat }

fn digits(text: Str) -> Nat { Nat.parse_decimal(text) else panic("that isn't a number") }

// Reads "2", "1/2" or "1 1/2".
pub fn ratio(text: Str) -> Ratio {
  total(text.words().map(word => {
    (top, bottom) = word.cut('/')
    Ratio { top: digits(top), bottom: digits(bottom else "1") }
  }))
}

pub fn total(parts: [Ratio]) -> Ratio {
  var top = digits("0"), bottom = digits("1")
  for part in parts {
    top = top.mul(part.bottom).add(part.top.mul(bottom))
    bottom = bottom.mul(part.bottom)
  }

  Ratio { top, bottom }
}

pub fn Ratio.times(self, other: Ratio) -> Ratio {
  Ratio { top: @top.mul(other.top), bottom: @bottom.mul(other.bottom) }
}

pub fn Ratio.equals(self, other: Ratio) -> Bool {
  not @bottom.is_zero() and @top.mul(other.bottom) == other.top.mul(@bottom)
}

test "ratios are read, added and multiplied" {
  expect total([ratio("1 1/2"), ratio("1/3")]).times(ratio("6")).equals(ratio("11"))
  expect not ratio("1/3").equals(ratio("333/1000"))
}
