// Reads printed numbers of any size, and does sums on them without the help of the code under test.
import big { Nat }

pub data Ratio { top: Nat, bottom: Nat }

fn digits(text: Str) -> Nat { Nat.parse_decimal(text) else panic("that isn't a number") }

// Reads "2", "1/2" or "1 1/2".
pub fn ratio(text: Str) -> Ratio {
  total(text.words().map(word => {
    (top, bottom) = word.cut('/')
    Ratio { top: digits(top), bottom: digits(bottom else "1") }
  }))
}

pub fn total(parts: [Ratio]) -> Ratio {
  var top = digits("0"), bottom = digits("1")
  for part in parts {
    top = top.mul(part.bottom).add(part.top.mul(bottom))
    bottom = bottom.mul(part.bottom)
  }

  Ratio { top, bottom }
}

pub fn Ratio.times(self, other: Ratio) -> Ratio {
  Ratio { top: @top.mul(other.top), bottom: @bottom.mul(other.bottom) }
}

pub fn Ratio.equals(self, other: Ratio) -> Bool {
  not @bottom.is_zero() and @top.mul(other.bottom) == other.top.mul(@bottom)
}

pub fn Ratio.is_under(self, other: Ratio) -> Bool {
  @top.mul(other.bottom).compare(other.top.mul(@bottom)) < 0
}

pub fn Ratio.is_within_one_of(self, other: Ratio) -> Bool {
  @is_under(total([other, ratio("1")])) and other.is_under(total([self, ratio("1")]))
}

pub fn Ratio.rounded_down(self) -> Ratio {
  Ratio { top: @top.div_rem(@bottom)?.quotient else panic("no bottom is 0"), bottom: digits("1") }
}

// A half rounds up.
pub fn Ratio.nearest(self) -> Ratio { total([self, ratio("1/2")]).rounded_down() }

test "ratios are compared and rounded" {
  expect ratio("9 3/4").is_under(ratio("10")) and not ratio("20/2").is_under(ratio("10"))
  expect ratio("33 1/3").is_within_one_of(ratio("34"))
  expect not ratio("33").is_within_one_of(ratio(each("32", "34")))
  expect ratio(each("62 1/2", "63", "63 1/3")).nearest().equals(ratio("63"))
}

test "ratios are read, added and multiplied" {
  expect total([ratio("1 1/2"), ratio("1/3")]).times(ratio("6")).equals(ratio("11"))
  expect not ratio("1/3").equals(ratio("333/1000"))
}
