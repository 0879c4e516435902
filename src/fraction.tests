fn reprinted(text: Str) -> Text? { "{try Fraction.read(text)}" }

test "numbers are read as cooks write them" {
  expect reprinted("2") == "2" and reprinted("6/3") == "2" and reprinted("2.0") == "2"
  expect reprinted("0.25") == "1/4" and reprinted("2/8") == "1/4" and reprinted("0.05") == "1/20"
  expect reprinted("1 1/2") == "1 1/2" and reprinted("3/2") == "1 1/2"
}

test "zero, signs and broken numbers are refused" {
  text =
    each("", "0", "0/2", "1/0", "1 1/0", "-1", "+1", "1/-2", "1.", ".5", "1 2", "1/2/3", "half")
  expect Fraction.read(text) is none
}

test "a number that's too large or too fine is refused, and not rounded" {
  text = each("1000000000001", "0.3333333333333", "0.{"0".repeat(30)}1", "9223372036854775807 1/2")
  expect Fraction.read(text) is none
}

test "no text makes the reader panic" (text: Text) { _ = Fraction.read(text) }

test "what's printed reads back" (top: Term, bottom: Term) {
  fraction = Fraction.reduced(top, bottom) else panic("both fit")
  expect Fraction.read("{fraction}") == fraction
}

type AmountTerm = Int where 1 <= it <= 1_000_000_000
type PotTerm = Int where 1 <= it <= 1000

test "an amount is unchanged by a trip to any pot and back" (
  top: AmountTerm,
  bottom: AmountTerm,
  pots: PotTerm,
  per: PotTerm,
) {
  amount = Fraction.reduced(top, bottom) else panic("both fit")
  pot = Fraction.reduced(pots, per) else panic("both fit")
  expect for_single_pot(for_pot(amount, pot), pot) == amount
}

test "a double pot's amount is halved" {
  (three, double) = (Fraction { top: 3, bottom: 1 }, Fraction { top: 2, bottom: 1 })
  expect for_single_pot(three, double) == Fraction { top: 3, bottom: 2 }
  expect for_single_pot(Fraction { top: 1, bottom: 1_000_000_000 }, double) is none
}
