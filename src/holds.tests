import ./samples { extra, meat_soup_after, step, takes }

test "each problem with a hold is explained" {
  changed = meat_soup_after(it => it.steps[0].also_makes[1].holds = takes("beef:1/3 oil"))
  expect problems(changed).map(it => it.message) == [
    "Some of beef is used twice: the extras of boil hold 1 1/6 of what it takes.",
    "Extra bones holds oil, which step boil doesn't take.",
  ]
}

type Twelfths = Int where 1 <= it <= 12

test "extras can hold twelve twelfths of what's taken, however little that is" (
  parts: [Twelfths],
  taken: Twelfths,
) {
  var boil = step("boil", "beef:{taken}/12")
  for at, part in parts { boil.also_makes.push(extra("e{at}", "beef:{part}/12")) }

  expect problems_in(boil).is_empty() == (parts.sum() <= 12)
  expect leave_something(boil) == (parts.sum() < 12)
}
