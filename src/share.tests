import ./samples { number }

fn total(portions: Str) -> Text {
  "{Share.sum(portions.words().map<Portion>(word => number(word)))}"
}

test "portions add up exactly" {
  expect total("") == "0"
  expect total("1/3 1/3 1/3") == "1"
  expect total("0.333 0.333 0.333") == "999/1000"
  expect total("1/2 3/4") == "1 1/4"
}

test "a sum can outgrow an Int" {
  expect total("1/997 1/991 1/983 1/977 1/971 1/967 1/953")
    == "6084804536842950935/849093466185743091697"
}
