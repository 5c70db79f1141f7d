test "the plan is used until there has been a storm" {
  expect forecast(250, [], 100)
    == Supply { storms_left: 2.5, tons_per_storm: 100, storms_averaged: 0 }
}

test "after that, a storm takes the winter's average" {
  expect forecast(250, [20, 80], 100)
    == Supply { storms_left: 5, tons_per_storm: 50, storms_averaged: 2 }
}

test "nearly enough for a storm isn't enough" {
  expect forecast(99.9999, [], 100).storms_left == 0.9
  expect forecast(0, [5], 100).storms_left == 0
}
