test "a recovery counts only once it brings net paid under the cap" {
  expect capped(Balance { paid: 70_000, recovered: 20_000 }, 50_000) == Balance { paid: 50_000 }
  expect capped(Balance { paid: 70_000, recovered: 30_000 }, 50_000)
    == Balance { paid: 50_000, recovered: 10_000 }
}

test "a reserve counts up to the room that net paid leaves" {
  expect capped(Balance { paid: 20, reserve: 30.01 }, 50) == Balance { paid: 20, reserve: 30 }
  expect capped(Balance { paid: 60, reserve: 5 }, 50) == Balance { paid: 50 }
  expect capped(Balance { recovered: 30, reserve: 90 }, 50)
    == Balance { recovered: 30, reserve: 80 }
}

test "a negative figure is under the cap" {
  own = each(Balance { paid: -70 }, Balance { recovered: 70 })
  expect capped(own, 50) == own
}

test "coverages share each capped figure in proportion to their own" {
  expect shares([Balance { paid: 60 }, Balance { paid: 40 }], 50)
    == [Balance { paid: 30 }, Balance { paid: 20 }]
  expect shares([Balance { paid: 10 }, Balance { reserve: 300 }, Balance { reserve: 100 }], 50)
    == [Balance { paid: 10 }, Balance { reserve: 30 }, Balance { reserve: 10 }]
}

test "a coverage that recovered all that it paid is given no cost" {
  expect shares([Balance { paid: 70 }, Balance { paid: 30, recovered: 30 }], 50)
    == [Balance { paid: 50 }, Balance {}]
  expect shares([Balance { paid: 40 }, Balance { paid: 30, recovered: 30 }], 50)
    == [Balance { paid: 40 }, Balance { paid: 10, recovered: 10 }]
}

test "an amount of the other sign isn't cut" {
  expect cut_to(50, [90, -10, 30]) == [45, -10, 15]
  expect cut_to(-50, [-90, 10, -30]) == [-45, 10, -15]
}

test "no cent is lost, however small or large the amounts" {
  expect cut_to(1, [1, 1, 0, 1]) == [0.34, 0.33, 0, 0.33]
  expect cut_to(0.02, [0.01, 0.01, 0.01]) == [0.01, 0.01, 0]
  expect cut_to(0.01, [500_000_000_000_000, 500_000_000_000_000]) == [0.01, 0]
}
