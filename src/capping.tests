test "a recovery counts only once it brings net paid under the cap" {
  expect capped(Balance { paid: 70_000, recovered: 20_000 }, 50_000) == Balance { paid: 50_000 }
  expect capped(Balance { paid: 70_000, recovered: 30_000 }, 50_000)
    == Balance { paid: 50_000, recovered: 10_000 }
}

test "a reserve counts up to the room that net paid leaves" {
  expect capped(Balance { paid: 20, reserve: 30.01 }, 50) == Balance { paid: 20, reserve: 30 }
  expect capped(Balance { paid: 60, reserve: 5 }, 50) == Balance { paid: 50 }
  expect capped(Balance { recovered: 30, reserve: 90 }, 50)
    == Balance { recovered: 30, reserve: 80 }
}

test "a negative figure is under the cap" {
  own = each(Balance { paid: -70 }, Balance { recovered: 70 })
  expect capped(own, 50) == own
}
