test "a factor is printed to four decimals, with halves going up" {
  expect "{Factor(4, 3)} {Factor(2, 3)} {Factor(12_345, 1)}" == "1.3333 0.6667 12345.0000"
  expect "{Factor(1, 20_000)} {Factor(1, 20_001)}" == "0.0001 0.0000"
}

test "halves go away from zero" {
  expect [-3, -1, 0, 1, 3].map(units => "{Factor(3, 2).scale(units)}").join(" ") == "-5 -2 0 2 5"
}

test "a product stays exact beyond any fixed size" {
  (up, down) = (Factor(100_000_000_000_000_000, 3), Factor(3, 100_000_000_000_000_000))
  huge = up.times(up).times(up)
  expect "{huge}" == "37{"037".repeat(16)}.0370"
  expect huge.times(down).times(down).times(down).scale(7).to_int() == 7
}
