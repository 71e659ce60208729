import ./helpers { book_of }

// Claims 0, 1 and so on are each estimated at 100 in their first year, and as given in the next.
// Returns the claims that are named, or none if the movement isn't large.
fn named_for(estimates: [Money], threshold: Str, top: Size = 5) -> List<Size>? {
  var rows = List<Text>()
  for number, estimate in estimates {
    rows.push("2021-01-01,{number},glass,open,,,2021-01-01")
    rows.push("2021-12-31,{number},glass,estimate,100")
    rows.push("2022-01-01,{number},glass,estimate,{estimate}")
  }

  rebuilt = book_of(rows.map(row => row[..]), "2022-12-31")
  limit = Threshold.read(threshold) else panic("a test's threshold is valid")
  found = find_large(rebuilt.years[0], rebuilt.as_of, limit, top)
  (try found.first()).named.map(part => part.accident)
}

test "a movement is large from the very cent that reaches the threshold" {
  threshold = each("10%", "20")
  expect named_for([105, 115], threshold) == some([1, 0])
  expect named_for([95, 85], threshold) == some([1, 0])
  expect named_for([105, 114.99], threshold) is none
}

test "a share of a negative cost is a share of its size" {
  limit = Threshold.share(10)
  expect limit.is_reached(each(Money(20), -20), cost_before: -200)
  expect not limit.is_reached(each(Money(19.99), -19.99), cost_before: -200)
}

test "a rise and a fall don't hide each other" {
  expect named_for([150, 100, 50], "10%") == some([0, 2])
}

test "no change is never large" { expect named_for([100], each("0", "0%")) is none }

test "top limits the names, but never hides a large claim" {
  expect named_for([110, 112, 111], "20", top: 2) == some([1, 2])
  expect named_for([120, 101, 130], "20", top: 1) == some([2, 0])
}

test "a threshold is a percentage or an amount" {
  expect Threshold.read("2.5%") == some(:share(2.5))
  expect Threshold.read(each("", "%", "-1", "-1%", "ten")) is none
}
