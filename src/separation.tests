fn area(easting: Int, northing: Int, radius: Metres) -> Area {
  Area { site: Site { easting, northing }, radius }
}

test "a gap that equals the distance isn't enough, and a metre more is" {
  // The sites are 5,000 m apart, and the areas 2,000 m.
  (a, b) = (area(0, 0, 1_000), area(3_000, -4_000, 2_000))
  expect are_separated(a, b, 1_999)
  expect not are_separated(a, b, 2_000)
}

test "a fraction of a metre counts" {
  expect are_separated(area(0, 0, 0), area(1_000_000, 1, 0), 1_000_000)
  expect not are_separated(area(0, 0, 0), area(1_000_000, 0, 0), 1_000_000)
}

test "an area inside another, or on the same site, is never separated from it" {
  expect not are_separated(area(0, 0, 9_000), area(100, 100, 10), 0)
  expect not are_separated(area(7, 7, 0), area(7, 7, 0), 0)
}

test "it's exact where the squares outgrow 128 bits" {
  (low, high) = (Int.min_value(), Int.max_value())
  expect not are_separated(area(low, 0, high), area(high, 0, high), 1)
  expect are_separated(area(low, 0, high), area(high, 1, high), 1)
  expect are_separated(area(low, 0, high), area(high, 0, high), 0)
  expect not are_separated(area(low, low, high), area(high, high, high), high)
}

test "it doesn't matter which area comes first" (a: Area, b: Area, distance: Metres) {
  expect are_separated(a, b, distance) == are_separated(b, a, distance)
}
