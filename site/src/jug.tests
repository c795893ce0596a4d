test "the gush fills over half the glass, and then the trickle is steady" {
  expect [0, 400, 4400, 5400, 6400, 20_400, 99_000].map(water_after)
    == [0, 0, 60_000, 62_500, 65_000, brim, brim]
}

test "there's a stream just while the water is rising" (plain_time: u16) {
  is_rising = water_after(plain_time) > 0 and water_after(plain_time) < brim
  expect (flow_after(plain_time) > 0.0) == is_rising
  expect flow_after(plain_time) <= 1.0
}
