fn plain_time_of(switches: [Int], length: Int) -> Int {
  var pace = Pace()
  for time in switches { pace.switch(time) }
  pace.plain_time(length)
}

test "eased time counts at a fifth, in the gush as in the trickle" {
  expect plain_time_of([7400], 12_400) == 8400
  expect plain_time_of([2000, 7000], 13_400) == 9400
}

test "the jug tips in its usual time, and an eased pour has no time limit" {
  expect [300, 400, 404, 405, 100_399, 100_400].map(length => plain_time_of([200], length))
    == [300, 400, 400, 401, 20_399, 20_400]
  expect plain_time_of([100, 300], 8400) == 8400
}

// Each of the three eased stretches is worth four fifths of a millisecond.
test "the total is rounded down, and its parts aren't" {
  expect plain_time_of([1000, 1004, 2000, 2004, 3000, 3004], 4000) == 3990
}

test "a switch that's stamped out of order counts from the one before it" {
  expect plain_time_of([1000, 2000, 1990], 3000) == 1400
}

type Gap = Int where 0 <= it <= 300

test "a pour is worth what its milliseconds add up to, one by one" (gaps: List<Gap>, last: Gap) {
  var switches = List<Int>(), now = 0, fifths = 0
  for i, gap in gaps + [last] {
    if i > 0 { switches.push(now) }
    for _ in 0..gap {
      fifths += if switches.size % 2 == 1 and now >= 400 { 1 } else { 5 }
      now += 1
    }
  }

  expect plain_time_of(switches, now) == fifths / 5
}
