test "glasses come true at many different times, early and late" {
  with Cupboard = RandomCupboard {} {
    times = List.filled_by(200, _ => Cupboard.pick())
    expect Set.of(times).size > 150
    expect times.any(time => time < 6500) and times.any(time => time > 13_500)
  }
}
