// This tulip comes true with 70,000 parts of water, which lower it by 105 + 49 cents.
fn tulip(water: Water, reference: Reference = 1_200_000) -> Glass {
  Glass { note: :fa, reference, true_after: 8400, water }
}

test "a glass starts sharp, comes true, and then goes flat" {
  expect [0, 68_000, 70_000, 72_000, brim].map(water => tulip(water).slip())
    == [154_000, 5760, 0, -5840, -96_000]
  expect [0, 68_000, 70_000, 72_000, brim].map(water => tulip(water).points())
    == [0, 77, 100, 77, 0]
}

test "a true pour against a flat reference gets full marks, and is just as flat" {
  glass = tulip(70_000, reference: 1_170_000)
  expect glass.points() == 100
  expect glass.drift() == -30 * cent and glass.inherited_drift() == -30 * cent
  expect glass.throb_rate(each(:house, :concert)).abs() < 0.001
}

test "a pour that undoes the drift is still scored against its reference" {
  glass = tulip(68_000, reference: 1_194_240)
  expect glass.drift() == 0 and glass.points() == 77
}

test "half a second late costs between three and five cents" (note: Note, true_after: TrueTime) {
  glass = Glass { note, reference: 0, true_after, water: jug.water_after(true_after + 500) }
  expect -5 * cent < glass.slip() < -3 * cent
}

test "counting out the same time for every glass earns under half marks" (count: TrueTime) {
  water = jug.water_after(count)
  times = List.filled_by(91, i => earliest_true + i * 100)
  total = times.sum(true_after => Glass { note: :fa, reference: 0, true_after, water }.points())
  expect total < 50 * times.size
}
