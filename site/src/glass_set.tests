fn pour_late_by(lateness: Int) -> Pour {
  Pour { true_after: 8400, water: jug.water_after(8400 + lateness) }
}

test "eight true pours make the pure scale" (standard: Standard) {
  set = flawless(standard)
  expect set.is_complete() and set.score() == 800
  for note in Note.all { expect set.glass_for(note)?.pitch() == note.pure_pitch }
}

test "one bad pour is charged once, and every later glass inherits it" {
  // The third glass is the tulip, which 2,000 parts too many leave 5.84 cents flat.
  set = poured([0, 0, 800, 0, 0, 0, 0, 0].map(pour_late_by), :house)
  expect set.finished.map(glass => glass.points()) == [100, 100, 77, 100, 100, 100, 100, 100]
  expect set.finished.map(glass => glass.drift()) == [0, 0] + List.filled(6, -5840)
  expect set.score() == 777
}

test "a finished glass takes no second pour" {
  var set = poured([pour_late_by(-1000)], :house)
  before = copy set
  set.fill_to(jug.brim)
  set.end_pour()
  expect set == before
}

test "a glass can't be skipped, or swapped for another" {
  var set = GlassSet(:house)
  set.take_glass(7000)
  set.end_pour()
  set.take_glass(9000)
  expect set.finished.is_empty() and set.open?.true_after == 7000
}

test "there's no ninth glass" {
  expect poured(List.filled(9, pour_late_by(0)), :house).finished.size == 8
}

test "even the worst sets can be heard" {
  water: Water = each(1, jug.brim)
  true_after: TrueTime = each(5500, 14_500)
  (standard, lowest) = each((Standard.house, 200.0), (Standard.concert, 137.5))
  for glass in poured(List.filled(8, Pour { true_after, water }), standard).finished {
    expect lowest < scale.hertz(glass.pitch(), standard) < 1500.0
    expect glass.points() == 0
  }
}

type Step = take_glass(TrueTime) | fill_to(Water) | end_pour

test "no order of steps takes water out, or changes a finished glass" (steps: List<Step>) {
  var set = GlassSet(:house)
  for step in steps {
    before = copy set
    match step {
      :take_glass(true_after) => set.take_glass(true_after)
      :fill_to(level) => set.fill_to(level)
      :end_pour => set.end_pour()
    }

    expect set.finished[..before.finished.size] == before.finished
    expect all_water(set) >= all_water(before)
  }
}

fn all_water(set: GlassSet) -> Int {
  set.finished.sum(glass => glass.water) + (set.open?.water else 0)
}
