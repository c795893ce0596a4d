import ./glass { TrueTime }
import ./jug { Water }

fn on_bench(set: GlassSet) -> Place { Place { set, was_left: false, is_on_last_screen: false } }

test "a set comes back as it was kept, with any pour ended" (
  pours: List<Pour>,
  true_after: TrueTime,
  water: Water,
  was_left: Bool,
  standard: Standard,
) {
  var set = glass_set.poured(pours, standard)
  set.take_glass(true_after)
  set.fill_to(water)
  kept = Place { set, was_left, is_on_last_screen: set.is_complete() }
  set.end_pour()
  expect read(write(kept)) == Place { ..kept, set }
}

const wet = Pour { true_after: 8400, water: 72_500 }
const dry = Pour { true_after: 9100, water: 0 }

test "a text that's cut short, or has any one character lost or changed, is refused" {
  text = write(on_bench(glass_set.poured([wet, wet, dry], each(:house, :concert))))
  expect read(text)?.set.open?.true_after == 9100
  for at in 0..text.size {
    expect read(text[..at]) is none
    for other in ["", "0", "1", "9", "x"] {
      damaged = "{text[..at]}{other}{text[at + 1..]}"
      expect damaged == text or read(damaged) is none
    }
  }
}

test "a place that no game could reach is refused" {
  cases: List<(List<Pour>, Bool)> = [
    ([], false), ([dry, wet], false), ([dry, dry], false), (List.filled(9, wet), false),
    (List.filled(8, wet) + [dry], false), (List.filled(7, wet), true),
  ]
  for (pours, is_on_last_screen) in cases {
    sum = pours.sum(pour => pour.true_after + pour.water)
    record = Record { pours, sum, was_left: false, is_on_last_screen }
    expect read(json.encode(record)) is none
  }
}

test "a set that was kept before there was a choice of pitch comes back at 384 Hz" {
  text = `{"pours":[{"true_after":8400,"water":72500}],"sum":80900,`
    + `"was_left":false,"is_on_last_screen":false}`
  kept = on_bench(glass_set.poured([wet], :house))
  expect read(text) == kept and write(kept) == text
}
