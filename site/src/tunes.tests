expect read("1 53--\n8-") == [
  Chord { notes: [:do], beats: 1 },
  Chord { notes: [:sol, :mi], beats: 3 },
  Chord { notes: [:high_do], beats: 2 },
]

test "every tune uses all eight glasses, so no mistake goes unheard" {
  chords = each(Tune.joy, Tune.can_can, Tune.twinkle).chords()
  expect Set.of(chords.flat_map(chord => chord.notes)).size == 8
  expect chords.all(chord => not chord.notes.is_empty())
}

test "every tune is a whole number of bars" {
  expect Tune.all.map(tune => tune.chords().sum(chord => chord.beats) % 8) == [0, 0, 0]
}
