import ./glass_set { Pour }
import ./jug { Water }

expect [5760, -5840, 100, 99, -99, 0, -120_000].map(sharp_or_flat) == [
  "5.7 cents sharp", "5.8 cents flat", "0.1 cents sharp", "dead true", "dead true", "dead true",
  "120.0 cents flat",
]

expect [100, 94, 93, 84, 83, 60, 59, 20, 19, 0].map(points => "{verdict(points)}") == [
  "It sings!", "It sings!", "Sweet.", "Sweet.", "A gentle waver.", "A gentle waver.",
  "A little sour.", "A little sour.", "Ouch.", "Ouch.",
]

expect [5760, -5840, -99].map(signed) == ["+5.7", "−5.8", "0.0"]

fn story_of(waters: [Water]) -> Text {
  story(glass_set.poured(waters.map(water => Pour { true_after: 8400, water }), :house).finished)
}

test "the story tells the worst pour from the glass that's furthest out" {
  expect story_of([72_500, 70_000, 72_000])
    == "The biggest slip was Do, 6.9 cents flat, which the 2 glasses after it inherited. "
      + "Fa ended up furthest from the pure scale, 12.8 cents flat."
}

test "the story has words for a late slip, and for none" {
  expect story_of([70_000, 70_000, 68_000]).contains("5.7 cents sharp, and no glass came after it.")
  expect story_of([72_500, 70_000]).contains("which the last glass inherited.")
  expect story_of([70_000, 70_000]) == "It didn't. Every glass is dead true."
}

// About 35 parts of water make a tenth of a cent, so these fall on both sides of that.
type NearlyTrue = Int where 69_955 <= it <= 70_045

test "the story names a slip or a drift just when the table shows one" (waters: [NearlyTrue; 8]) {
  glasses = glass_set.poured(waters.map(water => Pour { true_after: 8400, water }), :house).finished
  shows_slip = glasses.any(glass => signed(glass.slip()) != "0.0")
  shows_drift = glasses.any(glass => signed(glass.drift()) != "0.0")
  told = story(glasses)
  expect told.contains("dead true") == not shows_drift
  expect told.contains("ended up furthest") == shows_drift
  expect told.contains("The biggest slip") == (shows_drift and shows_slip)
  expect told.contains("No pour slipped") == (shows_drift and not shows_slip)
}

test "each rank runs up to the next" {
  for lowest in [320, 520, 650, 740] { expect rank(lowest - 1) != rank(lowest) }
  for (lowest, highest) in [(0, 319), (320, 519), (520, 649), (650, 739), (740, 800)] {
    expect rank(lowest) == rank(highest)
  }
}
