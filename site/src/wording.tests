expect [5760, -5840, 100, 99, -99, 0, -120_000].map(sharp_or_flat) == [
  "5.7 cents sharp", "5.8 cents flat", "0.1 cents sharp", "dead true", "dead true", "dead true",
  "120.0 cents flat",
]

expect [100, 97, 96, 90, 89, 75, 74, 40, 39, 0].map(points => "{verdict(points)}") == [
  "It sings!", "It sings!", "Sweet.", "Sweet.", "A gentle waver.", "A gentle waver.",
  "A little sour.", "A little sour.", "Ouch.", "Ouch.",
]
