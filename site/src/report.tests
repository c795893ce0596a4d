import test_tabs { BrowserTab, css, open_tab }
import ./cupboard { Cupboard }
import ./helpers { KnownCupboard, QuietSpeaker, play_through, uneven_pours }
import ./speaker { Speaker }

with test_tabs, Cupboard = KnownCupboard {}, Speaker = QuietSpeaker {}

test "the table charges each slip once, and carries it on as drift" {
  tab = play_through(uneven_pours)
  expect tab.texts(css("tbody tr")) == [
    "Do in unison with the maker's glass −6.9 −6.9 73",
    "High Do an octave above Do 0.0 −6.9 100",
    "Fa a fifth below High Do +5.7 −1.2 77",
    "La a major third above Fa 0.0 −1.2 100",
    "Mi a fourth below La −20.4 −21.6 19",
    "Ti a fifth above Mi 0.0 −21.6 100",
    "Sol a major third below Ti +3.1 −18.5 88",
    "Re a fourth below Sol 0.0 −18.5 100",
  ]
  expect tab.has_text(css(".story"), "Mi, 20.4 cents flat, which the 3 glasses after it inherited")
}

fn chart_values(tab: BrowserTab, part: Str, attribute: Str) -> List<Text> {
  List.filled_by(8, turn => {
    tab.attribute(css(".step:nth-of-type({turn + 1}) {part}"), attribute) else "missing"
  })
}

// The plot runs from 5 cents sharp at y = 40 to 21.698 flat at y = 200.
test "the chart draws each slip from what was inherited to where the glass ended up" {
  tab = play_through(uneven_pours)
  ends: List<Text> = ["111.8", "111.8", "77.3", "77.3", "200", "200", "181.2", "181.2"]
  starts: List<Text> = ["70", "111.8", "111.8", "77.3", "77.3", "200", "200", "181.2"]
  expect tab.attribute(css(".pure"), "y1") == "70"
  expect chart_values(tab, "circle", "cy") == ends and chart_values(tab, ".slip", "y2") == ends
  expect chart_values(tab, ".slip", "y1") == starts
  expect chart_values(tab, ".inherited", "y1") == starts
  expect chart_values(tab, ".inherited", "y2") == starts
  columns: List<Text> = [
    "6.25%", "18.75%", "31.25%", "43.75%", "56.25%", "68.75%", "81.25%", "93.75%",
  ]
  expect chart_values(tab, "circle", "cx") == columns and chart_values(tab, ".name", "x") == columns
  expect tab.texts(css(".step .name")) == ["Do", "High Do", "Fa", "La", "Mi", "Ti", "Sol", "Re"]
  expect tab.texts(css(".step .drift"))
    == ["−6.9", "−6.9", "−1.2", "−1.2", "−21.6", "−21.6", "−18.5", "−18.5"]
}

test "a flawless set has a level chart" {
  tab = play_through(List.filled(8, 0))
  expect chart_values(tab, "circle", "cy") == List.filled(8, "120")
  expect tab.texts(css("h1, .score")) == ["Fit for a concert hall", "800 of 800 points"]
}

// Each of the first four is the quickest or the slowest glass, and La has a single drop.
test "a set with slips of over a semitone is scored, tabled and told like any other" {
  tab = open_tab(
    "/?set=a5500-62750_14500-85250_5500-100000_14500-1_8400-70000_8400-70000_8400-70000_8400-70000z"
  )
  expect tab.texts(css("h1, .score")) == ["Fit for a dinner party", "600 of 800 points"]
  expect tab.texts(css("tbody tr")) == [
    "Do in unison with the maker's glass 0.0 0.0 100",
    "High Do an octave above Do 0.0 0.0 100",
    "Fa a fifth below High Do −116.5 −116.5 0",
    "La a major third above Fa +218.7 +102.2 0",
    "Mi a fourth below La 0.0 +102.2 100",
    "Ti a fifth above Mi 0.0 +102.2 100",
    "Sol a major third below Ti 0.0 +102.2 100",
    "Re a fourth below Sol 0.0 +102.2 100",
  ]
  expect tab.texts(css(".story")) == [
    "The biggest slip was La, 218.7 cents sharp, which the 4 glasses after it inherited. "
      + "Fa ended up furthest from the pure scale, 116.5 cents flat.",
  ]
}
