// How pitches and pours are put into words.
import ./glass { Glass }
import ./scale { Pitch, cent }

// A size in cents, cut to tenths, so that a miss is never made to look worse than it was.
fn cents(offset: Pitch) -> Text {
  tenths = offset.abs() * 10 / cent
  "{tenths / 10}.{tenths % 10}"
}

fn is_too_small_to_show(offset: Pitch) -> Bool { offset.abs() < cent / 10 }

pub fn sharp_or_flat(offset: Pitch) -> Text {
  if is_too_small_to_show(offset) { return "dead true" }
  "{cents(offset)} cents {if offset > 0 { "sharp" } else { "flat" }}"
}

pub fn signed(offset: Pitch) -> Text {
  if is_too_small_to_show(offset) { return "0.0" }
  "{if offset > 0 { "+" } else { "−" }}{cents(offset)}"
}

pub table verdict(points: Int) -> Str {
  94..=100 => "It sings!"
  84..=93  => "Sweet."
  60..=83  => "A gentle waver."
  20..=59  => "A little sour."
  else     => "Ouch."
}

pub fn reference_name(reference: Glass?) -> Text { reference?.note.label else "the maker's glass" }

// What the player is told to do, in each way of pouring.
pub data Directions {
  to_start: Text,
  to_end: Text,
  ended: Text,
  to_go_on: Text,
  to_ease: Text,
  after_too_brief: Text,
}

pub const holding = Directions {
  to_start: "Hold to pour",
  to_end: "Let go",
  ended: "let go",
  to_go_on: "Keep holding",
  to_ease: "Slide onto Ease or press E",
  after_too_brief: "Keep the button held down for the whole pour.",
}

pub const tapping = Directions {
  to_start: "Start pouring",
  to_end: "Stop",
  ended: "stopped",
  to_go_on: "Keep pouring",
  to_ease: "Press Ease or E",
  after_too_brief: "Press once to start, and let it run before you stop.",
}

// What became of a pour, and which way to lean next time.
pub fn outcome(glass: Glass, was_left: Bool, words: Directions) -> Text {
  measure = "{glass.note.label} is {sharp_or_flat(glass.slip())}"
  if was_left { return "{measure}: the pour ended when you left the page." }
  if glass.points() >= 94 { return "{measure}." }
  "{measure}: you {words.ended} {if glass.slip() > 0 { "early" } else { "late" }}."
}

pub table rank(score: Int) -> Str {
  740..=800 => "Fit for a concert hall"
  650..=739 => "Fit for a candlelit salon"
  520..=649 => "Fit for a dinner party"
  320..=519 => "Fit for a late-night tavern"
  else      => "Fit for a haunted house"
}

// Names the worst pour, and the glass that ended up furthest out. They're often not the same one.
pub fn story(glasses: [Glass]) -> Text {
  furthest = glasses.max_by(glass => glass.drift().abs()) else return ""
  if is_too_small_to_show(furthest.drift()) { return "It didn't. Every glass is dead true." }

  "{biggest_slip(glasses)} "
    + "{furthest.note.label} ended up furthest from the pure scale, {sharp_or_flat(furthest.drift())}."
}

fn biggest_slip(glasses: [Glass]) -> Text {
  worst = glasses.max_by(glass => glass.slip().abs()) else return ""
  if is_too_small_to_show(worst.slip()) {
    return "No pour slipped by as much as a tenth of a cent."
  }

  heirs = glasses.size - 1 - (glasses.find(worst) else panic("it came from this list"))
  legacy = match heirs {
    0 => "and no glass came after it"
    1 => "which the last glass inherited"
    else => "which the {heirs} glasses after it inherited"
  }

  "The biggest slip was {worst.note.label}, {sharp_or_flat(worst.slip())}, {legacy}."
}
