// How pitches and pours are put into words.
import ./glass { Glass }
import ./scale { Pitch, cent }

// A size in cents, cut to tenths. Rounding up could show a miss that the points don't charge for.
fn cents(offset: Pitch) -> Text {
  tenths = offset.abs() * 10 / cent
  "{tenths / 10}.{tenths % 10}"
}

fn is_too_small_to_show(offset: Pitch) -> Bool { offset.abs() < cent / 10 }

pub fn sharp_or_flat(offset: Pitch) -> Text {
  if is_too_small_to_show(offset) { return "dead true" }
  "{cents(offset)} cents {if offset > 0 { "sharp" } else { "flat" }}"
}

pub table verdict(points: Int) -> Str {
  97..=100 => "It sings!"
  90..=96  => "Sweet."
  75..=89  => "A gentle waver."
  40..=74  => "A little sour."
  else     => "Ouch."
}

pub fn reference_name(reference: Glass?) -> Text { reference?.note.label else "the maker's glass" }

// What became of a pour, and which way to lean next time.
pub fn outcome(glass: Glass) -> Text {
  measure = "{glass.note.label} is {sharp_or_flat(glass.slip())}"
  if glass.points() >= 97 { return "{measure}." }
  "{measure}: you let go {if glass.slip() > 0 { "early" } else { "late" }}."
}

pub table rank(score: Int) -> Str {
  770..=800 => "Fit for a concert hall"
  720..=769 => "Fit for a candlelit salon"
  620..=719 => "Fit for a dinner party"
  400..=619 => "Fit for a late-night tavern"
  else      => "Fit for a haunted house"
}
