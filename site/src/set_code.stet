// A finished set as a short text, to go in a link.
must not panic

import ./glass { Glass, TrueTime }
import ./glass_set { GlassSet, Pour }
import ./jug { Water }
import ./scale { Standard, glass_count }

// A code runs from a to z, or from c at concert pitch, so that a lost end shows. They're letters,
// since a mail or chat program leaves punctuation out of a link.
pub fn write(set: GlassSet) -> Text {
  match set.standard {
    :house => "a{write_pours(set)}z"
    :concert => "c{write_pours(set)}z"
  }
}

// Links that were sent before codes had their letters still open.
pub fn read(code: Str) -> GlassSet? {
  claim if result is some(set) { set.finished.size == 8 }

  if code.strip_prefix("c") is some(rest) {
    return read_pours(try rest.strip_suffix("z"), :concert)
  }

  rest = code.strip_prefix("a") else return read_pours(code, :house)
  read_pours(try rest.strip_suffix("z"), :house)
}

fn write_pours(set: GlassSet) -> Text { set.finished.map(write_pour).join("_") }

fn write_pour(glass: Glass) -> Text {
  claim not result.bytes.has('_') and not result.bytes.has('z')
  claim read_pour(result) == Pour { true_after: glass.true_after, water: glass.water }

  "{glass.true_after}-{glass.water}"
}

// A code holds pours and not pitches, so even one that's made up goes through the game's rules.
fn read_pours(code: Str, standard: Standard) -> GlassSet? {
  spec parts = code.bytes.parts('_')
  claim if result is some(set) {
    set.finished.size == 8 and parts.size == 8 and set.standard == standard
  }

  claim if parts.size == 8
      and (every part in parts { read_pour(part) is some(pour) and pour.water > 0 }) {
    result is some(set)
      and (every turn in 0..8 {
        read_pour(parts[turn])
          == Pour { true_after: set.finished[turn].true_after, water: set.finished[turn].water }
      })
  }

  var pours = List<Pour>()
  for part in code.split('_') { pours.push(try read_pour(part)) }
  prove pours.size == parts.size
    and (every turn in 0..pours.size { read_pour(parts[turn]) == pours[turn] })
  set = glass_set.poured(pours, standard)
  if pours.size != glass_count or not set.is_complete() { return none }
  set
}

fn read_pour(text: [u8]) -> Pour? {
  (time, some(water)) = text.cut('-') else return none
  Pour { true_after: try TrueTime.of(try time.to_int()), water: try Water.of(try water.to_int()) }
}

// A friend who opens a link gets the very glasses that were poured, at the same pitch.
pub proof fn a_link_gives_the_same_set(set: GlassSet) {
  require set.finished.size == 8
  claim read(write(set)) == set

  prove read(write(set)) == read_pours(write_pours(set), set.standard)

  if read_pours(write_pours(set), set.standard) is some(back) {
    glass_set.pours_decide_the_glasses(set, back, 8)
  }
}

// A link that loses its end on the way, wherever it's cut, is never taken for a set.
pub proof fn a_link_that_is_cut_short_is_refused(set: GlassSet, start: Str) {
  require set.finished.size == 8
  require write(set).starts_with(start) and start.size < write(set).size
  claim read(start) is none
}
