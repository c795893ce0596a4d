// A finished set as a short text, to go in a link.
import ./glass { TrueTime }
import ./glass_set { GlassSet, Pour }
import ./jug { Water }
import ./scale { glass_count }

pub fn write(set: GlassSet) -> Text {
  set.finished.map(glass => "{glass.true_after}-{glass.water}").join("_")
}

// A code holds pours and not pitches, so even one that's made up goes through the game's rules.
pub fn read(code: Str) -> GlassSet? {
  claim if result is some(set) { set.finished.size == 8 }

  var pours = List<Pour>()
  for part in code.split('_') { pours.push(try read_pour(part)) }
  set = glass_set.poured(pours)
  if pours.size != glass_count or not set.is_complete() { return none }
  set
}

fn read_pour(text: Str) -> Pour? {
  (time, some(water)) = text.cut('-') else return none
  Pour { true_after: try TrueTime.of(try time.to_int()), water: try Water.of(try water.to_int()) }
}
