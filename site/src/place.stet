// Where a player has got to, as a text that the tab can keep through a reload.
must not panic

import json { Json }
import ./glass_set { GlassSet, Pour }
import ./scale { Standard, glass_count }

// `was_left` says whether the latest pour was ended by leaving the page.
pub data Place { set: GlassSet, was_left: Bool, is_on_last_screen: Bool }

// It holds pours and not pitches, so even one that's made up goes through the game's rules. The sum
// shows a number that has been damaged into another, or a standard that has been lost. The house
// standard is left out, as it was before there was a choice.
data Record {
  pours: List<Pour>,
  sum: Int,
  was_left: Bool,
  is_on_last_screen: Bool,
  standard: Standard? = none,
}

Record is Json { is_saved = true }

fn sum_of(pours: [Pour], standard: Standard) -> Int {
  require pours.size <= glass_count

  pours.sum(pour => pour.true_after + pour.water) + Int(standard)
}

pub fn write(place: Place) -> Text {
  Place { set, was_left, is_on_last_screen } = place
  pours = set.pours()
  standard = if set.standard == :house { none } else { some(set.standard) }
  sum = sum_of(pours, set.standard)
  json.encode(Record { pours, sum, was_left, is_on_last_screen, standard })
}

pub fn read(text: Str) -> Place? {
  // Whatever the text, the bench has a glass to show, and the last screen has all eight.
  claim if result is some(place) {
    (place.set.open is not none or place.set.finished.size > 0)
      and (place.set.finished.size == 8 or not place.is_on_last_screen)
  }

  Record { pours, sum, was_left, is_on_last_screen, standard } = try json.try_decode<Record>(text)
  set = glass_set.poured(pours, standard else :house)
  if pours.is_empty() or set.pours() != pours or sum_of(pours, set.standard) != sum { return none }
  if is_on_last_screen and not set.is_complete() { return none }
  Place { set, was_left, is_on_last_screen }
}

// Between pours, what comes back is the very set that was kept, with any dry glass that was
// waiting.
pub proof fn a_reload_gives_the_same_set(place: Place) {
  require if place.set.open is some(glass) { glass.water == 0 } else { place.set.finished.size > 0 }
  require place.set.finished.size == 8 or not place.is_on_last_screen
  claim read(write(place)) == place

  glass_set.pouring_again_gives_the_same_glasses(place.set)
}

// A glass that was being poured comes back with all of its water, and gets no second pour.
pub proof fn a_reload_ends_the_pour(place: Place) {
  require place.set.open is some(glass) and glass.water > 0
  require not place.is_on_last_screen
  claim place.set.open is some(glass)
    and read(write(place)) is some(back)
    and back.set.finished == place.set.finished + [glass]
    and back.set.open is none
    and back.set.standard == place.set.standard

  glass_set.pouring_again_gives_the_same_glasses(place.set)
}
