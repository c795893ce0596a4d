// The set of glasses as it's being tuned. Only this file can change one.
must not panic

import json { Json }
import ./glass { Glass, TrueTime }
import ./jug { Water }
import ./scale { Note, Pitch, Standard, glass_count, tuning_order }

// The first glass is tuned against the maker's glass, which is always true.
pub const makers_pitch = 0

// `open` is the glass under the jug, which hasn't finished its pour.
pub type GlassSet {
  pub readonly standard: Standard,
  pub readonly finished: List<Glass> = [],
  pub readonly open: Glass? = none,
}
  claim @finished.size <= glass_count
  claim every turn in 0..@finished.size {
    @finished[turn].water > 0 and follows_on(@finished, turn, @finished[turn])
  }
  claim if @open is some(glass) {
    @finished.size < glass_count and follows_on(@finished, @finished.size, glass)
  }
  claim every method { undoes_nothing(old self, self) }
  claim every method { @standard == old @standard }

// Finished glasses stay as they are. The one under the jug is never swapped, and loses no water.
spec fn undoes_nothing(before: GlassSet, after: GlassSet) -> Bool {
  count = before.finished.size
  now = if after.finished.size > count { some(after.finished[count]) } else { after.open }
  after.finished.size >= count
    and after.finished[..count] == before.finished
    and (if before.open is some(was) {
      now is some(glass)
        and glass.water >= was.water
        and glass == Glass { ..was, water: glass.water }
    })
}

// A glass has its turn's note, and its reference is the real pitch of the glass before it. However
// bad the pours are, the tuning strays by no more than 250 cents a turn.
spec fn follows_on(finished: [Glass], turn: Int, glass: Glass) -> Bool {
  glass.note == tuning_order[turn]
    and glass.reference == (if turn == 0 { 0 } else { finished[turn - 1].pitch() })
    and (glass.reference + glass.note.interval.step - glass.note.pure_pitch).abs() <= turn * 250_000
}

pub fn GlassSet.new(standard: Standard) -> GlassSet { GlassSet { standard } }

pub fn GlassSet.is_empty(self) -> Bool { @finished.is_empty() and @open is none }

pub fn GlassSet.is_complete(self) -> Bool { @finished.size == glass_count }

// Puts a dry glass under the jug, unless one is there already or the set is complete.
pub fn GlassSet.take_glass(edit self, true_after: TrueTime) {
  claim @finished == old @finished
  claim if old @open is none and @finished.size < 8 {
    @open is some(glass) and glass.water == 0 and glass.true_after == true_after
  } else {
    @open == old @open
  }

  if @open is not none or @is_complete() { return }
  reference = @finished.last()?.pitch() else makers_pitch
  @open = Glass { note: tuning_order[@finished.size], reference, true_after }
}

// Raises the water in the open glass. A lower level is ignored, since water can't be taken out.
pub fn GlassSet.fill_to(edit self, level: Water) {
  claim @finished == old @finished
  claim match old @open {
    some(before) => @open == Glass { ..before, water: max(before.water, level) }
    none => @open is none
  }

  // No pour ever raises a pitch.
  claim if old @open is some(before) and @open is some(after) { after.pitch() <= before.pitch() }

  if edit @open is some(glass) and level > glass.water { glass.water = level }
}

// Ends the open glass's one pour, and nothing changes that glass again. A glass that's still dry
// hasn't had its pour, so it stays open.
pub fn GlassSet.end_pour(edit self) {
  claim if old @open is some(glass) and glass.water > 0 {
    @finished == old @finished + [glass] and @open is none
  } else {
    identical(self, old self)
  }

  glass = @open else return
  if glass.water == 0 { return }
  @finished.push(glass)
  @open = none
}

pub fn GlassSet.score(self) -> Int {
  claim result == @finished.sum(glass => glass.points())

  // No mistake is charged twice: each pour earns what it would have with no drift to inherit.
  claim result == @finished.sum(glass => {
    Glass { ..glass, reference: glass.note.pure_pitch - glass.note.interval.step }.points()
  })

  @finished.sum(glass => glass.points())
}

// The finished glass that plays this note.
pub fn GlassSet.glass_for(self, note: Note) -> Glass? {
  claim if result is some(glass) { glass.note == note and @finished.has(glass) }
  claim if @finished.size == 8 { result is not none }

  @finished.first_where(glass => glass.note == note)
}

// Errors travel: a glass is out by its own slip and all the slips before it.
pub proof fn drift_is_the_sum_of_slips(set: GlassSet, turn: Int) {
  require 0 <= turn < set.finished.size
  claim set.finished[turn].drift() == set.finished[..turn + 1].sum(glass => glass.slip())

  if turn > 0 { drift_is_the_sum_of_slips(set, turn - 1) }
}

// All that's needed to make a glass again.
pub data Pour { true_after: TrueTime, water: Water }
pub Pour is Json

fn pour_of(glass: Glass) -> Pour { Pour { true_after: glass.true_after, water: glass.water } }

// There's one for each glass, including the one under the jug.
pub fn GlassSet.pours(self) -> List<Pour> {
  var pours = @finished.map(pour_of)
  if @open is some(glass) { pours.push(pour_of(glass)) }
  pours
}

// Makes a set by the same steps as a player does. A last glass that has no water is left waiting.
pub fn poured(pours: [Pour], standard: Standard) -> GlassSet {
  spec wet = if pours.last()?.water == 0 { pours.size - 1 } else { pours.size }
  claim result.standard == standard
  claim if pours.size <= 8 and (every turn in 0..wet { pours[turn].water > 0 }) {
    result.open.map(pour_of) == pours.get(wet)
      and result.finished.size == wet
      and (every turn in 0..wet {
        result.finished[turn].water == pours[turn].water
          and result.finished[turn].true_after == pours[turn].true_after
      })
  }

  var set = GlassSet(standard)
  for pour in pours {
    set.take_glass(pour.true_after)
    set.fill_to(pour.water)
    set.end_pour()
  }

  set
}

// A set in perfect tune, to compare with.
pub fn flawless(standard: Standard) -> GlassSet {
  times: List<TrueTime> = [7000, 11_000, 8000, 10_000, 6500, 9000, 11_500, 7500]
  poured(times.map(true_after => Pour { true_after, water: jug.water_after(true_after) }), standard)
}

// Nothing but the pours goes into a set's glasses.
pub proof fn pours_decide_the_glasses(a: GlassSet, b: GlassSet, count: Int) {
  require 0 <= count <= a.finished.size and count <= b.finished.size
  require every turn in 0..count {
    a.finished[turn].true_after == b.finished[turn].true_after
      and a.finished[turn].water == b.finished[turn].water
  }

  claim every turn in 0..count { a.finished[turn] == b.finished[turn] }

  if count > 0 { pours_decide_the_glasses(a, b, count - 1) }
}

// The same pours earn the same points and have the same cents, whatever each set's standard is.
pub proof fn the_standard_changes_no_result(a: GlassSet, b: GlassSet) {
  require a.finished.map(pour_of) == b.finished.map(pour_of)
  claim a.score() == b.score()
  claim every turn in 0..a.finished.size {
    a.finished[turn].points() == b.finished[turn].points()
      and a.finished[turn].slip() == b.finished[turn].slip()
      and a.finished[turn].drift() == b.finished[turn].drift()
  }

  pours_decide_the_glasses(a, b, a.finished.size)
}

// A set's own pours make that set again, except that a glass with water in it is finished.
pub proof fn pouring_again_gives_the_same_glasses(set: GlassSet) {
  spec again = poured(set.pours(), set.standard)
  claim again.pours() == set.pours()
  claim if set.open is some(glass) and glass.water > 0 {
    again.finished == set.finished + [glass] and again.open is none
  } else {
    again == set
  }

  pours_decide_the_glasses(set, again, set.finished.size)
}
