// The eight notes, the order in which they're tuned, and the pure intervals that link them.
import json { Json }

// A pitch is counted in thousandths of a cent above the maker's glass, and a hundred cents make a
// semitone. Whole numbers let errors add up exactly.
pub type Pitch = Int

pub const cent = 1000
const octave = 1200 * cent

// What the maker's glass sings at. Either way, every note of the pure scale is a whole number of
// hertz, and at concert pitch La is 440.
pub table Standard | makers_hertz: F64 {
  house            | 384.0
  concert          | 264.0
}

pub Standard is Json

// When an interval is true, one harmonic of the new glass meets one of its reference. The
// throbbing is those two, slightly apart.
pub table Interval | label: Str            | step: Pitch | own_harmonic: Int | reference_harmonic: Int {
  unison           | "in unison with"      | 0           | 1                 | 1
  octave_up        | "an octave above"     | 1_200_000   | 1                 | 2
  fifth_up         | "a fifth above"       | 701_955     | 2                 | 3
  fifth_down       | "a fifth below"       | -701_955    | 3                 | 2
  fourth_down      | "a fourth below"      | -498_045    | 4                 | 3
  third_up         | "a major third above" | 386_314     | 4                 | 5
  third_down       | "a major third below" | -386_314    | 5                 | 4
}

// A major scale in just intonation, from its lowest note. The interval leads to each note from the
// one that's tuned before it.
pub table Note | label: Str | pure_pitch: Pitch | interval: Interval {
  do           | "Do"       | 0                 | :unison
  re           | "Re"       | 203_910           | :fourth_down
  mi           | "Mi"       | 386_314           | :fourth_down
  fa           | "Fa"       | 498_045           | :fifth_down
  sol          | "Sol"      | 701_955           | :third_down
  la           | "La"       | 884_359           | :third_up
  ti           | "Ti"       | 1_088_269         | :fifth_up
  high_do      | "High Do"  | 1_200_000         | :octave_up
}

// Neighbors in a scale are too close to throb clearly, so the tuning leaps about it.
pub const tuning_order: List<Note> = [:do, :high_do, :fa, :la, :mi, :ti, :sol, :re]
pub const glass_count = 8

// Every note is tuned once, and eight true intervals arrive at the pure scale.
claim tuning_order.size == glass_count
claim every note: Note { tuning_order.count(other => other == note) == 1 }
claim tuning_order[0].pure_pitch == tuning_order[0].interval.step

claim every turn in 1..glass_count {
  tuning_order[turn].pure_pitch
    == tuning_order[turn - 1].pure_pitch + tuning_order[turn].interval.step
}

pub fn hertz(pitch: Pitch, standard: Standard) -> F64 {
  standard.makers_hertz * (F64(pitch) / F64(octave)).exp2()
}

// How many times a second two glasses throb. It's above zero while the new one is sharp.
pub fn Interval.throb_rate(self, reference: Pitch, pitch: Pitch, standard: Standard) -> F64 {
  hertz(pitch, standard) * F64(@own_harmonic)
    - hertz(reference, standard) * F64(@reference_harmonic)
}
