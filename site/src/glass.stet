// One glass: how water lowers its pitch, and how its pour is scored.
must not panic

import ./jug { Water, brim }
import ./scale { Note, Pitch, Standard, cent }

// Water matters more as it nears the rim, and matters most in a glass that isn't stiff.
pub table Shape | label: Str       | stiffness: Int {
  burgundy      | "burgundy glass" | 110_000
  snifter       | "snifter"        | 125_000
  goblet        | "goblet"         | 120_000
  tulip         | "tulip"          | 100_000
  coupe         | "coupe"          | 85_000
  martini       | "martini glass"  | 80_000
  flute         | "flute"          | 105_000
  thistle       | "thistle"        | 90_000
}

pub table shape_for(note: Note) -> Shape {
  :do      => :burgundy
  :re      => :snifter
  :mi      => :goblet
  :fa      => :tulip
  :sol     => :coupe
  :la      => :martini
  :ti      => :flute
  :high_do => :thistle
}

claim every a: Note {
  every b: Note { a == b or shape_for(a) != shape_for(b) }
}

// How far this much water takes a glass below its dry pitch.
fn Shape.lowering(self, water: Water) -> Pitch { water * 3 / 2 + water * water / @stiffness }

// How long a hold brings a glass true. It's drawn afresh for each glass, so counting doesn't help.
pub const earliest_true = 5500
pub const latest_true = 14_500
pub type TrueTime = Int where earliest_true <= it <= latest_true

// The pitch that the glass before this one really has. It's proved that no set strays this far.
pub type Reference = Pitch where -3600 * cent <= it <= 3600 * cent

pub data Glass { note: Note, reference: Reference, true_after: TrueTime, water: Water = 0 }

pub fn Glass.shape(self) -> Shape { shape_for(@note) }

// The pitch at which the throbbing stops.
pub fn Glass.target(self) -> Pitch { @reference + @note.interval.step }

// Each glass is picked to suit its reference. With a fixed dry pitch, earlier mistakes could put
// the target out of reach, and so be charged again.
fn Glass.dry_pitch(self) -> Pitch { @target() + @shape().lowering(jug.water_after(@true_after)) }

// A glass is sharp of its real reference until it has just the right water, and flat after that.
pub fn Glass.pitch(self) -> Pitch {
  spec true_pitch = @reference + @note.interval.step
  claim (result > true_pitch) == (@water < jug.water_after(@true_after))
  claim (result < true_pitch) == (@water > jug.water_after(@true_after))

  @dry_pitch() - @shape().lowering(@water)
}

// The error of this pour alone. Above zero is sharp, and below it is flat.
pub fn Glass.slip(self) -> Pitch { @pitch() - @target() }

// How far the glass is from the pure scale, with all the errors that it has inherited.
pub fn Glass.drift(self) -> Pitch { @pitch() - @note.pure_pitch }

pub fn Glass.inherited_drift(self) -> Pitch { @target() - @note.pure_pitch }

pub fn Glass.throb_rate(self, standard: Standard) -> F64 {
  @note.interval.throb_rate(@reference, @pitch(), standard)
}

pub const full_marks = 100

// A pour loses a point for each quarter of a cent, so nothing is left at 25 cents.
pub fn Glass.points(self) -> Int {
  spec miss = (@pitch() - @reference - @note.interval.step).abs()
  claim 0 <= result <= 100
  claim if result > 0 {
    (100 - result) * 250 <= miss < (101 - result) * 250
  } else {
    miss >= 25_000
  }

  max(0, full_marks - @slip().abs() * 4 / cent)
}

pub proof fn more_water_lowers_the_pitch(glass: Glass, more: Water) {
  require more > glass.water
  claim Glass { ..glass, water: more }.pitch() < glass.pitch()
}

// The same pour earns the same points, whatever went wrong before it.
pub proof fn mistakes_are_charged_once(glass: Glass, other_reference: Reference) {
  claim Glass { ..glass, reference: other_reference }.points() == glass.points()
}

// Stopping nearer to true never earns less, from either side.
pub proof fn nearer_is_never_worse(glass: Glass, nearer: Water) {
  spec true_water = jug.water_after(glass.true_after)

  require glass.water <= nearer <= true_water or true_water <= nearer <= glass.water

  claim Glass { ..glass, water: nearer }.points() >= glass.points()
}

// No earlier mistake can spoil a glass before it's poured, and neither end is a safe place to stop.
pub proof fn every_glass_can_come_true(glass: Glass) {
  claim Glass { ..glass, water: jug.water_after(glass.true_after) }.points() == 100
  claim Glass { ..glass, water: 0 }.slip() > 100 * cent
  claim Glass { ..glass, water: brim }.slip() < -35 * cent
}
