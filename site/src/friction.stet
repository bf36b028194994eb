// Coulomb's law, for one place where two layers touch and for a whole fold that's being tugged.

// Wax leaves new cotton stiff and tacky, and washing takes it out. The bending length is about
// how far the cloth can stick out before it droops, in pixels.
pub table Finish | label: Str      | grip_percent: u8 | bending_length: F64 {
  stiff          | "Stiff and new" | 45               | 33.0
  washed         | "Washed soft"   | 16               | 18.0
}

// The part of a pull that friction cancels, where it can give no more than the limit.
pub fn resisted(pull: F64, limit: F64) -> F64 {
  require limit >= 0.0
  claim if pull.abs() <= limit { result == pull }
  claim if pull > limit { result == limit }
  claim if pull < -limit { result == -limit }

  if pull > limit { limit } else if pull < -limit { -limit } else { pull }
}

pub type Grams = u32

// A hand's pull on a buried fold. The load is all that presses on the fold's two faces.
pub data Tug { joint: Size, pull: Grams, load: Grams, finish: Finish }

pub fn Tug.friction(self) -> Int { Int(@load) * @finish.grip_percent / 100 }

pub fn Tug.beats_friction(self) -> Bool {
  claim result == (@pull * 100 > @load * @finish.grip_percent)

  @pull > @friction()
}

// Piling more on a fold, pulling it less or making it tackier never sets it free.
pub proof fn held_folds_stay_held(held: Tug, other: Tug) {
  require not held.beats_friction()
  require other.pull <= held.pull and other.load >= held.load
  require other.finish == held.finish or other.finish == :stiff
  claim not other.beats_friction()
}
