// When things last happened, from which every animation is worked out. The rules never wait for
// an animation, so someone who types fast loses nothing.
import ../rules/glass { Glass }
import ../rules/plumbing { Letter }
import ../rules/word_list { longest }
import ./keyboard { Key }

const long_ago = -1000.0

pub data Spoonful { letter: Letter, taken_at: F64 }

// Times are in seconds. With `is_still`, everything is drawn where it will end up.
pub data Motion {
  now: F64 = 0.0,
  is_still: Bool = false,
  poured_at: [F64; longest] = [long_ago; longest],
  struck: Key? = none,
  struck_at: F64 = long_ago,
  // There's one for each measure of the glass, so that each of a quick run of presses is seen.
  spoonfuls: [Spoonful?; longest] = [none; longest],
  dumped: Glass = Glass(),
  dumped_at: F64 = long_ago,
  seated_at: F64 = long_ago,
  served_at: F64 = long_ago,
}

// This and the methods below run from 0 to 1.
fn Motion.progress(self, start: F64, length: F64) -> F64 {
  if @is_still { return 1.0 }
  part = ((@now - start) / length).clamp(0.0, 1.0)
  part * part * (3.0 - 2.0 * part)
}

// A measure runs down its tube, lands in the glass, and may then set off a shake.
pub fn Motion.piping(self, measure: Size) -> F64 { @progress(@poured_at[measure], 0.25) }
pub fn Motion.landing(self, measure: Size) -> F64 { @progress(@poured_at[measure] + 0.12, 0.35) }
pub fn Motion.shaking(self, measure: Size) -> F64 { @progress(@poured_at[measure] + 0.45, 0.75) }
pub fn Motion.bubbling(self, measure: Size) -> F64 { @progress(@poured_at[measure], 0.9) }

// The spoon lifts a measure over the rim, and then flings it away.
pub fn Motion.lifting(self, spoonful: Spoonful) -> F64 { @progress(spoonful.taken_at, 0.45) }
pub fn Motion.flinging(self, spoonful: Spoonful) -> F64 { @progress(spoonful.taken_at + 0.4, 0.6) }

pub fn Motion.key_rising(self) -> F64 { @progress(@struck_at, 0.2) }
pub fn Motion.dumping(self) -> F64 { @progress(@dumped_at, 0.5) }
pub fn Motion.arriving(self) -> F64 { @progress(@seated_at, 0.6) }
pub fn Motion.serving(self) -> F64 { @progress(@served_at + 0.2, 0.6) }
pub fn Motion.cheering(self) -> F64 { @progress(@served_at, 1.8) }

// In the ending, the landlady holds up the keys for a moment before she hands them over.
pub fn Motion.handing_over(self) -> F64 { @progress(@seated_at + 1.5, 1.5) }

// Swings between -1 and 1, for things that move all the time.
pub fn Motion.sway(self, speed: F64) -> F64 {
  if @is_still { 0.0 } else { (@now * speed).sin() }
}

pub fn is_under_way(progress: F64) -> Bool { 0.0 < progress < 1.0 }

// How many measures have landed in the glass so far.
pub fn Motion.level(self, glass: Glass) -> F64 {
  var level = 0.0
  for measure in 0..glass.size() { level += @landing(measure) }
  level
}

// How far the latest shake has got.
pub fn Motion.blending(self, glass: Glass) -> F64 {
  if glass.shaken == 0 { 1.0 } else { @shaking(glass.shaken - 1) }
}
