// A hand that has pinched the cloth. It pulls like a spring, so the further it goes, the harder.
import ./contacts { Contact }
import ./friction { Finish, Grams, Tug }
import ./motion { Motion }
import ./stage { gravity }
import ./stock { Joint, Length }
import ./vector { Vector }

const pull_per_pixel = 5.0 * gravity
pub const hardest_pull_grams = 2000
const hardest_pull = F64(hardest_pull_grams) / stage.grams_per_strip * gravity
const steadiness = 0.9

// A pointer moves in jumps, so the hand covers this share of the way to it in each step.
const eagerness = 0.12
const top_speed = 3.0

// A hand that's sent no further than this has only touched the cloth, and hasn't pulled it.
const longest_touch = stage.strip_length / 2.0

// A fold is the pinched length of cloth, for this many strips each way. It's buried if a layer lies
// over the pinch, or if other cloth weighs on the middle of it.
const fold_reach = 14
const middle_reach = 7
const burying_weight = 4.0 * gravity

// The forces in a pile flicker from step to step, so the hand goes by their recent average.
const feel = 0.03

pub type Hand {
  pub readonly joint: Size,
  pub readonly pinched_at: Vector,
  pub readonly place: Vector,
  pub target: Vector,
  velocity: Vector = Vector {},
  load: F64,
  cover: F64,
  is_weighed_down: Bool,
  pub readonly is_buried: Bool,
}

pub fn Hand.new(
  joint: Size,
  place: Vector,
  joints: [Joint],
  touching: [Contact],
  is_covered: Bool,
) -> Hand {
  (load, cover) = (load_on(joint, joints, touching), cover_on(joint, joints, touching))
  is_weighed_down = cover > burying_weight
  Hand {
    joint,
    pinched_at: place,
    place,
    target: place,
    load,
    cover,
    is_weighed_down,
    is_buried: is_covered or is_weighed_down,
  }
}

// The same hold on the same cloth, once a length has been taken away, unless it was on that length.
pub fn Hand.without(self, gone: Length) -> Hand? {
  Hand { ..self, joint: try gone.renumbered(@joint) }
}

pub fn Hand.is_touch(self, target: Vector) -> Bool {
  (target - @pinched_at).length() <= longest_touch
}

fn is_in_fold(joint: Size, pinch: Size, joints: [Joint], reach: Int) -> Bool {
  (joint - pinch).abs() <= reach and stock.is_one_length(joints, joint, pinch)
}

// This is 1 if a contact's joint is in the fold, -1 if its strip is, and 0 for neither or both.
fn side_of(contact: Contact, pinch: Size, joints: [Joint], reach: Int) -> F64 {
  has_joint = is_in_fold(contact.joint, pinch, joints, reach)
  has_strip = contact.strip is some(strip) and is_in_fold(strip, pinch, joints, reach)
  if has_joint == has_strip { 0.0 } else if has_joint { 1.0 } else { -1.0 }
}

fn load_on(pinch: Size, joints: [Joint], touching: [Contact]) -> F64 {
  touching.sum(contact => contact.push * side_of(contact, pinch, joints, fold_reach).abs())
}

fn cover_on(pinch: Size, joints: [Joint], touching: [Contact]) -> F64 {
  touching.sum(contact => {
    if contact.strip is none { return 0.0 }
    contact.push * max(contact.normal.y * side_of(contact, pinch, joints, middle_reach), 0.0)
  })
}

pub fn Hand.advance(
  edit self,
  joints: [Joint],
  touching: [Contact],
  motion: Motion,
  is_covered: Bool,
) {
  @velocity = ((@target - @place) * eagerness).limited_to(top_speed)
  @place += @velocity
  @load += (load_on(@joint, joints, touching) - @load) * feel
  @cover += (cover_on(@joint, joints, touching) - @cover) * feel

  // Cloth that slaps against itself in the air isn't weighed down.
  is_still = motion.velocities[@joint].length() < 0.02
  if @cover > burying_weight and is_still { @is_weighed_down = true }
  if @cover < burying_weight / 4.0 { @is_weighed_down = false }
  @is_buried = is_covered or @is_weighed_down
}

fn Hand.pull(self, pinched: Vector) -> Vector {
  ((@place - pinched) * pull_per_pixel).limited_to(hardest_pull)
}

fn grams(force: F64) -> Grams {
  u32((force / gravity * stage.grams_per_strip).round().to_int_clamped(0, u32.max_value()))
}

pub fn Hand.pull_grams(self, pinched: Vector) -> Grams { grams(@pull(pinched).length()) }
pub fn Hand.load_grams(self) -> Grams { grams(@load) }

// This is none unless the hand has hold of a buried fold.
pub fn Hand.tug(self, pinched: Vector, finish: Finish) -> Tug? {
  if not @is_buried { return none }
  Tug { joint: @joint, pull: @pull_grams(pinched), load: @load_grams(), finish }
}

pub fn Hand.act_on(self, edit motion: Motion) {
  steadying = (@velocity - motion.velocities[@joint]) * steadiness
  motion.velocities[@joint] += (@pull(motion.places[@joint]) + steadying).limited_to(hardest_pull)

  // The fingers also carry the joints on either side, or the pull would kink the cloth.
  first = if motion.woven[@joint] { @joint - 1 } else { @joint }
  last = if motion.woven.get(@joint + 1) == true { @joint + 1 } else { @joint }
  var total = Vector {}
  for at in first..=last { total += motion.velocities[at] }
  for at in first..=last { motion.velocities[at] = total / F64(last - first + 1) }
}
