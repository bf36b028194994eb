// Finds where the cloth is about to press on itself, on the bolt or on the stall.
import ./bolt { Pose }
import ./clearance { Segment, Sweep }
import ./motion { Motion }
import ./neighbors
import ./stage { Clearing, Solid, cloth_thickness, point_at }
import ./stock { Length }
import ./vector { Vector }

// The share of an overlap that's pushed out in one step, and the most that this may come to.
const recovery = 0.15
const fastest_recovery = 0.6

// A contact is noticed this far ahead, since other forces may yet push the joint into it.
const margin = 1.5

pub data Contact {
  joint: u32,
  normal: Vector,

  // How fast the joint may still close in.
  room: F64,

  // What the joint presses on: a share of the way along a strip, or a solid, or else the bolt.
  strip: u32? = none,
  share: F64 = 0.0,
  solid: Solid? = none,
  lever: Vector = Vector {},

  // The force across the contact, and the friction along it.
  push: F64 = 0.0,
  rub: F64 = 0.0,
}

// Whether these are one contact, in two steps.
pub fn Contact.is_same_as(self, other: Contact) -> Bool {
  @joint == other.joint and @strip == other.strip and @solid == other.solid
}

// This is the order that `find` works in. It's the same in every step, so `pressing.carry_over` can
// pair off two steps' contacts in one pass.
pub fn Contact.comes_before(self, other: Contact) -> Bool {
  if @later() != other.later() { return @later() < other.later() }
  if @earlier() != other.earlier() { return @earlier() < other.earlier() }
  if @strip is not none { @joint < other.joint } else { @solid_rank() < other.solid_rank() }
}

// Where the joint and the strip are in the chain. With no strip, both are the joint, so those
// contacts come after all that it has with earlier cloth.
fn Contact.later(self) -> u32 { max(@joint, @strip else @joint) }
fn Contact.earlier(self) -> u32 { min(@joint, @strip else @joint) }

// The bolt comes after the solids.
fn Contact.solid_rank(self) -> Int {
  if @solid is some(solid) { Int(solid) } else { Solid.all.size }
}

// The same contact with the same forces, once a length has been taken away, unless it touched that.
// The joints that are left keep their order, and so their contacts do too.
pub fn Contact.without(self, gone: Length) -> Contact? {
  joint = u32(try gone.renumbered(@joint))
  strip = @strip else return Contact { ..self, joint }
  Contact { ..self, joint, strip: u32(try gone.renumbered(strip)) }
}

// The contacts come sorted by `comes_before`.
pub fn find(motion: Motion, pose: Pose) -> List<Contact> {
  var found = List<Contact>()
  for later, near in nearby_strips(motion) {
    for earlier in near {
      if with_strip(motion, earlier, later) is some(contact) { found.push(contact) }
      if with_strip(motion, later, earlier) is some(contact) { found.push(contact) }
    }

    add_solids(edit found, motion, later, pose)
  }

  found
}

fn nearby_strips(motion: Motion) -> List<List<Size>> {
  from = motion.places.map(point_at)
  to = List.filled_by(from.size, at => point_at(motion.places[at] + motion.velocities[at]))
  boxes = List.filled_by(from.size, end => {
    start = if motion.woven[end] { end - 1 } else { end }
    before = Segment { start: from[start], end: from[end] }
    Sweep { before, after: Segment { start: to[start], end: to[end] } }.bounds()
  })

  neighbors.earlier_neighbors(boxes, stage.span_of(cloth_thickness + margin))
}

fn room_for(gap: F64) -> F64 {
  if gap > 0.0 { gap } else { max(gap * recovery, -fastest_recovery) }
}

fn with_strip(motion: Motion, joint: Size, strip: Size) -> Contact? {
  if not motion.woven[strip] or joint + 1 == strip { return none }
  (place, start, end) = (motion.places[joint], motion.places[strip - 1], motion.places[strip])
  level = place.share_along(start, end)
  if is_nearer_another(motion, place, strip, level) { return none }
  share = level.clamp(0.0, 1.0)
  clearing = stage.rounded(place, start.toward(end, share), cloth_thickness)
  closing = (motion.velocities[strip] - motion.velocities[joint]).dot(clearing.normal)
  if clearing.distance > margin + max(closing, 0.0) { return none }
  Contact {
    joint: u32(joint),
    normal: clearing.normal,
    room: room_for(clearing.distance),
    strip: u32(strip),
    share,
  }
}

// A joint that slides along a layer would trip on its corners if it met every strip near it.
fn is_nearer_another(motion: Motion, place: Vector, strip: Size, level: F64) -> Bool {
  if level > 1.0 {
    return strip + 1 < motion.woven.size and motion.woven[strip + 1]
  }

  level < 0.0
    and motion.woven[strip - 1]
    and place.share_along(motion.places[strip - 2], motion.places[strip - 1]) <= 1.0
}

fn add_solids(edit found: List<Contact>, motion: Motion, joint: Size, pose: Pose) {
  place = motion.places[joint]
  reach = cloth_thickness / 2.0 + margin + motion.velocities[joint].length()
  for solid in Solid.all {
    clearing = solid.clearing(place)
    if clearing.distance < reach { found.push(with_solid(joint, clearing, solid: solid)) }
  }

  clearing = pose.clearing(place)
  if clearing.distance < reach and (joint + 1 < motion.places.size or motion.root is none) {
    found.push(with_solid(joint, clearing, lever: pose.surface_lever(place)))
  }
}

fn with_solid(
  joint: Size,
  clearing: Clearing,
  solid: Solid? = none,
  lever: Vector = Vector {},
) -> Contact {
  room = room_for(clearing.distance - cloth_thickness / 2.0)
  Contact { joint: u32(joint), normal: clearing.normal, room, solid, lever }
}
