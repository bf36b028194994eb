// Finds where the cloth is about to press on itself, on the bolt or on the stall.
import ./bolt { Pose }
import ./clearance { Segment, Sweep }
import ./motion { Motion }
import ./neighbors
import ./stage { Clearing, Solid, cloth_thickness, point_at }
import ./stock { Length }
import ./vector { Vector }

// The share of an overlap that's pushed out in one step, and the most that this may come to.
const recovery = 0.15
const fastest_recovery = 0.6

// A contact is noticed this far ahead, since other forces may yet push the joint into it.
const margin = 1.5

pub data Contact {
  // This tells a contact from the others, from one step to the next.
  key: (u32, u32),
  joint: u32,
  normal: Vector,

  // How fast the joint may still close in.
  room: F64,

  // What the joint presses on: a share of the way along a strip, or the bolt, or else the stall.
  strip: u32? = none,
  share: F64 = 0.0,
  lever: Vector = Vector {},

  // The force across the contact, and the friction along it.
  push: F64 = 0.0,
  rub: F64 = 0.0,
}

// The same contact with the same forces, once a length has been taken away, unless it touched that.
pub fn Contact.without(self, gone: Length) -> Contact? {
  joint = try gone.renumbered(@joint)
  strip = @strip else {
    rank = @key.1 - 2 * @joint
    return Contact { ..self, key: (u32(joint), u32(2 * joint + rank)), joint: u32(joint) }
  }

  other = try gone.renumbered(strip)
  key = (u32(max(joint, other)), u32(2 * min(joint, other) + @key.1 % 2))
  Contact { ..self, key, joint: u32(joint), strip: u32(other) }
}

// The contacts come in the order of their keys.
pub fn find(motion: Motion, pose: Pose) -> List<Contact> {
  var found = List<Contact>()
  for later, near in nearby_strips(motion) {
    for earlier in near {
      key = u32(2 * earlier)
      if with_strip(motion, earlier, later, (u32(later), key)) is some(contact) {
        found.push(contact)
      }

      if with_strip(motion, later, earlier, (u32(later), key + 1)) is some(contact) {
        found.push(contact)
      }
    }

    add_solids(edit found, motion, later, pose)
  }

  found
}

fn nearby_strips(motion: Motion) -> List<List<Size>> {
  from = motion.places.map(point_at)
  to = List.filled_by(from.size, at => point_at(motion.places[at] + motion.velocities[at]))
  boxes = List.filled_by(from.size, end => {
    start = if motion.woven[end] { end - 1 } else { end }
    before = Segment { start: from[start], end: from[end] }
    Sweep { before, after: Segment { start: to[start], end: to[end] } }.bounds()
  })

  neighbors.earlier_neighbors(boxes, stage.span_of(cloth_thickness + margin))
}

fn room_for(gap: F64) -> F64 {
  if gap > 0.0 { gap } else { max(gap * recovery, -fastest_recovery) }
}

fn with_strip(motion: Motion, joint: Size, strip: Size, key: (u32, u32)) -> Contact? {
  if not motion.woven[strip] or joint + 1 == strip { return none }
  (place, start, end) = (motion.places[joint], motion.places[strip - 1], motion.places[strip])
  level = place.share_along(start, end)
  if is_nearer_another(motion, place, strip, level) { return none }
  share = level.clamp(0.0, 1.0)
  clearing = stage.rounded(place, start.toward(end, share), cloth_thickness)
  closing = (motion.velocities[strip] - motion.velocities[joint]).dot(clearing.normal)
  if clearing.distance > margin + max(closing, 0.0) { return none }
  Contact {
    key,
    joint: u32(joint),
    normal: clearing.normal,
    room: room_for(clearing.distance),
    strip: u32(strip),
    share,
  }
}

// A joint that slides along a layer would trip on its corners if it met every strip near it.
fn is_nearer_another(motion: Motion, place: Vector, strip: Size, level: F64) -> Bool {
  if level > 1.0 {
    return strip + 1 < motion.woven.size and motion.woven[strip + 1]
  }

  level < 0.0
    and motion.woven[strip - 1]
    and place.share_along(motion.places[strip - 2], motion.places[strip - 1]) <= 1.0
}

fn add_solids(edit found: List<Contact>, motion: Motion, joint: Size, pose: Pose) {
  place = motion.places[joint]
  reach = cloth_thickness / 2.0 + margin + motion.velocities[joint].length()
  for rank, solid in Solid.all {
    clearing = solid.clearing(place)
    if clearing.distance < reach { found.push(with_solid(joint, rank, clearing)) }
  }

  clearing = pose.clearing(place)
  if clearing.distance < reach and (joint + 1 < motion.places.size or motion.root is none) {
    found.push(Contact {
      ..with_solid(joint, Solid.all.size, clearing),
      lever: pose.surface_lever(place),
    })
  }
}

fn with_solid(joint: Size, rank: Size, clearing: Clearing) -> Contact {
  room = room_for(clearing.distance - cloth_thickness / 2.0)
  Contact {
    key: (u32(joint), u32(2 * joint + rank)),
    joint: u32(joint),
    normal: clearing.normal,
    room,
  }
}
