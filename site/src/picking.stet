// Works out what's under the pointer.
import ./counter { ShownBolt }
import ./drape { depth }
import ./stall { Stall }
import ./stock { BoltId }
import ./vector { Vector }

pub type Pick = joint(Size) | spare_bolt(BoltId)

// A selvedge is in front of everything, so it wins if the pointer is this close to it.
const selvedge_reach = 8.0

// A press that misses by no more than this still takes hold.
const forgiveness = 36.0

pub fn pick(stall: Stall, pointer: Vector) -> Pick? {
  if nearest_joint(stall, pointer, selvedge_reach) is some(joint) { return :joint(joint) }
  if front_strip(stall, pointer) is some(joint) { return :joint(joint) }
  if counter.shown_bolts(stall).last_where(shown => is_on_bolt(shown, pointer)) is some(shown) {
    if shown.id != stall.chosen { return :spare_bolt(shown.id) }

    // A press on the open bolt takes the cloth that has just left it.
    if stall.is_attached() {
      return :joint(stall.cloth.points.size - 1 - min(stall.attached_strips(), 8))
    }
  }

  :joint(try nearest_joint(stall, pointer, forgiveness))
}

fn nearest_joint(stall: Stall, pointer: Vector, reach: F64) -> Size? {
  var nearest: Size? = none, least = reach
  for joint in 0..stall.cloth.points.size {
    distance = (stall.place(joint) - pointer).length()
    if distance <= least { (nearest, least) = (joint, distance) }
  }

  nearest
}

fn front_strip(stall: Stall, pointer: Vector) -> Size? {
  var front: Size? = none, least = 1.0
  for at, joint in stall.cloth.stock.joints {
    if joint is :hem { continue }
    across = share_across(stall.place(at - 1), stall.place(at), pointer) else continue
    if across <= least { (front, least) = (at, across) }
  }

  front
}

// How far the pointer is from a strip's near selvedge to its far one, if it's on the strip at all.
fn share_across(start: Vector, end: Vector, pointer: Vector) -> F64? {
  area = (end - start).cross(depth)
  if area == 0.0 { return none }
  along = (pointer - start).cross(depth) / area
  across = (end - start).cross(pointer - start) / area
  if 0.0 <= along <= 1.0 and 0.0 <= across <= 1.0 { across } else { none }
}

fn is_on_bolt(shown: ShownBolt, pointer: Vector) -> Bool {
  share_across(shown.back, shown.front, pointer) is not none
    or (shown.spiral.size - 1).any_below(
      at => share_across(shown.spiral[at], shown.spiral[at + 1], pointer) is not none
    )
}
