// The seller's three ways of pushing loose cloth about, without pinching it. They only add to its
// speed, and the stall says when each is due.
import ./bolt { Pose }
import ./motion { Motion }
import ./stage { counter_lip, counter_top, gravity, strip_length }
import ./vector { Vector }

// This is up and forward, and far harder than a sweep, since the cloth is wedged.
const flick = Vector(20.0, -10.0) * gravity

// This is up and back, which lifts the bolt's own end out from under the turn that's winding it in.
const shake = Vector(-11.0, -22.0) * gravity

// She brushes loose ends off the counter. Returns false if any are in the next bolt's way.
pub fn clear_counter(edit moving: Motion, pose: Pose, is_sweeping_cut_end: Bool) -> Bool {
  var is_clear = true
  for at, place in moving.places {
    if place.y > counter_top or place.x > counter_lip + 2.0 * strip_length { continue }
    moving.velocities[at].x += 2.0 * gravity
    if pose.back.x < place.x < counter_lip { is_clear = false }

    // What she has cut off may be behind the bolt, and has to be lifted over it.
    if is_sweeping_cut_end and place.x < counter_lip {
      moving.velocities[at].y -= 2.0 * gravity
      is_clear = false
    }
  }

  is_clear
}

// A cut length can be wound in under the attached end, and stop the bolt. So she flicks all the
// cloth that comes before that end's hem.
pub fn free_bolt(edit moving: Motion, hem: Size) {
  for at, place in moving.places[..hem] {
    if is_over_counter(place) { moving.velocities[at] += flick }
  }
}

// The end can be wound in under itself too. She shakes only the part that's close to the bolt,
// since the pull of all the rest would stretch a strip that's wedged.
pub fn shaken(velocity: Vector, place: Vector, pose: Pose) -> Vector {
  is_close = (place - pose.on_board(place)).length() < pose.radius + 4.0 * strip_length
  if is_close and is_over_counter(place) { velocity + shake } else { velocity }
}

fn is_over_counter(place: Vector) -> Bool {
  place.y < counter_top and place.x < counter_lip + 4.0 * strip_length
}
