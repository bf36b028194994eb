// A flat bolt: cloth wound round a board. It can't roll. It rears up on its front edge, tips over
// and slaps down, and its foot skids back so that it stays at the counter's lip.
import math { pi }

import ./clearance { Segment }
import ./core { Core }
import ./stage { Clearing, cloth_thickness, gravity, strip_length }
import ./stock { StripCount, strips_per_bolt }
import ./vector { Vector }

pub const half_board = 36.0
pub const bare_radius = 8.0
const full_radius = 27.0
const board_mass = 18.0

// The counter bears most of the cloth's weight as the bolt tips.
const mass_per_strip = 0.1
const spin_left_after_slap = 0.72
const spin_lost_per_step = 0.002

// The cloth's move was worked out for the bolt as it came down. If the bolt reared further than
// this in the step of its slap, it would rise into that cloth.
const highest_rebound = 0.02

// A bolt that's being set down goes back to the face that it was on, if it has reared less than
// this.
const turning_back_angle = 1.0

// Cloth comes free once its side of the bolt is within this angle of facing up.
const peeling_angle = -0.9
const gathering_angle = -1.2

// How far the outer layer is from the middle of the board.
pub fn radius_with(wound: Int) -> F64 {
  bare_radius + (full_radius - bare_radius) * F64(wound) / F64(strips_per_bolt)
}

pub fn height_in_stack(wound: StripCount) -> F64 { 2.0 * radius_with(wound) + 1.0 }

// Where a joint is wound on: the way that it faces, clockwise from up, and how far along the board.
data Seat { facing: F64, along: F64 }

// The seat of each joint, by the number of strips that are wound on inside it.
const seats = wind_seats()

fn wind_seats() -> List<Seat> {
  var found = List<Seat>(), seat = Seat { facing: 0.0, along: -half_board }, face = 0
  for wound in 0..=strips_per_bolt {
    found.push(seat)

    // The walk takes small paces, since a strip may begin on a face and end round an edge.
    pace = strip_length / 100.0
    for _ in 0..100 {
      way = if face % 2 == 0 { 1.0 } else { -1.0 }
      if seat.along * way < half_board {
        seat.along += pace * way
      } else {
        seat.facing += pace / radius_with(wound)
      }

      if seat.facing >= F64(face + 1) * pi { face += 1 }
    }
  }

  found
}

// The tilt goes from 0, lying flat, to pi, where it has flopped onto its other face.
pub data Bolt { flops: Int, tilt: F64 = 0.0, spin: F64 = 0.0 }

// Lays a bolt down with its free end on top.
pub fn Bolt.new(wound: StripCount) -> Bolt {
  Bolt { flops: ((peeling_angle - seats[wound].facing) / pi).ceil().to_int_clamped() }
}

pub fn Bolt.angle(self) -> F64 { F64(@flops) * pi + @tilt }

pub fn Bolt.is_flat(self) -> Bool { @tilt <= 0.01 }

// A bolt that's running on is flat too, for an instant, each time that it slaps down. One that has
// just been fetched may still have strips to come off its top face.
pub fn Bolt.has_settled(self, wound: StripCount) -> Bool {
  @is_flat() and @spin.abs() < 0.001 and not @frees_a_strip(wound)
}

fn Bolt.facing(self, wound: StripCount) -> F64 { @angle() + seats[wound].facing }

pub fn Bolt.frees_a_strip(self, wound: StripCount) -> Bool {
  wound > 0 and @facing(wound - 1) > peeling_angle
}

pub fn Bolt.gathers_a_strip(self, wound: StripCount) -> Bool { @facing(wound) < gathering_angle }

// The tail slips off a bare board once it has come round to the front.
pub fn Bolt.drops_the_tail(self, wound: StripCount) -> Bool { wound == 0 and @facing(0) > 0.8 }

// Flops count up to zero, where the tail lies on top of the board. Another would tip it off.
pub fn Bolt.is_on_last_face(self) -> Bool { @flops >= 0 }

// If cloth that's lying on the bolt stops strips from coming off or going on, the bolt has to wait.
pub fn Bolt.is_snagged(self, wound: StripCount) -> Bool {
  if @spin > 0.0 { @facing(wound) > 1.7 } else { @facing(wound) < -1.7 }
}

// The pixels a step that the seller pays out when she turns a bolt by hand.
pub const steady_feed = 0.6

// The spin that pays out so many pixels a step. A thinner bolt has to turn faster.
pub fn spin_for(feed: F64, wound: StripCount) -> F64 {
  feed / (radius_with(wound) + 2.0 * half_board / pi)
}

fn mass(wound: StripCount) -> F64 { board_mass + mass_per_strip * F64(wound) }

pub fn inertia(wound: StripCount) -> F64 {
  mass(wound) * (half_board * half_board + radius_with(wound).powi(2))
}

pub fn Bolt.feel_weight(edit self, wound: StripCount) {
  @spin -= mass(wound) * gravity * half_board * @tilt.cos() / inertia(wound)
  @spin *= 1.0 - spin_lost_per_step
}

// Turns the bolt at an even pace until it lies flat, and then keeps it there.
pub fn Bolt.set_down(edit self, wound: StripCount) {
  pace = spin_for(steady_feed, wound)
  @spin = if @tilt < turning_back_angle { -min(pace, @tilt) } else { pace }
}

pub fn Bolt.turn(edit self) {
  @tilt += @spin
  if 0.0 <= @tilt < pi { return }
  @flops += if @tilt < 0.0 { -1 } else { 1 }
  @tilt = if @tilt < 0.0 { @tilt.floor_mod(pi) } else { min(@tilt - pi, highest_rebound) }
  @spin *= spin_left_after_slap
}

// Where a bolt is at one moment. The board runs from its back edge to its front one, and the drift
// is how far its middle goes for each radian that it turns.
pub data Pose { back: Vector, front: Vector, radius: F64, drift: Vector }

pub fn Bolt.pose(self, wound: StripCount) -> Pose {
  radius = radius_with(wound)
  arm = Vector(@tilt.cos(), @tilt.sin()) * half_board
  forward = if arm.x < 0.0 { -arm } else { arm }
  middle = Vector(stage.counter_lip - 4.0 - forward.x, resting_level(radius) - arm.y)
  Pose { back: middle - forward, front: middle + forward, radius, drift: Vector(forward.y, -arm.x) }
}

fn resting_level(radius: F64) -> F64 { stage.counter_top - radius - cloth_thickness / 2.0 }

// Where the unwound cloth joins the bolt.
pub fn Bolt.root(self, wound: StripCount) -> Vector { @pose(wound).middle() + @seat(wound) }

// Every joint that's still wound on, from the board outward.
pub fn Bolt.spiral(self, wound: StripCount) -> List<Vector> {
  middle = @pose(wound).middle()
  List.filled_by(wound + 1, inside => middle + @seat(inside))
}

fn Bolt.seat(self, inside: StripCount) -> Vector {
  along = Vector(@angle().cos(), @angle().sin()) * seats[inside].along
  along + Vector(@facing(inside).sin(), -@facing(inside).cos()) * radius_with(inside)
}

pub fn Pose.middle(self) -> Vector { @back.toward(@front, 0.5) }

pub fn Pose.shifted(self, shift: Vector) -> Pose {
  Pose { ..self, back: @back + shift, front: @front + shift }
}

// Loose cloth may press half its thickness into the outer turn, and no further.
pub fn Pose.core(self) -> Core {
  board = Segment { start: stage.point_at(@back), end: stage.point_at(@front) }
  Core { board, radius: stage.span_of(@radius - cloth_thickness / 2.0) }
}

// Moves a joint that has sunk into the bolt out to where its strips will clear the core.
pub fn Pose.lifted_out(self, place: Vector) -> Vector {
  least = (@radius - cloth_thickness / 2.0).hypot(0.55 * strip_length)
  on_board = @on_board(place)
  away = place - on_board
  if away.dot(away) >= least * least { place } else { on_board + away.unit() * least }
}

pub fn Pose.on_board(self, place: Vector) -> Vector {
  @back.toward(@front, place.share_along(@back, @front).clamp(0.0, 1.0))
}

// How far a point of the bolt goes for each radian that the bolt turns.
pub fn Pose.lever(self, place: Vector) -> Vector { @drift + (place - @middle()).turned() }

// The space under a rearing bolt counts as solid, so that it doesn't come down on its own cloth.
pub fn Pose.nearest_core(self, place: Vector) -> Vector {
  on_board = @on_board(place)
  if place.y <= on_board.y { return on_board }
  raised = if @front.y < @back.y { @front } else { @back }
  edge = if place.x >= @front.x { @front } else if place.x <= @back.x { @back } else { raised }
  Vector(edge.x, min(max(place.y, edge.y), resting_level(@radius)))
}

pub fn Pose.clearing(self, place: Vector) -> Clearing {
  stage.rounded(place, @nearest_core(place), @radius - cloth_thickness / 2.0)
}

// The sides of that space only move sideways, with the edges above them.
pub fn Pose.surface_lever(self, place: Vector) -> Vector {
  edge = if place.x > @middle().x { @front } else { @back }
  if place.y > edge.y and not (@back.x < place.x < @front.x) {
    Vector(@lever(edge).x, 0.0)
  } else {
    @lever(place)
  }
}
