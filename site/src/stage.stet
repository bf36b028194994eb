// The stall's measurements, and the solid things in it. Lengths are in the picture's pixels, at ten
// to the inch. Times are in steps, and masses in strips.
import ./clearance { Point, farthest }
import ./vector { Vector }

pub const width = 1280.0
pub const height = 680.0
pub const ground = 636.0
pub const counter_top = 316.0
pub const counter_lip = 392.0
pub const counter_side = 226.0
pub const slab_thickness = 20.0
pub const mat_end = 1040.0

// From a bolt at the lip to the stack of spare ones.
pub const stack_shift = -262.0

pub const steps_per_second = 480
pub const gravity = 1800.0 / F64(steps_per_second * steps_per_second)

pub const strip_length = 10.0
pub const cloth_thickness = 5.0
pub const grams_per_strip = 4.0

const points_per_pixel = 256.0
pub const points_per_inch = 2560

pub fn place_of(point: Point) -> Vector { Vector(F64(point.x), F64(point.y)) / points_per_pixel }

pub fn point_at(place: Vector) -> Point { Point { x: coordinate(place.x), y: coordinate(place.y) } }

pub fn span_of(pixels: F64) -> u16 { u16(coordinate(pixels)) }

fn coordinate(pixels: F64) -> clearance.Coordinate {
  i32((pixels * points_per_pixel + 0.5).floor().to_int_clamped(-farthest, farthest))
}

pub type Solid = floor | fence | slab | cabinet

// The way out from a surface, and how far out a point already is.
pub data Clearing { normal: Vector, distance: F64 }

pub fn Solid.clearing(self, place: Vector) -> Clearing {
  match self {
    :floor => Clearing { normal: Vector(0.0, -1.0), distance: ground - place.y }
    // The spare bolts are stacked over the cabinet, so its side goes all the way up.
    :cabinet => Clearing { normal: Vector(1.0, 0.0), distance: place.x - counter_side }
    :fence => Clearing { normal: Vector(-1.0, 0.0), distance: mat_end - place.x }
    :slab =>
      rounded(place, Vector(min(place.x, counter_lip - edge_radius), slab_middle), edge_radius)
  }
}

// Moves a joint that a jerk would take into something solid back to its surface.
pub fn lifted_out(place: Vector) -> Vector {
  inside = Vector(place.x.clamp(counter_side, mat_end), min(place.y, ground))
  if inside.y > counter_top + slab_thickness or inside.x > counter_lip { return inside }
  clearing = Solid.slab.clearing(inside)
  inside - clearing.normal * min(clearing.distance, 0.0)
}

// The counter's edge is worn round, so that cloth slides over it.
const edge_radius = slab_thickness / 2.0
const slab_middle = counter_top + edge_radius

pub fn rounded(place: Vector, core: Vector, radius: F64) -> Clearing {
  Clearing { normal: (place - core).unit(), distance: (place - core).length() - radius }
}

// The nearest place that a hand can go on to. Over the counter it goes back no further than the
// lip, or than it already is if it has taken hold behind that.
pub fn within_reach(place: Vector, from: Vector) -> Vector {
  is_over_counter = place.y < counter_top + slab_thickness
  left = if is_over_counter { from.x.clamp(counter_side, counter_lip) } else { counter_side }
  Vector(place.x.clamp(left, mat_end), place.y.clamp(0.0, ground))
}
