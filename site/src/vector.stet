// A place or a velocity in the side view, with y pointing down.
pub data Vector { x: F64 = 0.0, y: F64 = 0.0 }
pub Vector is vector

pub fn Vector.new(x: F64, y: F64) -> Vector { Vector { x, y } }

pub fn Vector.dot(self, other: Vector) -> F64 { @x * other.x + @y * other.y }
pub fn Vector.cross(self, other: Vector) -> F64 { @x * other.y - @y * other.x }
pub fn Vector.length(self) -> F64 { @dot(self).sqrt() }

// A quarter turn clockwise, as it looks on the screen.
pub fn Vector.turned(self) -> Vector { Vector(-@y, @x) }

// A vector of zero has no direction, and stays zero.
pub fn Vector.unit(self) -> Vector {
  length = @length()
  if length == 0.0 { self } else { self * (1.0 / length) }
}

pub fn Vector.limited_to(self, length: F64) -> Vector {
  if @dot(self) <= length * length { self } else { @unit() * length }
}

pub fn Vector.toward(self, other: Vector, share: F64) -> Vector { self + (other - self) * share }

// How far along a line this point is: 0 when it's level with the start, and 1 with the end.
pub fn Vector.share_along(self, start: Vector, end: Vector) -> F64 {
  line = end - start
  if line.dot(line) == 0.0 { 0.0 } else { (self - start).dot(line) / line.dot(line) }
}
