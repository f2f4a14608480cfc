// A position or a velocity on the wall, in meters, with y pointing up from the floor.
pub data Vector { x: F64 = 0.0, y: F64 = 0.0 }
pub Vector is vector

pub fn Vector.dot(self, other: Vector) -> F64 { @x * other.x + @y * other.y }
pub fn Vector.cross(self, other: Vector) -> F64 { @x * other.y - @y * other.x }
pub fn Vector.length(self) -> F64 { @dot(self).sqrt() }
pub fn Vector.distance_to(self, other: Vector) -> F64 { (other - self).length() }

// The vector turned a quarter turn counterclockwise.
pub fn Vector.left(self) -> Vector { Vector { x: -@y, y: @x } }

// Neither part of a direction is more than 1, but for rounding.
pub spec fn is_heading(vector: Vector) -> Bool {
  vector.x.abs() <= 1.0 + 1e-12 and vector.y.abs() <= 1.0 + 1e-12
}

// A vector of zero has no direction, and is taken to point down, the way that a ball would fall.
pub fn Vector.direction(self) -> Vector {
  claim if @x.abs() <= 1e6 and @y.abs() <= 1e6 { is_heading(result) }

  length = @length()
  if length < 1e-12 { Vector { y: -1.0 } } else { self / length }
}

pub fn Vector.toward(self, other: Vector, fraction: F64) -> Vector {
  self + (other - self) * fraction
}

pub proof fn has_short_parts(vector: Vector) {
  claim if vector.length() <= 1.0 { vector.x.abs() <= 2.0 and vector.y.abs() <= 2.0 }
  claim if vector.length() <= 0.01 { vector.x.abs() <= 0.02 }
}

expect Vector { x: 3.0, y: 4.0 }.direction() == Vector { x: 0.6, y: 0.8 }
expect Vector { x: 1.0, y: 2.0 }.left() == Vector { x: -2.0, y: 1.0 }
