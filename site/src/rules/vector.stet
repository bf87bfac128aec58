// A point or a direction in the plane. As on a screen, y points down, so angles run clockwise.
pub data Vector { x: F64 = 0.0, y: F64 = 0.0 }
pub Vector is vector

pub fn Vector.at_angle(radians: F64) -> Vector { Vector { x: radians.cos(), y: radians.sin() } }

pub fn Vector.length(self) -> F64 { (@x * @x + @y * @y).sqrt() }
pub fn Vector.angle(self) -> F64 { @y.atan2(@x) }

// This is positive if `other` points clockwise of this direction.
pub fn Vector.cross(self, other: Vector) -> F64 { @x * other.y - @y * other.x }

pub fn Vector.along(self, direction: Vector) -> F64 { @x * direction.x + @y * direction.y }

pub fn Vector.toward(self, other: Vector, share: F64) -> Vector { self + (other - self) * share }
