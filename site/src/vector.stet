// A position or a velocity in the plane. Distances are in centimeters, and y points up.
pub data Vector { x: F64 = 0.0, y: F64 = 0.0 }
pub Vector is vector

pub fn vec(x: F64, y: F64) -> Vector { Vector { x, y } }

pub fn Vector.dot(self, other: Vector) -> F64 { @x * other.x + @y * other.y }
pub fn Vector.cross(self, other: Vector) -> F64 { @x * other.y - @y * other.x }
pub fn Vector.length(self) -> F64 { (@x * @x + @y * @y).sqrt() }

// The same vector after a quarter turn counterclockwise.
pub fn Vector.left(self) -> Vector { vec(-@y, @x) }

// A vector of zero has no direction, and stays zero.
pub fn Vector.unit(self) -> Vector {
  length = @length()
  if length == 0.0 { self } else { self / length }
}

pub fn Vector.limited_to(self, most: F64) -> Vector {
  length = @length()
  if length <= most { self } else { self * (most / length) }
}

expect vec(3.0, 4.0).limited_to(10.0) == vec(3.0, 4.0)
expect vec(6.0, 8.0).limited_to(5.0) == vec(3.0, 4.0)
expect vec(1.0, 0.0).cross(vec(1.0, 0.0).left()) == 1.0
expect Vector {}.unit() == Vector {}
