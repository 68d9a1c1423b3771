// Points and lines on the page, in millimeters. As in SVG, y grows downward.

pub data Point { x: F64, y: F64 }
pub Point is vector

pub fn point(x: F64, y: F64) -> Point { Point { x, y } }

// The unit vector at this angle, which is in radians clockwise from the x axis.
pub fn direction(angle: F64) -> Point { point(angle.cos(), angle.sin()) }

pub fn Point.dot(self, other: Point) -> F64 { @x * other.x + @y * other.y }
pub fn Point.cross(self, other: Point) -> F64 { @x * other.y - @y * other.x }
pub fn Point.squared(self) -> F64 { @dot(self) }
pub fn Point.distance_to(self, other: Point) -> F64 { (other - self).squared().sqrt() }
pub fn Point.angle(self) -> F64 { @y.atan2(@x) }
pub fn Point.toward(self, other: Point, share: F64) -> Point { self + (other - self) * share }

pub spec fn is_within(p: Point, limit: F64) -> Bool { p.x.abs() <= limit and p.y.abs() <= limit }

// The same direction, with a length of 1.
pub fn Point.unit(self) -> Point {
  require @x.abs() <= 1e6, @y.abs() <= 1e6
  claim is_within(result, 1.001) and (result.squared() - 1.0).abs() <= 1e-14

  length = @squared().sqrt()
  if length < 1e-6 { panic("a point has no direction") }
  point(@x / length, @y / length)
}
