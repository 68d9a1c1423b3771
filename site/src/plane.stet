// Points and lines on the page, in millimeters. As in SVG, y grows downward.

pub data Point { x: F64, y: F64 }
pub Point is vector

pub fn point(x: F64, y: F64) -> Point { Point { x, y } }

// The unit vector at this angle, which is in radians clockwise from the x axis.
pub fn direction(angle: F64) -> Point { point(angle.cos(), angle.sin()) }

pub fn Point.dot(self, other: Point) -> F64 { @x * other.x + @y * other.y }
pub fn Point.cross(self, other: Point) -> F64 { @x * other.y - @y * other.x }
pub fn Point.squared(self) -> F64 { @dot(self) }
pub fn Point.distance_to(self, other: Point) -> F64 { (other - self).squared().sqrt() }
pub fn Point.angle(self) -> F64 { @y.atan2(@x) }
pub fn Point.toward(self, other: Point, share: F64) -> Point { self + (other - self) * share }

// Turns about the origin, by the angle of the unit vector `turn`.
pub fn Point.turned(self, turn: Point) -> Point {
  point(@x * turn.x - @y * turn.y, @x * turn.y + @y * turn.x)
}

pub spec fn is_within(p: Point, limit: F64) -> Bool { p.x.abs() <= limit and p.y.abs() <= limit }

pub spec fn is_unit(p: Point) -> Bool { is_within(p, 1.001) and (p.squared() - 1.0).abs() <= 1e-14 }

// The same direction, with a length of 1.
pub fn Point.unit(self) -> Point {
  require @x.abs() <= 1e6, @y.abs() <= 1e6
  claim is_unit(result)

  length = @squared().sqrt()
  if length < 1e-6 { panic("a point has no direction") }
  point(@x / length, @y / length)
}

pub fn nearest_whole(length: F64) -> Int {
  require length.abs() <= 1e9
  claim (F64(result) - length).abs() <= 0.501

  length.round().to_int() else panic("a length isn't a number")
}

// A speck of rounding error mustn't cost a whole millimeter.
pub fn round_up(length: F64) -> Int {
  (length - 1e-6).ceil().to_int() else panic("a length isn't a number")
}

pub fn length_of(line: [Point]) -> F64 {
  var length = 0.0
  for i in 1..line.size { length += line[i - 1].distance_to(line[i]) }
  length
}

// The points that cut a line into equally long parts, with both of its ends.
pub fn divide(line: [Point], parts: Size) -> List<Point> {
  require line.size >= 2, parts >= 1
  claim result.size == parts + 1

  step = length_of(line) / F64(parts)
  var points: List<Point> = [line[0]], walked = 0.0
  for i in 1..line.size {
    length = line[i - 1].distance_to(line[i])
    while points.size < parts and F64(points.size) * step < walked + length {
      points.push(line[i - 1].toward(line[i], (F64(points.size) * step - walked) / length))
    }

    walked += length
  }

  while points.size <= parts { points.push(line[line.size - 1]) }
  points
}

// A cubic Bézier curve.
pub fn curve(p: [Point; 4]) -> List<Point> {
  List.filled_by(61, i => {
    t = F64(i) / 60.0
    middle = p[1].toward(p[2], t)
    p[0].toward(p[1], t).toward(middle, t).toward(middle.toward(p[2].toward(p[3], t), t), t)
  })
}

// A smooth line through some points, none of which is the same as the one before it.
pub fn curve_through(points: [Point]) -> List<Point> {
  if points.size < 2 { return copy points }

  // At each point it heads midway between the way in and the way out.
  ways = List.filled_by(points.size - 1, i => (points[i + 1] - points[i]).unit())
  headings =
    List.filled_by(points.size, i => ways[max(i - 1, 0)].toward(ways[min(i, ways.size - 1)], 0.5))

  var line: List<Point> = [points[0]]
  for i in 1..points.size {
    (from, to) = (points[i - 1], points[i])
    third = from.distance_to(to) / 3.0
    line.extend(curve([from, from + headings[i - 1] * third, to - headings[i] * third, to])[1..])
  }

  line
}

// The distance to the nearest place on a line.
pub fn Point.distance_from(self, line: [Point]) -> F64 {
  var nearest = F64.infinity()
  for i in 1..line.size {
    (along, offset) = (line[i] - line[i - 1], self - line[i - 1])
    share = (offset.dot(along) / max(along.squared(), 1e-9)).clamp(0.0, 1.0)
    nearest = min(nearest, (offset - along * share).squared())
  }

  nearest.sqrt()
}

pub fn Point.distance_from_any(self, lines: [List<Point>]) -> F64 {
  lines.map(line => @distance_from(line)).min() else F64.infinity()
}

// An upright rectangle, as a line that ends where it starts.
pub fn rectangle(bottom_left: Point, width: F64, height: F64) -> List<Point> {
  steps = [(0.0, 0.0), (width, 0.0), (width, height), (0.0, height), (0.0, 0.0)]
  steps.map(((right, above)) => bottom_left + point(right, -above))
}

// The top left and bottom right corners of the smallest box round some points.
pub fn bounds(points: [Point]) -> (Point, Point) {
  var low = points[0], high = points[0]
  for p in points {
    low = point(min(low.x, p.x), min(low.y, p.y))
    high = point(max(high.x, p.x), max(high.y, p.y))
  }

  (low, high)
}
