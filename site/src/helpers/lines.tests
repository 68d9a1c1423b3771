// Lines to test with, and the ribs that they become.
import ../packing { Suitcase }
import ../plane { Point, point }
import ../rib
import ../sail { Sail }
import ../stroke { Stroke }

// A line's corners, each as (right, above) in millimeters from the mark, as the plan gives places.
pub type Places = List<(Int, Int)>

// This is written out, so that a slip in the program's own constant shows.
pub const mark_on_board = point(1200.0, 1560.0)

pub const cabin_bag = Suitcase { width: 550, depth: 350 }

pub fn from_mark(place: (Int, Int)) -> Point { mark_on_board + point(F64(place.0), -F64(place.1)) }

// A vertical line, from one height above the mark to another.
pub fn upright(right: Int, from: Int, to: Int) -> Places { [(right, from), (right, to)] }

pub fn stroke_through(places: Places) -> Stroke { Stroke(places.map(from_mark)) }

pub fn sail_of(strokes: [Stroke], suitcase: Suitcase = cabin_bag) -> Sail {
  sail.pack(strokes.map(rib.builds_for), suitcase)
}

// Where a steady pointer is seen on its way through some corners, in steps of at most `step`.
pub fn in_steps(corners: [Point], step: F64) -> List<Point> {
  var moves: List<Point> = [corners[0]]
  for i in 1..corners.size {
    leg = corners[i - 1..=i]
    moves.extend(
      plane.divide(leg, (plane.length_of(leg) / step).ceil().to_int_clamped(1, 9999))[1..]
    )
  }

  moves
}

// The furthest that two lines get from each other. It measures from every corner and every half
// millimeter between, so it's right to within 0.25 mm.
pub fn furthest_apart(a: [Point], b: [Point]) -> F64 {
  max(furthest_from(a, b), furthest_from(b, a))
}

fn furthest_from(line: [Point], other: [Point]) -> F64 {
  places = line + plane.divide(line, (plane.length_of(line) * 2.0).to_int_clamped(0, 99_999) + 1)
  places.map(p => p.distance_from(other)).max() else panic("a line has points")
}
