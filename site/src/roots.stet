// Which end of a new line is its rib's root.
import ./board_area { Dot, mark }
import ./plane { Point }
import ./stroke { Stroke }

// A line that ends this near a rib's root grows from the same spot.
pub const spot_radius = 50

// Turns a line round if it was drawn from its tip. Only the dots need turning, since the trail is
// just something to measure distances to, and has no root or tip.
pub fn rooted(new: Stroke, others: [Stroke]) -> Stroke {
  (start, end) = (new.root(), new.tip())
  is_backward = if is_on_a_spot(start, others) != is_on_a_spot(end, others) {
    is_on_a_spot(end, others)
  } else {
    heads_for_the_mark(start.point(), end.point())
  }

  Stroke { ..new, dots: if is_backward { new.dots.reversed() } else { new.dots } }
}

// A line that only passes the mark by is taken to run the way that it was drawn.
fn heads_for_the_mark(start: Point, end: Point) -> Bool {
  start.distance_to(mark) - end.distance_to(mark) > start.distance_to(end) / 4.0
}

pub fn is_on_a_spot(end: Dot, strokes: [Stroke]) -> Bool {
  strokes.any(other => end.squared_distance_to(other.root()) <= spot_radius * spot_radius)
}
