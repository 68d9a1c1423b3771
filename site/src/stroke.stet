// A line that someone drew, as it's kept between visits.
import json { Json }
import ./board_area { Dot, nearest_dot }
import ./plane { Point }
import ./trail { Trail }

pub const most_strokes = 9  // A hole's number begins with its rib's, which has to be one digit.

const most_parts = 160
const dot_spacing = 20.0

// A rib is fitted to the dots, which run from its root to its tip. They pass over trembling, and so
// cut corners, which the trail keeps. The trail runs the way that the pointer went. A sketch has
// none, and nor has a line that an earlier version saved.
pub data Stroke { dots: List<Dot>, trail: Trail? = none } where 2 <= dots.size <= most_parts + 1
pub Stroke is Json

pub type Strokes = List<Stroke> where it.size <= most_strokes

pub fn Stroke.new(line: [Point]) -> Stroke {
  require line.size >= 2

  parts = (plane.length_of(line) / dot_spacing).to_int_clamped(1, most_parts)
  Stroke { dots: plane.divide(line, parts).map(nearest_dot) }
}

pub fn Stroke.line(self) -> List<Point> { @dots.map(dot => dot.point()) }

// The line as it was drawn, as nearly as that's known.
pub fn Stroke.as_drawn(self) -> List<Point> { @trail.map(trail.points) else @line() }

pub fn Stroke.root(self) -> Dot { @dots[0] }
pub fn Stroke.tip(self) -> Dot { @dots[@dots.size - 1] }
