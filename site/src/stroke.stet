// A line that someone drew, as it's kept between visits.
import json { Json }
import ./order
import ./plane { Point, point }
import ./trail { Trail }

// The drawing board, in millimeters of the finished model.
pub const board_width = 2400
pub const board_height = 1600

pub const most_strokes = 9  // A hole's number begins with its rib's, which has to be one digit.
pub const shortest = 150.0
pub const longest = 5000.0

const most_parts = 160
const dot_spacing = 20.0

// A line that ends this near a rib's root grows from the same spot.
pub const spot_radius = 50

// The suitcase stands here, and the ribs grow away from it.
pub const hub = point(1200.0, 1560.0)

pub data Dot { x: Int, y: Int } where 0 <= x <= board_width and 0 <= y <= board_height
pub Dot is Json

// A rib is fitted to the dots, which run from its root to its tip. They pass over trembling, and so
// cut corners. A sketch has no trail, and nor has a line that an earlier version saved.
pub data Stroke { dots: List<Dot>, trail: Trail? = none } where 2 <= dots.size <= most_parts + 1
pub Stroke is Json

pub type Strokes = List<Stroke> where it.size <= most_strokes

pub type Refusal = too_short | too_long | too_many

pub fn Stroke.new(drawn: [Point]) -> Stroke {
  require drawn.size >= 2

  parts = (plane.length_of(drawn) / dot_spacing).to_int_clamped(1, most_parts)
  Stroke { dots: plane.divide(drawn, parts).map(nearest_dot) }
}

pub fn Stroke.line(self) -> List<Point> { @dots.map(dot => dot.point()) }

// The line as it was drawn, as nearly as that's known.
pub fn Stroke.as_drawn(self) -> List<Point> { @trail.map(trail.points) else @line() }

pub fn Stroke.root(self) -> Dot { @dots[0] }
pub fn Stroke.tip(self) -> Dot { @dots[@dots.size - 1] }

pub fn Dot.point(self) -> Point { point(F64(@x), F64(@y)) }

pub fn Dot.squared_distance_to(self, other: Dot) -> Int {
  (@x - other.x) * (@x - other.x) + (@y - other.y) * (@y - other.y)
}

pub fn keep_on_board(p: Point) -> Point { nearest_dot(p).point() }

fn nearest_dot(p: Point) -> Dot {
  Dot {
    x: p.x.round().to_int_clamped(0, board_width),
    y: p.y.round().to_int_clamped(0, board_height),
  }
}

// Strokes are kept in order, as foil joins each to the next. Returns the new one's place.
pub fn add(edit strokes: Strokes, drawn: [Point]) -> Int fails Refusal {
  claim if fails { strokes == old strokes } else { strokes.size == old strokes.size + 1 }

  // Drawing a line never costs another, or changes their order.
  claim if succeeds { strokes[..result] + strokes[result + 1..] == old strokes }

  // A new rib's handle isn't left on a spot that others grow from, unless both of its ends are on
  // one.
  claim if succeeds and is_on_a_spot(strokes[result].tip(), old strokes) {
    is_on_a_spot(strokes[result].root(), old strokes)
  }

  // A fan, or a row of parallel ribs, that was in order stays so. Its foil then joins neighbors.
  claim if order.is_fan(strokes) and order.goes_clockwise(old strokes) {
    order.goes_clockwise(strokes)
  }

  claim if order.run_the_same_way(strokes) and order.goes_left_to_right(old strokes) {
    order.goes_left_to_right(strokes)
  }

  if strokes.size == most_strokes { fail Refusal.too_many }
  line = steadied(drawn)
  if line.size < 2 or plane.length_of(line) < shortest { fail Refusal.too_short }
  if plane.length_of(line) > longest { fail Refusal.too_long }

  stroke = rooted(Stroke { ..Stroke(line), trail: trail.of(drawn.map(keep_on_board)) }, strokes)
  place = order.place_for(stroke, strokes)
  strokes = strokes[..place] + [stroke] + strokes[place..]
  place
}

// Turns a line round if it was drawn from its tip.
fn rooted(drawn: Stroke, others: [Stroke]) -> Stroke {
  (start, end) = (drawn.root(), drawn.tip())
  is_backward = if is_on_a_spot(start, others) != is_on_a_spot(end, others) {
    is_on_a_spot(end, others)
  } else {
    heads_for_the_hub(start.point(), end.point())
  }

  Stroke { ..drawn, dots: if is_backward { drawn.dots.reversed() } else { drawn.dots } }
}

// A line that only passes the hub by is taken to run the way that it was drawn.
fn heads_for_the_hub(start: Point, end: Point) -> Bool {
  start.distance_to(hub) - end.distance_to(hub) > start.distance_to(end) / 4.0
}

fn is_on_a_spot(end: Dot, strokes: [Stroke]) -> Bool {
  strokes.any(other => end.squared_distance_to(other.root()) <= spot_radius * spot_radius)
}

// A pointer trembles, and moves by whole pixels. Steps that small would add length but no shape.
fn steadied(drawn: [Point]) -> List<Point> {
  var line = List<Point>()
  for index, p in drawn {
    is_an_end = index == 0 or index == drawn.size - 1
    if is_an_end or p.distance_to(line[line.size - 1]) >= dot_spacing { line.push(p) }
  }

  line
}
