// What becomes of the pointer's moves: they're steadied, and then refused, or else given a root and
// a place among the other strokes.
import ./board_area { keep_on_board }
import ./order
import ./plane { Point }
import ./roots { is_on_a_spot }
import ./stroke { Stroke, Strokes, most_strokes }
import ./trail

// In millimeters.
const shortest = 150.0
const longest = 5000.0
const least_move = 20.0

pub type Refusal = too_short | too_long | too_many

// Strokes are kept in order, as foil joins each to the next. Returns the new one's place.
pub fn add(edit strokes: Strokes, moves: [Point]) -> Int fails Refusal {
  claim if fails { strokes == old strokes } else { strokes.size == old strokes.size + 1 }

  // Drawing a line never costs another, or changes their order.
  claim if succeeds { strokes[..result] + strokes[result + 1..] == old strokes }

  // A new rib's handle isn't left on a spot that others grow from, unless both of its ends are on
  // one.
  claim if succeeds and is_on_a_spot(strokes[result].tip(), old strokes) {
    is_on_a_spot(strokes[result].root(), old strokes)
  }

  // A fan, or a row of parallel ribs, that was in order stays so. Its foil then joins neighbors.
  claim if order.is_fan(strokes) and order.goes_clockwise(old strokes) {
    order.goes_clockwise(strokes)
  }

  claim if order.run_the_same_way(strokes) and order.goes_left_to_right(old strokes) {
    order.goes_left_to_right(strokes)
  }

  if strokes.size == most_strokes { fail Refusal.too_many }
  line = steadied(moves)
  if line.size < 2 or plane.length_of(line) < shortest { fail Refusal.too_short }
  if plane.length_of(line) > longest { fail Refusal.too_long }

  unrooted = Stroke { ..Stroke(line), trail: trail.of(moves.map(keep_on_board)) }
  stroke = roots.rooted(unrooted, strokes)
  place = order.place_for(stroke, strokes)
  strokes = strokes[..place] + [stroke] + strokes[place..]
  place
}

// A pointer trembles, and moves by whole pixels. Steps that small would add length but no shape.
fn steadied(moves: [Point]) -> List<Point> {
  var line = List<Point>()
  for index, p in moves {
    is_an_end = index == 0 or index == moves.size - 1
    if is_an_end or p.distance_to(line[line.size - 1]) >= least_move { line.push(p) }
  }

  line
}
