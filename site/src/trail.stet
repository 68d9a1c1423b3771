// Where the pointer went as it drew a line, corners and all, for measuring a rib's ± figure.
import ./plane { Point, nearest_whole, point }

// The pointer is rounded to a millimeter, and a figure is rounded up. With this too, a figure is
// still within 3 mm.
const precision = 1.0

// That's a turn for every 5 mm of the longest line, so only a trembling pointer makes more.
const most_points = 1000

// Undo saves a hundred drawings, so each point is packed into three bytes: 12 bits for x, then y.
pub type Trail = List<u8> where 6 <= it.size <= 3 * most_points and it.size % 3 == 0

// The pointer's moves have to be on the board.
pub fn of(moves: [Point]) -> Trail {
  require moves.size >= 2

  var tolerance = precision, turns = turns_of(moves, precision)
  while turns.size > most_points {
    tolerance += precision
    turns = turns_of(moves, tolerance)
  }

  turns.flat_map(p => {
    (x, y) = (nearest_whole(p.x), nearest_whole(p.y))
    [u8(x / 16), u8(x % 16 * 16 + y / 256), u8(y % 256)]
  })
}

pub fn points(trail: Trail) -> List<Point> {
  List.filled_by(trail.size / 3, i => {
    (high, middle, low) = (Int(trail[3 * i]), Int(trail[3 * i + 1]), Int(trail[3 * i + 2]))
    point(F64(high * 16 + middle / 16), F64(middle % 16 * 256 + low))
  })
}

// Both ends, and each move that a straight line can't pass over without missing one.
fn turns_of(moves: [Point], tolerance: F64) -> List<Point> {
  var turns: List<Point> = [moves[0]], from = 0
  for to in 2..moves.size {
    straight = [moves[from], moves[to]]
    if moves[from + 1..to].any(p => p.distance_from(straight) > tolerance) {
      from = to - 1
      turns.push(moves[from])
    }
  }

  turns + [moves[moves.size - 1]]
}
