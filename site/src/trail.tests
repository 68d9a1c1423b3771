import ./board_area { Dot, keep_on_board }
import ./helpers/lines { furthest_apart, in_steps }

test "a trail stays within a millimeter of the pointer, anywhere on the board" (
  corners: [Dot; 5],
  pace: u8,
) {
  moves = in_steps(corners.map(dot => dot.point()), 20.0 + F64(pace)).map(keep_on_board)
  kept = points(of(moves))
  expect moves.all(p => p.distance_from(kept) <= 1.0) and kept.all(p => moves.has(p))
}

test "a straight line's trail is just its ends, however slowly it's drawn" {
  ends: List<Point> = [point(0.0, 1600.0), point(2400.0, 1600.0)]
  expect points(of(in_steps(ends, 1.0))) == ends
}

test "a finger that rests for a minute doesn't fill the storage, or hide the corner after it" {
  resting = List.filled_by(3600, i => point(F64(900 + i % 2 * 6), F64(500 + i % 3 * 3)))
  moves = resting + in_steps([point(900.0, 500.0), point(900.0, 100.0), point(1000.0, 300.0)], 5.0)
  kept = of(moves)
  expect kept.size <= 3000 and furthest_apart(moves, points(kept)) <= 8.5
}
