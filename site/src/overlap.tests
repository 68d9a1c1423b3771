fn start_of(first: [(Int, Int)], next: [(Int, Int)]) -> (Int, Int)? {
  start = try start_beyond(side(first), side(next))
  (start.first, start.next)
}

fn side(holes: [(Int, Int)]) -> List<GridPoint> {
  holes.map(((right, above)) => GridPoint { right, above })
}

// Six pairs, so its halfway hole is at (0, 30).
const first_side: List<(Int, Int)> = List.filled_by(7, i => (0, 10 * i))

// A level side that starts `left` of the first one.
fn level(left: Int, above: Int, pairs: Size) -> List<(Int, Int)> {
  List.filled_by(pairs + 1, i => (10 * i - left, above))
}

test "each side starts at its first hole beyond the crossing" {
  expect start_of(first_side, level(5, 5, 6)) == (1, 1)
  expect start_of(first_side, level(5, 25, 6)) == (3, 1)
  expect start_of(first_side, level(19, 9, 6)) == (1, 2)
}

test "a hole that's right on the crossing is left out, even at a root" {
  expect start_of(first_side, level(10, 9, 6)) == (1, 2)
  expect start_of(first_side, level(10, 20, 6)) == (3, 2)
  expect start_of(first_side, level(0, 15, 6)) == (2, 1)
  expect start_of(first_side, level(-1, 15, 6)) is none
}

test "the crossing has to be less than halfway along both sides" {
  expect start_of(first_side, level(24, 29, 5)) == (3, 3)
  expect start_of(first_side, level(25, 29, 5)) is none
  expect start_of(first_side, level(24, 30, 5)) is none
}

test "halfway is counted in pairs, and not by length" {
  expect start_of(first_side, [(-90, 5), (1, 5), (2, 5)]) == (1, 1)
  expect start_of(first_side, [(-2, 5), (-1, 5), (90, 5)]) is none
}

test "each side starts beyond its own last crossing, of those before halfway" {
  expect start_of(first_side, [(5, 25), (-5, 25), (-5, 5), (5, 5), (9, 5), (9, 45), (-5, 45)])
    == (3, 3)
}

test "sides that set out along each other start beyond where they part" {
  expect start_of(first_side, [(0, 5), (0, 15), (9, 25), (9, 35), (9, 45)]) == (2, 2)
  expect start_of(first_side, first_side) is none
}

type Small = Int where 0 <= it <= 2
type Side = List<(Small, Small)> where 2 <= it.size <= 7

// On this grid, a walk with so many steps to a pair lands on every place where two lines cross.
const steps = 840

// Each place in the first half of a side, with the hole that follows it and the way to that hole.
fn walk(holes: [(Int, Int)]) -> List<((Int, Int), Int, (Int, Int))> {
  List.filled_by((holes.size - 1) * steps / 2, walked => {
    (pair, step) = (walked / steps, walked % steps)
    (from, to) = (holes[pair], holes[pair + 1])
    way = (to.0 - from.0, to.1 - from.1)
    ((from.0 * steps + way.0 * step, from.1 * steps + way.1 * step), pair + 1, way)
  })
}

test "sides start beyond each place where walks along their first halves cross" (a: Side, b: Side) {
  (first, next) = (a.map(((x, y)) => (Int(x), Int(y))), b.map(((x, y)) => (Int(x), Int(y))))
  var visits = Map<(Int, Int), Set<(Int, (Int, Int))>>()
  for (place, hole, way) in walk(first) { visits.get_or_insert(place, Set()).add((hole, way)) }

  var expected = (0, 0)
  for (place, hole, way) in walk(next) {
    earlier = visits.get(place) else continue
    for (other_hole, other_way) in earlier {
      if way.0 * other_way.1 != way.1 * other_way.0 {
        expected = (max(expected.0, other_hole), max(expected.1, hole))
      }
    }
  }

  expect (start_of(first, next) else (0, 0)) == expected
}
