fn places(corners: [(Int, Int)]) -> List<Place> {
  corners.map(((right, above)) => Place { right, above })
}

fn crosses(corners: [(Int, Int)]) -> Bool { crosses_itself(places(corners)) }

test "an outline may go either way round, be dented, and run straight through a corner" {
  expect not crosses([(0, 0), (0, 5), (0, 9), (9, 9), (9, 5), (9, 0)])
  expect not crosses([(9, 0), (9, 9), (0, 9), (0, 0)])
  expect not crosses([(0, 0), (0, 9), (5, 1), (9, 9), (9, 0)])
}

test "two corners in a row may share a place" {
  expect not crosses([(5, 0), (0, 9), (9, 9), (5, 0)])
  expect not crosses([(0, 0), (5, 9), (5, 9), (9, 0)])
}

test "an outline crosses itself if any two edges do, even the one that closes it" {
  expect crosses([(0, 0), (9, 9), (0, 9), (9, 0)])
  expect crosses([(0, 0), (0, 9), (9, 0), (9, 9)])
}

test "touching, and doubling back, count as crossing" {
  expect crosses([(0, 0), (0, 9), (5, 0), (9, 9), (9, 0)])
  expect crosses([(0, 0), (5, 5), (0, 9), (9, 9), (5, 5), (9, 0)])
  expect crosses([(0, 0), (0, 9), (0, 5), (9, 5)])
  expect crosses([(0, 0), (0, 1)])
  expect crosses([(0, 0), (0, 5), (0, 9), (0, 9), (0, 5), (0, 0)])
}

type Small = Int where 0 <= it <= 2
type Corners = List<(Small, Small)> where it.size <= 7

// On this grid, two lines cross at a fraction of their length whose denominator is at most 8. So a
// walk with this many steps to an edge lands on every such place.
const steps = 840

test "an outline crosses itself just when a walk round it comes to some place twice" (
  corners: Corners,
) {
  var walked = List<(Int, Int)>()
  for i, from in corners {
    to = corners[(i + 1) % corners.size]
    if from == to { continue }
    for step in 0..steps {
      walked.push(
        (from.0 * steps + (to.0 - from.0) * step, from.1 * steps + (to.1 - from.1) * step)
      )
    }
  }

  expect crosses(corners.map(((x, y)) => (Int(x), Int(y)))) == (Set.of(walked).size < walked.size)
}
