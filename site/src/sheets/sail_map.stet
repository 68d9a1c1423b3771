// What the map shows of the open sail.
import ../board_area { mark }
import ../numbering { free_joints }
import ../packing { Suitcase }
import ../pattern { Pattern }
import ../plane { Point, point }
import ../pose { Crossing }
import ../rib { Rib }
import ../survey { Hole }
import ./figure { Target }

// A point that's this far from the middle of every other rib can't be taken for one of theirs.
const well_apart = 150.0

pub data SailMap {
  bars: List<List<Point>>,
  numbers: List<Target>,
  suitcase: List<Point>,
  free_holes: List<Hole>,
  foil: List<List<Point>>,
  notes: List<Text>,
}

pub fn SailMap.new(ribs: [Rib], suitcase: Suitcase, patterns: [Pattern?]) -> SailMap {
  claim result.free_holes == ribs.flat_map(free_holes_of)

  (width, depth) = (F64(suitcase.width), F64(suitcase.depth))
  poses = ribs.map(one => one.crossings(1.0))
  SailMap {
    bars: poses.flat_map(placed => placed.flat_map(bars_of)),
    numbers: List.filled_by(ribs.size, i => Target {
      number: ribs[i].number,
      at: telling_point(poses[i], poses[..i] + poses[i + 1..]),
    }),
    suitcase: plane.rectangle(mark - point(width / 2.0, 0.0), width, depth),
    free_holes: ribs.flat_map(free_holes_of),
    foil: patterns.filter_map(piece => piece?.line()),
    notes: pattern.notes_on(patterns),
  }
}

// A rib's number points to its tip, or if others crowd that, to a pivot that's clear of them.
fn telling_point(placed: [Crossing], others: [List<Crossing>]) -> Point {
  spines = others.map(other => pose.spine(other))
  var best = pose.tip(placed)
  for crossing in reverse placed {
    room = best.distance_from_any(spines)
    if room >= well_apart { break }
    if crossing.pivot.distance_from_any(spines) > room { best = crossing.pivot }
  }

  best
}

fn bars_of(crossing: Crossing) -> List<List<Point>> {
  [[crossing.near.left, crossing.far.right], [crossing.near.right, crossing.far.left]]
}

fn free_holes_of(of: Rib) -> List<Hole> {
  spec first = 100 * of.number + 1
  spec last = 100 * of.number + 3 * of.pairs() + 2
  claim result.map(hole => hole.number) == [first, first + 1, last - 1, last]
  claim every hole in result { hole.is_true_to(of, mark) }

  joints = of.open_joints()
  free = free_joints(:root, of.pairs())[..] + free_joints(:tip, of.pairs())
  free.map(joint => survey.locate(of.number, joints, joint, mark))
}
