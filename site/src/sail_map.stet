// What the map shows of the open sail. Its mark is the hub, at the middle of the suitcase's bottom
// edge.
import ./figure { Target }
import ./packing { Suitcase }
import ./pattern { Pattern }
import ./plane { Point, point }
import ./pose { Crossing }
import ./rib { Rib }
import ./stroke { hub }
import ./survey { Hole }

pub data SailMap {
  bars: List<List<Point>>,
  tips: List<Target>,
  suitcase: List<Point>,
  free_holes: List<Hole>,
  foil: List<List<Point>>,
  notes: List<Text>,
}

pub fn SailMap.new(ribs: [Rib], suitcase: Suitcase, patterns: [Pattern?]) -> SailMap {
  (width, depth) = (F64(suitcase.width), F64(suitcase.depth))
  SailMap {
    bars: ribs.flat_map(one => one.crossings(1.0)).flat_map(bars_of),
    tips: ribs.map(one => Target { number: one.number, at: pose.tip(one.crossings(1.0)) }),
    suitcase: plane.rectangle(hub - point(width / 2.0, 0.0), width, depth),
    free_holes: ribs.flat_map(free_holes_of),
    foil: patterns.filter_map(piece => piece?.line()),
    notes: pattern.notes_on(patterns),
  }
}

fn bars_of(crossing: Crossing) -> List<List<Point>> {
  [[crossing.near.left, crossing.far.right], [crossing.near.right, crossing.far.left]]
}

fn free_holes_of(of: Rib) -> List<Hole> {
  joints = of.open_joints()
  [0, 1, joints.size - 2, joints.size - 1].map(
    index => survey.locate(of.number, joints, index, hub)
  )
}
