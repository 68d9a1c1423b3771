import ./sketches { Sketch }

const cabin_bag = Suitcase { width: 550, depth: 350 }

fn ribs_of(sketch: Sketch) -> List<Rib> { pack(sketch.strokes().map(builds_for), cabin_bag).ribs }

test "a straight rib takes more pairs as the suitcase narrows" {
  builds = [builds_for(Stroke([point(500.0, 1000.0), point(500.0, 200.0)]))]
  expect pack(builds, cabin_bag).ribs[0].bundle
    == Bundle { width: 210, depth: 61, stray: 0, strips: 10 }
  expect pack(builds, Suitcase { width: 110, depth: 111 }).ribs[0].travel.chain
    == chain.Chain(1000, [0; 10])
}

test "folded ribs lie inside the suitcase, and clear of each other" {
  var edge = 1200.0 - 275.0
  for rib in ribs_of(each(Sketch.lily, Sketch.moth, Sketch.comet, Sketch.fern)) {
    (low, high) = plane.bounds(pose.joints(rib.crossings(0.0)))
    expect low.x - 5.0 >= edge - 1e-6 and low.y - 5.0 >= 1210.0 - 1e-6 and high.y + 5.0 <= 1560.0
    edge = high.x + 5.0
  }

  expect edge <= 1200.0 + 275.0
}

test "an open rib is as near its line as it says" {
  // The fern's row is turned, and the lily's isn't.
  sketch = each(Sketch.lily, Sketch.fern)
  for index, rib in ribs_of(sketch) {
    spine = pose.spine(rib.crossings(1.0))
    expect sketch.strokes()[index].line().all(p => p.distance_from(spine) <= F64(rib.bundle.stray))
    expect rib.bundle.stray <= 12
  }
}

test "a handle stays on the board as its rib swings out of a turned row" {
  tip = point(each(100.0, 2300.0), each(100.0, 1500.0))
  builds = [builds_for(Stroke([point(1200.0, 1300.0), tip]))]
  sail = pack(builds, Suitcase { width: 150, depth: 350 })
  expect sail.row.is_turned
  for step in 0..=20 {
    handle = pose.spine(sail.ribs[0].crossings(F64(step) / 20.0))[sail.ribs[0].pairs()]
    expect 0.0 <= handle.y <= F64(stroke.board_height)
  }
}
