import ./helpers/lines { sail_of, stroke_through, upright }
import ./new_stroke
import ./sketches { Sketch }

fn straight_builds(length: Int) -> List<Build> {
  builds_for(stroke_through(upright(0, 60, 60 + length)))
}

type Length = Int where 150 <= it <= 1400

// Otherwise the page's advice to try shorter ribs would point the wrong way. With as many pairs, it
// can be a little deeper, since shorter bars lock up to 0.2 mm sooner.
test "a straight rib folds as small as a longer one does" (length: Length, extra: u8) {
  set_time_limit(120s)
  shorter = straight_builds(length).map(one => one.bundle)
  for longer in straight_builds(length + Int(extra) / 4) {
    expect shorter.any(own => {
      own.width <= longer.bundle.width
        and (own.depth <= longer.bundle.depth or own.strips == longer.bundle.strips)
    })
  }
}

test "a scribble's last build has 50 mm bars" (corners: [(u8, u8); 4]) {
  set_time_limit(120s)
  builds = builds_for(Stroke(corners.map(((x, y)) => point(F64(x), F64(y)))))
  expect builds[builds.size - 1].travel.chain.bar == 500
}

// In the drawn shape, a straight pair covers from 40 to 192 mm of line.
test "a line's builds run from the fewest pairs that could span it to one more than the most" {
  set_time_limit(120s)
  for stroke in each(Sketch.lily, Sketch.moth, Sketch.comet, Sketch.fern).strokes() {
    length = plane.length_of(stroke.line())
    counts = builds_for(stroke).map(one => F64(one.travel.chain.pairs.size))
    expect 192.0 * (counts[0] - 1.0) < length <= 192.0 * counts[0]
    most = counts[counts.size - 1]
    expect 40.0 * (most - 1.0) <= length and (most == 32.0 or length < 40.0 * most)
  }
}

test "any line that's accepted, up to the board's size, gets a rib that opens and folds" (
  corners: [(u8, u8); 4],
  pull: u8,
) {
  set_time_limit(120s)
  var strokes: stroke.Strokes = []
  moves = corners.map(((x, y)) => point(F64(x) * 2400.0, F64(y) * 1600.0) / 255.0)
  _ = new_stroke.add(edit strokes, moves) catch _ { return }
  rib = sail_of(strokes).ribs[0]
  travel = rib.travel

  // A rung's width shows how far a chain is open.
  for (asked, reach) in [
    (0.0, travel.folded.reach),
    (travel.most_pull(), travel.stretched.reach),
    (F64(pull) / 200.0, travel.reach_at(F64(pull) / 200.0)),
  ] {
    width = millimeters(1) * F64(travel.chain.bar * travel.chain.bar - reach * reach).sqrt()
    for crossing in rib.crossings(asked) {
      expect crossing.far.left.distance_to(crossing.far.right).is_near(width, 1e-3)
    }
  }
}
