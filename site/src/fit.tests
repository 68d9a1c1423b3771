fn arc(radius: F64, sweep: F64) -> List<Point> {
  List.filled_by(101, i => direction(sweep * F64(i) / 100.0) * radius)
}

fn fit_to(line: [Point], pairs: Size) -> Fit { fit(line, line, pairs, :fitted) }

test "a straight line gets central pivots" {
  found = fit_to([point(100.0, 900.0), point(100.0, 100.0)], 10)
  expect found.chain == Chain(1000, [0; 10])
  expect found.heading.to_degrees().is_near(-90.0, 0.01) and found.stray < 0.1
}

test "an arc's pivots are all set toward its inside" {
  (clockwise, other_way) = (fit_to(arc(400.0, 3.0), 12), fit_to(arc(400.0, -3.0), 12))
  expect clockwise.chain.pairs.all(pair => pair.left_arm > pair.right_arm)
  expect other_way.chain.pairs.all(pair => pair.left_arm < pair.right_arm)

  // A chord of 100 mm on this circle is itself 3.1 mm from the arc.
  expect 2.0 < clockwise.stray < 4.0 and 2.0 < other_way.stray < 4.0
}

test "a wave is followed more closely by more pairs" {
  wave = List.filled_by(101, i => point(F64(i) * 12.0, 150.0 * (F64(i) / 10.0).sin()))
  expect fit_to(wave, 24).stray < 8.0 < fit_to(wave, 8).stray
}

test "a sharp corner is rounded off" {
  corner = plane.divide([point(0.0, 0.0), point(600.0, 0.0), point(600.0, 600.0)], 100)
  expect fit_to(corner, 24).stray < 20.0
}

test "any scribble gets a chain" (corners: [(u8, u8); 6], pairs: u8) {
  line = corners.map(((x, y)) => point(F64(x), F64(y)) * 6.0)
  count = Int(pairs) % chain.most_pairs + 1
  found = fit_to(line, count)
  expect found.chain.pairs.size == count and found.stray.is_finite()
}

type Flick = Int where 10 <= it <= 60

// A chain can't follow a flick of the pen, but it can pass it by. Even the shortest bars may then
// have to wind a little, or run on, to use up the flick's length.
test "a flick anywhere on a smooth line doesn't lead the chain away from the rest" (
  flick: Flick,
  angle: u8,
  sweep: i8,
) {
  set_time_limit(120s)
  bend = F64(sweep) / 100.0 + 0.005
  smooth = arc(800.0 / bend, bend)
  place = each(0, 50, 100)
  tip = smooth[place] + direction(F64(angle) / 40.0) * F64(flick)
  corners = match place {
    0 => [tip] + smooth
    100 => smooth + [tip]
    else => smooth[..=place] + [tip] + smooth[place..]
  }

  line = plane.divide(corners, 42)
  for pairs in 5..=20 { expect fit_to(line, pairs).stray <= F64(flick) + 30.0 }
}

test "a chain and its hairpin line are measured between their corners too" {
  hairpins = [
    (998, 1512), (991, 1493), (984, 1473), (977, 1454), (969, 1434), (962, 1415), (954, 1396),
    (946, 1377), (935, 1364), (936, 1384), (941, 1404), (947, 1423), (956, 1432), (956, 1411),
    (954, 1391), (952, 1370), (949, 1350),
  ]

  line = hairpins.map(((x, y)) => point(F64(x), F64(y)))
  found = fit_to(line, 3)
  spine = pose.spine(pose.crossings(found.chain, drawn_reach(found.chain.bar)))
    .map(p => found.root + p.turned(direction(found.heading)))
  for p in plane.divide(spine, 500) { expect p.distance_from(line) <= found.stray + 0.25 }
  for p in plane.divide(line, 500) { expect p.distance_from(spine) <= found.stray + 0.25 }
}
