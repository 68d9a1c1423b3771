import ./chain { Chain }

// A straight rib that's 800 mm long and 60 wide.
fn rib_at(y: F64) -> List<Crossing> {
  pose.carried(pose.crossings(Chain(1000, [0; 10]), 800), point(0.0, y), 0.0)
}

test "foil covers its ribs from root to tip, even a lone straight one" {
  count = each(1, 2)
  ribs = List.filled_by(count, i => rib_at(300.0 * F64(i)))
  (low, high) = plane.bounds(facets(ribs).flat_map(shaded => shaded).flat_map(corners => corners))
  expect low.distance_to(point(0.0, -30.0)) < 1e-6
  expect high.distance_to(point(800.0, 300.0 * F64(count) - 270.0)) < 1e-6
}
