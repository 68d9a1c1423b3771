import ./travel { Travel }

fn is_at(p: Point, x: F64, y: F64) -> Bool { p.distance_to(point(x, y)) < 0.01 }

test "central pivots make a straight row of 3-4-5 triangles" {
  placed = crossings(Chain(1000, [0, 0]), 800)
  expect is_at(placed[0].near.left, 0.0, -30.0) and is_at(placed[0].pivot, 40.0, 0.0)
  expect is_at(placed[1].far.left, 160.0, -30.0) and is_at(placed[1].far.right, 160.0, 30.0)
}

// The arms are 60 and 40 mm, and the rung is 60, so the pivot is 46.67 across and 37.71 ahead.
test "longer left arms turn the chain to the right" {
  crossing = crossings(Chain(1000, [100]), 800)[0]
  expect is_at(crossing.pivot, 37.712, 16.667)
  expect is_at(crossing.far.right, 62.854, 47.778) and is_at(crossing.far.left, 94.281, -3.333)
}

test "no pair turns inside out, and no strip runs into the next" (
  bar: chain.BarLength,
  offsets: [i8; 32],
  pull: u8,
) {
  travel = Travel(Chain(bar, offsets.map(offset => Int(offset) * bar / 600)))
  for crossing in crossings(travel.chain, travel.reach_at(F64(pull) / 150.0 - 0.1)) {
    (near, far) = (crossing.near, crossing.far)
    expect (crossing.pivot - near.left).cross(near.right - near.left) > 0.0
    expect (far.left - near.left).cross((far.right - near.left).unit()) > 9.9999
    expect (far.left - near.right).unit().cross(far.right - near.right) > 9.9999
  }
}
