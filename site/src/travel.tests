test "a straight chain goes from strips that touch to bars that nearly line up" {
  travel = Travel(Chain(1000, [0, 0, 0]))
  expect travel.folded == Stop { reach: 101, pair: 0, trouble: :lock }
  expect travel.stretched == Stop { reach: 965, pair: 0, trouble: :flip }
}

// With arms of 70 and 30 mm, the strips touch when sin t is 1/3, at a reach of 15.499 mm. The bars
// are at 30° at a reach of √8400 × cos 15°, which is 88.53 mm.
test "the pair that's furthest off center stops the whole chain" {
  travel = Travel(Chain(1000, [0, 100, -200, 50]))
  expect travel.folded == Stop { reach: 155, pair: 2, trouble: :lock }
  expect travel.stretched == Stop { reach: 885, pair: 2, trouble: :flip }
}

test "stubby bars lock against each other before they can flip" {
  expect Travel(Chain(500, [0, 100])).stretched is Stop { pair: 1, trouble: :lock, .. }
}

test "a pull goes as far as a stop, and no further" {
  travel = Travel(Chain(1000, [0, -200]))
  expect [-3.0, 0.0, 0.2, 1.0, 9.0].map(pull => travel.reach_at(pull)) == [155, 155, 284, 800, 885]
  expect travel.stop_at(0.0) == travel.folded
  expect travel.stop_at(1.0) is none
  expect travel.stop_at(travel.most_pull()) == travel.stretched
}
