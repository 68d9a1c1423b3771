import ./helpers/lines { from_mark, stroke_through, upright }
import ./plane { point }

fn downward(right: Int) -> List<Point> { upright(right, 1360, 560).map(from_mark) }

test "strokes go from left to right, and start near the suitcase" {
  var strokes: Strokes = []
  for (right, place) in [(300, 0), (-800, 0), (-300, 1)] {
    expect add(edit strokes, downward(right)) == place
  }

  expect strokes.map(s => (s.dots[0].x, s.dots[0].y)) == [(400, 1000), (900, 1000), (1500, 1000)]
}

// Where a line's root goes, among ribs whose roots are at (0, 900) and (600, 300).
fn root_of(from: (Int, Int), to: (Int, Int)) -> Point {
  var strokes: Strokes =
    [(0, 900), (600, 300)].map(root => stroke_through(upright(root.0, root.1, 1500)))
  place = add(edit strokes, [from_mark(from), from_mark(to)])
  strokes[place].root().point()
}

test "a line's one end that's within 50 mm of a root is its own root" {
  expect root_of((30, 860), (30, 400)) == from_mark((30, 860))
  expect root_of((30, 400), (30, 860)) == from_mark((30, 860))
  expect root_of((30, 859), (30, 400)) == from_mark((30, 400))

  // Another rib's tip doesn't count, and with both ends on roots it's the mark that decides.
  expect root_of((0, 1500), (-400, 1000)) == from_mark((-400, 1000))
  expect root_of((0, 900), (600, 300)) == from_mark((600, 300))
  expect root_of((600, 300), (0, 900)) == from_mark((600, 300))
}

// The first line is 560 mm long, and its ends are 390 and 250 mm from the mark.
test "any other line is only turned round if it nears the mark by over a quarter of its span" {
  expect root_of((-360, 150), (200, 150)) == from_mark((-360, 150))
  expect root_of((-361, 150), (200, 150)) == from_mark((200, 150))
}

// The first rib points away from the mark. The others point anywhere, are drawn either way, and
// miss the spot by up to 49 mm.
test "every rib of a fan grows from its spot" (
  place: (i8, u8),
  ribs: [(u8, u8, (i8, i8), Bool); 8],
) {
  spot = point(1200.0 + 4.0 * F64(place.0), 600.0 + F64(place.1))
  var strokes: Strokes = []
  _ = add(edit strokes, [spot, spot - point(0.0, 400.0)])
  for (angle, length, (x, y), is_inward) in ribs {
    root = spot + point(F64(x), F64(y)) * 0.27
    tip = root + plane.direction(F64(angle) / 40.0) * (200.0 + F64(length))
    _ = add(edit strokes, if is_inward { [tip, root] } else { [root, tip] })
  }

  for one in strokes { expect one.root().point().distance_to(spot) <= 50.0 }
}

test "a centimeter doesn't turn round a level line above the suitcase" (
  above: u8,
  half: u8,
  shift: i8,
) {
  (y, reach) = (1400.0 - 5.0 * F64(above), each(-1.0, 1.0) * (100.0 + 4.0 * F64(half)))
  ends = [-reach, reach].map(x => point(1200.0 + F64(shift % 11) + x, y))
  var strokes: Strokes = []
  _ = add(edit strokes, ends)
  expect strokes[0].root().point() == ends[0]
}

test "a tap, a scribble without end and a tenth stroke are refused" {
  var strokes: Strokes = []
  expect add(edit strokes, [point(5.0, 5.0)]) fails Refusal.too_short
  expect add(edit strokes, downward(-1200) + downward(800) + downward(-1200)) fails Refusal.too_long
  for i in 0..9 { _ = add(edit strokes, downward(i - 1200)) }
  expect add(edit strokes, downward(-1150)) fails Refusal.too_many
}

test "a finger that trembles on one spot draws nothing" {
  var strokes: Strokes = []
  trembling = List.filled_by(40, i => point(F64(900 + i % 2 * 6), 500.0))
  expect add(edit strokes, trembling) fails Refusal.too_short
}

test "a line of 3.6 m that's traced a pixel at a time isn't too long" {
  var strokes: Strokes = []
  stairs = List.filled_by(855, i => point(F64((i + 1) / 2 * 3), F64(i / 2 * 3)))
  expect add(edit strokes, stairs + stairs.reversed()) succeeds
}

// The hand goes round a circle, a millimeter at a time, and rests halfway. The pointer is up to
// 6 mm from it, which is a pixel on a phone.
test "a line is judged by where the hand went, however the pointer trembles" (
  tremors: [(Bool, Bool); 7],
  rest: u8,
) {
  length = each(0, 130, 170, 1000, 4800, 5100)
  steps = List.filled_by(length + 1, step => step)
  hand = (steps[..length / 2] + List.filled(Int(rest), length / 2) + steps[length / 2..]).map(
    step => point(1200.0, 800.0) + plane.direction(F64(step) / 750.0) * 750.0
  )
  drawn = List.filled_by(hand.size, i => {
    (x, y) = tremors[i % 7]
    hand[i] + point(if x { 6.0 } else { 0.0 }, if y { 6.0 } else { 0.0 })
  })

  var strokes: Strokes = []
  if length < 150 {
    expect add(edit strokes, drawn) fails Refusal.too_short
  } else if length > 5000 {
    expect add(edit strokes, drawn) fails Refusal.too_long
  } else {
    expect add(edit strokes, drawn) == 0
    line = strokes[0].line()
    expect plane.length_of(line).is_near(F64(length), 10.0 + 0.04 * F64(length))
    expect hand.all(p => p.distance_from(line) < 10.0)
  }
}
