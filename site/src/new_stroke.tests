import ./helpers/lines { from_mark, upright }
import ./plane { point }

fn downward(right: Int) -> List<Point> { upright(right, 1360, 560).map(from_mark) }

test "uprights that are drawn toward the mark are turned round, and placed from left to right" {
  var strokes: Strokes = []
  for (right, place) in [(300, 0), (-800, 0), (-300, 1)] {
    expect add(edit strokes, downward(right)) == place
  }

  expect strokes.map(s => (s.dots[0].x, s.dots[0].y)) == [(400, 1000), (900, 1000), (1500, 1000)]
}

test "a tap, a scribble without end and a tenth stroke are refused" {
  var strokes: Strokes = []
  expect add(edit strokes, [point(5.0, 5.0)]) fails Refusal.too_short
  expect add(edit strokes, downward(-1200) + downward(800) + downward(-1200)) fails Refusal.too_long
  for i in 0..9 { _ = add(edit strokes, downward(i - 1200)) }
  expect add(edit strokes, downward(-1150)) fails Refusal.too_many
}

test "a finger that trembles on one spot draws nothing" {
  var strokes: Strokes = []
  trembling = List.filled_by(40, i => point(F64(900 + i % 2 * 6), 500.0))
  expect add(edit strokes, trembling) fails Refusal.too_short
}

test "a line of 3.6 m that's traced a pixel at a time isn't too long" {
  var strokes: Strokes = []
  stairs = List.filled_by(855, i => point(F64((i + 1) / 2 * 3), F64(i / 2 * 3)))
  expect add(edit strokes, stairs + stairs.reversed()) succeeds
}

// The hand goes round a circle, a millimeter at a time, and rests halfway. The pointer is up to
// 6 mm from it, which is a pixel on a phone.
test "a line is judged by where the hand went, however the pointer trembles" (
  tremors: [(Bool, Bool); 7],
  rest: u8,
) {
  length = each(0, 130, 170, 1000, 4800, 5100)
  steps = List.filled_by(length + 1, step => step)
  hand = (steps[..length / 2] + List.filled(Int(rest), length / 2) + steps[length / 2..]).map(
    step => point(1200.0, 800.0) + plane.direction(F64(step) / 750.0) * 750.0
  )
  moves = List.filled_by(hand.size, i => {
    (x, y) = tremors[i % 7]
    hand[i] + point(if x { 6.0 } else { 0.0 }, if y { 6.0 } else { 0.0 })
  })

  var strokes: Strokes = []
  if length < 150 {
    expect add(edit strokes, moves) fails Refusal.too_short
  } else if length > 5000 {
    expect add(edit strokes, moves) fails Refusal.too_long
  } else {
    expect add(edit strokes, moves) == 0
    line = strokes[0].line()
    expect plane.length_of(line).is_near(F64(length), 10.0 + 0.04 * F64(length))
    expect hand.all(p => p.distance_from(line) < 10.0)
  }
}
