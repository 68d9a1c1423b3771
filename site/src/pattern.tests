import ./helpers/lines { Places, sail_of, stroke_through, upright }
import ./packing { Suitcase }

const roomy = Suitcase { width: 800, depth: 500 }

// The piece's two holes that are nearest the roots.
fn starts(ribs: [Rib]) -> (Int, Int)? {
  piece = try pattern_for(ribs[0], ribs[1])
  (piece.out[0].number, piece.back[piece.back.size - 1].number)
}

// The first rib's right side has a hole at (60, 500), and then one every 160 mm up to (60, 1300).
fn ribs_with_next(line: Places) -> List<Rib> {
  sail_of([upright(0, 500, 1300), line].map(stroke_through), suitcase: roomy).ribs
}

// The next rib's left side is the same, but starts at this place and slants to the right.
fn starts_with_slant(right: Int, above: Int) -> (Int, Int)? {
  starts(ribs_with_next([(right + 48, above - 36), (right + 528, above + 604)]))
}

test "a hole that's right on the crossing is left out, and one that's just beyond it isn't" {
  expect starts_with_slant(-36, 532) == (108, 207)
  expect starts_with_slant(-36, 531) == (105, 207)
  expect starts_with_slant(-35, 534) == (108, 204)

  // These sides cross a third of a millimeter below hole 105.
  expect starts_with_slant(-35, 533) == (105, 204)
}

test "sides that cross exactly halfway along either get no piece" {
  expect starts_with_slant(-36, 771) == (111, 207)
  expect starts_with_slant(-36, 772) is none
  expect starts_with_slant(-179, 400) == (108, 210)
  expect starts_with_slant(-180, 400) is none
}

test "a root hole on the other side is left out, unless the piece can be cut with it" {
  expect starts_with_slant(60, 600) == (105, 204)
  expect starts_with_slant(60, 500) == (102, 201)
}

test "ribs that overlap at the root and cross again near their tips get no piece" {
  ribs = ribs_with_next([(0, 500), (300, 800), (300, 1000), (-100, 1200)])
  expect start_for(ribs[0], ribs[1]) is not none and starts(ribs) is none
}

// In fifths, from left to right. A line that heads one of these ways gets a perfectly straight rib.
const ways: List<(Int, Int)> = [(-5, 0), (-4, 3), (-3, 4), (0, 5), (3, 4), (4, 3)]

test "a straight fan's piece starts where the angle between its ribs says" {
  set_time_limit(120s)
  (left, lengths) = (each(0..5), [each(200, 500, 1000), each(300, 800)])
  for right in ways[left + 1..] {
    pair = [ways[left], right]
    strokes = List.filled_by(2, i => stroke_through([
      (0, 500),
      (pair[i].0 * lengths[i] / 5, 500 + pair[i].1 * lengths[i] / 5),
    ]))
    ribs = sail_of(strokes, suitcase: roomy).ribs
    cosine = pair[0].0 * right.0 + pair[0].1 * right.1
    sine = pair[0].1 * right.0 - pair[0].0 * right.1

    // A side is 3/10 of a bar from its rib's middle, and a pair is 8/10 of a bar long. So the sides
    // cross at `part / whole` pairs.
    var beyond = List<Int>()
    for i, one in ribs {
      (bar, other_bar) = (Int(one.travel.chain.bar), Int(ribs[1 - i].travel.chain.bar))
      (part, whole) = (3 * (bar * cosine + 25 * other_bar), 8 * bar * sine)
      if 0 <= 2 * part < one.pairs() * whole { beyond.push(part / whole + 1) }
    }

    if beyond is [first, next] {
      expect starts(ribs) == (102 + 3 * first, 201 + 3 * next)
    } else {
      expect starts(ribs) is none | some((102, 201))
    }
  }
}
