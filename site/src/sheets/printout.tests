import ../helpers/lines { cabin_bag, sail_of }
import ../plane { point }
import ../stroke { Stroke }

test "rounding error doesn't add a millimeter to a rectangle, whichever way its ribs lie" {
  (lines, size) = each(
    ([(900, 1060, 900, 260), (1500, 1060, 1500, 260)], (520, 840)),
    ([(1000, 1000, 200, 1000), (1000, 400, 200, 400)], (840, 520)),
    ([(1400, 400, 2200, 400), (1400, 1000, 2200, 1000)], (840, 520)),
  )
  ribs = sail_of(lines.map(((x, y, u, v)) => Stroke([
    point(F64(x), F64(y)),
    point(F64(u), F64(v)),
  ]))).ribs
  piece = pattern.patterns_for(ribs)[0] else panic("there's no pattern")
  expect (piece.width, piece.height) == size
}

type Scribbles = List<[(u8, u8); 3]> where 1 <= it.size <= 3

test "any sail gets exact stays, and a pattern or a note for each gap" (scribbles: Scribbles) {
  set_time_limit(120s)
  ribs =
    sail_of(scribbles.map(line => Stroke(line.map(((x, y)) => point(F64(x), F64(y)) * 3.0)))).ribs
  sheets = sheets_for(ribs, cabin_bag)

  // At 100%, a bar and its rung are the 5 and the 3 of a right triangle. Bars are whole
  // millimeters, so no stay is rounded, and no rib drifts from its shape.
  held = sheets.flat_map(sheet => if sheet is :stays(some_stays) { some_stays } else { [] })
  expect held.map(stay => 5 * stay.span) == ribs.flat_map(one => [3 * one.travel.chain.bar; 2])

  var pieces = 0
  for sheet in sheets {
    :foil(piece) = sheet else continue
    pieces += 1
    for hole in piece.holes() {
      expect 20 <= hole.at.right <= piece.width - 20 and 20 <= hole.at.above <= piece.height - 20
    }
  }

  expect pieces + sheets.sum(sheet => sheet.notes().size) == max(ribs.size - 1, 1)
}
