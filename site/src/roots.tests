import test_tabs { css }
import ./helpers/lines { from_mark, stroke_through, upright }
import ./helpers/page { draw, open_drawn }
import ./helpers/plan { rectangles, rows_on, start_lines, starts_at, the_map }
import ./new_stroke { add }
import ./plane { point }
import ./stroke { Strokes }

// Where a line's root goes, among ribs whose roots are at (0, 900) and (600, 300).
fn root_of(from: (Int, Int), to: (Int, Int)) -> Point {
  var strokes: Strokes =
    [(0, 900), (600, 300)].map(root => stroke_through(upright(root.0, root.1, 1500)))
  place = add(edit strokes, [from_mark(from), from_mark(to)])
  strokes[place].root().point()
}

test "a line's one end that's within 50 mm of a root is its own root" {
  expect root_of((30, 860), (30, 400)) == from_mark((30, 860))
  expect root_of((30, 400), (30, 860)) == from_mark((30, 860))
  expect root_of((30, 859), (30, 400)) == from_mark((30, 400))

  // Another rib's tip doesn't count, and with both ends on roots it's the mark that decides.
  expect root_of((0, 1500), (-400, 1000)) == from_mark((-400, 1000))
  expect root_of((0, 900), (600, 300)) == from_mark((600, 300))
  expect root_of((600, 300), (0, 900)) == from_mark((600, 300))
}

// The first line is 560 mm long, and its ends are 390 and 250 mm from the mark.
test "a line off any root is only turned round if it nears the mark by over a quarter of its span" {
  expect root_of((-360, 150), (200, 150)) == from_mark((-360, 150))
  expect root_of((-361, 150), (200, 150)) == from_mark((200, 150))
}

// The first rib points away from the mark. The others point anywhere, are drawn either way, and
// miss the spot by up to 49 mm.
test "every rib of a fan grows from its spot" (
  place: (i8, u8),
  ribs: [(u8, u8, (i8, i8), Bool); 8],
) {
  spot = point(1200.0 + 4.0 * F64(place.0), 600.0 + F64(place.1))
  var strokes: Strokes = []
  _ = add(edit strokes, [spot, spot - point(0.0, 400.0)])
  for (angle, length, (x, y), is_inward) in ribs {
    root = spot + point(F64(x), F64(y)) * 0.27
    tip = root + plane.direction(F64(angle) / 40.0) * (200.0 + F64(length))
    _ = add(edit strokes, if is_inward { [tip, root] } else { [root, tip] })
  }

  for one in strokes { expect one.root().point().distance_to(spot) <= 50.0 }
}

test "a centimeter doesn't turn round a level line above the suitcase" (
  above: u8,
  half: u8,
  shift: i8,
) {
  (y, reach) = (1400.0 - 5.0 * F64(above), each(-1.0, 1.0) * (100.0 + 4.0 * F64(half)))
  ends = [-reach, reach].map(x => point(1200.0 + F64(shift % 11) + x, y))
  var strokes: Strokes = []
  _ = add(edit strokes, ends)
  expect strokes[0].root().point() == ends[0]
}

test "a fan's rib that ends nearer the mark still has its root on the fan's spot" with test_tabs {
  set_time_limit(120s)
  tab = open_drawn([(520, 600), (0, 1500), (520, 1200)].map(tip => [(0, 900), tip]))
  expect rows_on(tab, the_map).has((301, 22, 939)) and rows_on(tab, the_map).has((317, 497, 561))
  expect rectangles(tab) == [(493, 542), (456, 562)]
  expect start_lines(tab)[1] == starts_at(205, 304)

  // No handle is in the way of the next line.
  draw(tab, [(0, 900), (-520, 1200)])
  expect tab.count(css(".lattice")) == 4

  draw(tab, [(0, 900), (100, 400)])
  expect rows_on(tab, the_map).has((501, 31, 906)) and tab.count(css(".blank")) == 4
  expect tab.texts(css(".workshop .totals")) == ["76 strips · 10 stays · 124 fasteners · 12 sheets"]
}
