import test_tabs { BrowserTab, css, wait }
import ../helpers/lines { Places }
import ../helpers/page { draw, open_drawn, open_lines, open_sketch, open_two_uprights }
import ../helpers/plan {
  as_point, expect_near, expect_notes, foil_after, holes_on, measured, on_board, rectangle_on,
  rows_on, start_lines, starts_at, the_map, whole_plan,
}
import ../helpers/reading { fasteners }
import ../plane { point }

with test_tabs

// Whole pieces

test "the foil between two upright ribs goes up one and down the other" {
  tab = open_two_uprights()
  expect tab.texts(css(".sheet:has(.blank) :is(.title, .caption)")) == [
    "Foil between ribs 1 and 2 · sheet 5 of 6",
    "Lines That Fold Away · start from 520 × 840 mm of foil · scale 1:6",
  ]
  expect rows_on(tab, foil_after(1)) == [
    (102, 20, 20), (105, 20, 180), (108, 20, 340), (111, 20, 500), (114, 20, 660), (117, 20, 820),
    (216, 500, 820), (213, 500, 660), (210, 500, 500), (207, 500, 340), (204, 500, 180),
    (201, 500, 20),
  ]
  expect tab.texts(css("{foil_after(1)} .label")) == ["102", "117", "216", "201"]
  expect_notes(tab, [])
}

test "the moth has five pieces, whatever is pulled, and they follow its suitcase" {
  set_time_limit(120s)
  tab = open_sketch("Moth")
  rows = rows_on(tab, foil_after(3))
  expect tab.count(css(".blank")) == 5 and rectangle_on(tab, foil_after(3)) == (1777, 912)
  expect rows.size == 42 and rows[0] == (302, 822, 20) and rows[21] == (461, 1756, 892)
  expect tab.count(css(".paper")) == 18 and not tab.screen().contains("Starts at")

  plan = whole_plan(tab)
  tab.click("Fold away")
  wait(1s)
  expect whole_plan(tab) == plan
  wait(2s)
  expect whole_plan(tab) == plan
  for _ in 0..40 { tab.press_in("Handle of rib 3", "up") }
  expect tab.count(css(".stop.stretched")) == 1 and whole_plan(tab) == plan

  tab.click("Trunk")
  expect rows_on(tab, foil_after(3)).size == 26
}

test "each piece lists and draws its holes where the board has them, with 20 mm to spare" {
  set_time_limit(120s)
  tab = open_sketch(each("Lily", "Moth", "Comet"))
  for rib in 1..tab.count(css(".lattice")) {
    (sheet, rows) = (foil_after(rib), rows_on(tab, foil_after(rib)))
    rights = List.filled_by(fasteners(tab, rib).size / 3 + 1, i => 100 * rib + 3 * i + 2)
    lefts = List.filled_by(fasteners(tab, rib + 1).size / 3 + 1, i => 100 * rib + 3 * i + 101)
    expect rows.map(row => row.0) == rights + lefts.reversed()

    holes = rows.map(row => on_board(tab, row.0))
    (low, high) = plane.bounds(holes)
    (width, height) = rectangle_on(tab, sheet)
    expect 39.99 <= F64(width) - (high.x - low.x) < 41.01
    expect 39.99 <= F64(height) - (high.y - low.y) < 41.01
    listed = rows.map(as_point)
    expect_near(listed, holes.map(p => p - point(low.x - 20.0, high.y + 20.0)), 0.72)

    expect_near(measured(tab, sheet, ".piece"), listed + [listed[0]], 0.1)
    expect_near(measured(tab, sheet, ".blank")[2..3], [point(F64(width), -F64(height))], 0.1)
    expect_near(measured(tab, the_map, "path:nth-child({rib} of .piece)"), holes + [holes[0]], 0.82)
  }
}

// Pieces that start where their ribs part

fn open_fan() -> BrowserTab {
  open_lines([[(0, 500), (-480, 1140)], [(0, 500), (480, 1140)]])
}

test "a fan's piece starts where its ribs part, and the map draws it" {
  tab = open_fan()
  expect tab.texts(css(".workshop .totals")) == ["20 strips · 4 stays · 34 fasteners · 6 sheets"]
  expect_notes(tab, [])
  expect tab.texts(css("{foil_after(1)} .title")) == ["Foil between ribs 1 and 2 · sheet 5 of 6"]
  expect rectangle_on(tab, foil_after(1)) == (904, 552)
  rows = rows_on(tab, foil_after(1))
  expect rows == [
    (105, 404, 20), (108, 308, 148), (111, 212, 276), (114, 116, 404), (117, 20, 532),
    (216, 884, 532), (213, 788, 404), (210, 692, 276), (207, 596, 148), (204, 500, 20),
  ]
  expect tab.texts(css("{foil_after(1)} .label")) == ["105", "117", "216", "204"]
  expect start_lines(tab) == ["Starts at holes 105 and 204, where the ribs part."]

  closed = rows + [rows[0]]
  expect_near(measured(tab, foil_after(1), ".piece"), closed.map(as_point), 0.1)
  expect_near(measured(tab, the_map, ".piece"), closed.map(row => on_board(tab, row.0)), 0.1)
  expect rows_on(tab, the_map).has((102, 48, 536)) and rows_on(tab, the_map).has((201, -48, 536))
}

test "a fan of three has two pieces, even when it's folded away" {
  tab = open_fan()
  draw(tab, [(0, 500), (0, 1300)])
  tab.click("Trunk")
  expect tab.count(css(".paper")) == 8
  expect [1, 2].all(rib => rectangle_on(tab, foil_after(rib)) == (412, 548))
  expect holes_on(tab, foil_after(1)) == [108, 111, 114, 117, 216, 213, 210, 207]
  rows = rows_on(tab, foil_after(1))
  expect rows[0] == (108, 308, 20) and rows[7] == (207, 392, 48)
  expect holes_on(tab, foil_after(2)) == [208, 211, 214, 217, 316, 313, 310, 307]
  expect start_lines(tab) == [starts_at(108, 207), starts_at(208, 307)]

  plan = whole_plan(tab)
  tab.click("Fold away")
  wait(3s)
  expect whole_plan(tab) == plan
}

test "a shortened piece's two sides may lose different numbers of holes" {
  tab = open_lines([[(0, 500), (0, 1300)], [(0, 700), (480, 1340)]])
  expect rectangle_on(tab, foil_after(1)) == (412, 436)
  expect holes_on(tab, foil_after(1)) == [111, 114, 117, 216, 213, 210, 207]
  rows = rows_on(tab, foil_after(1))
  expect rows[0] == (111, 20, 20) and rows[6] == (207, 104, 32)
  expect start_lines(tab) == [starts_at(111, 207)]
}

test "ribs that cross before halfway get a shorter piece, and the other piece stays whole" {
  tab = open_lines([])
  draw(tab, [(500, 500), (800, 1300)])
  draw(tab, [(0, 500), (-600, 1300)])
  draw(tab, [(-400, 500), (200, 1300)])
  expect tab.count(css(".stay")) == 6 and tab.count(css(".paper")) == 10
  expect_notes(tab, [])
  expect tab.count(css(".blank")) == 2 and tab.count(css("{the_map} .piece")) == 2
  expect rectangle_on(tab, foil_after(1)) == (764, 440)
  expect holes_on(tab, foil_after(1)) == [114, 117, 120, 123, 126, 225, 222, 219, 216, 213]
  rows = rows_on(tab, foil_after(2))
  expect rows.size == 16 and rows[0] == (202, 20, 20)
  expect start_lines(tab) == [starts_at(114, 213)]
}

// Gaps that get no piece

const no_foil: Text = "No foil pattern between ribs 1 and 2: its outline crosses itself."

test "ribs that cross past halfway along one of them get no foil" {
  tab = open_lines([[(0, 500), (0, 1300)], [(-60, 380), (240, 780)]])
  expect tab.texts(css(".workshop .totals")) == ["16 strips · 4 stays · 28 fasteners · 5 sheets"]
  expect_notes(tab, [no_foil])
  expect tab.count(css(".piece, .blank")) == 0
}

test "a fan that's too narrow gets no foil, and one that's a little wider does" {
  set_time_limit(120s)
  tab = open_drawn([[(0, 500), (0, 900)], [(0, 500), (170, 860)]])
  expect_notes(tab, [no_foil])
  expect tab.count(css(".paper")) == 5

  tab.click("Undo")
  draw(tab, [(0, 500), (240, 820)])
  expect_notes(tab, [])
  expect tab.count(css(".paper")) == 6 and rectangle_on(tab, foil_after(1)) == (191, 197)
  expect holes_on(tab, foil_after(1)) == [108, 111, 210, 207]
}

test "a fan's ribs that arch apart get no foil" {
  set_time_limit(120s)
  arch: Places = [(0, 500), (200, 900), (500, 1000), (800, 850)]
  tab = open_drawn([arch, arch.map(((right, above)) => (-right, above))])
  expect_notes(tab, [no_foil])
  expect tab.texts(css(".workshop .totals")) == ["40 strips · 4 stays · 64 fasteners · 7 sheets"]
}

test "ribs that cross near their tips get no foil between them, and the other piece still prints" {
  tab = open_lines([
    [(100, 500), (-380, 1140)],
    [(-500, 500), (-20, 1140)],
    [(500, 500), (800, 1300)],
  ])
  expect_notes(tab, [no_foil])
  expect tab.count(css(".blank")) == 1 and tab.count(css("{the_map} .piece")) == 1
  expect rows_on(tab, foil_after(2))[0] == (202, 20, 20)
}

test "ribs whose sides lie along each other get no foil between them" {
  tab = open_lines([[(0, 500), (0, 1300)], [(120, 500), (120, 1300)], [(241, 500), (241, 1300)]])
  tab.click("Trunk")
  expect tab.texts(css(".stay .name")).all(name => name.ends_with("120.0 mm"))
  expect_notes(tab, [no_foil])
  expect rectangle_on(tab, foil_after(2)) == (41, 840)
}
