import test_tabs { BrowserTab, css, open_tab, wait }
import ./helpers {
  bars, boxes_on, expect_apart, fasteners, is_inside, lattice, open_lines, open_sketch,
  open_two_uprights, read_point,
}

with test_tabs

const map = ".paper:has(.case)"

// Each row of a sheet's tables, as (hole, right, above).
fn rows_on(tab: BrowserTab, sheet: Str) -> List<(Int, Int, Int)> {
  cells = tab.texts(css("{sheet} .entry text")).map(cell => cell.to_int() else panic("not whole"))
  List.filled_by(cells.size / 3, i => (cells[3 * i], cells[3 * i + 1], cells[3 * i + 2]))
}

fn scale_on(tab: BrowserTab, sheet: Str) -> F64 {
  stated = tab.texts(css("{sheet} .caption"))[0].cut_text("scale 1:").1 else panic("no scale")
  F64(stated.cut(' ').0.to_int() else panic("the scale isn't whole"))
}

// The corners of the one path that has this selector.
fn corners(tab: BrowserTab, selector: Str) -> List<Point> {
  path = tab.attribute(css(selector), "d") else panic("there's no such path")
  path[1..].replace("h0", "").replace("M", "L").split('L').list().map(read_point)
}

// Where a figure's points are in the model, going by its mark and the scale that it states.
fn measured(tab: BrowserTab, sheet: Str, selector: Str) -> List<Point> {
  moved = tab.attribute(css("{sheet} .mark"), "transform") else panic("there's no mark")
  (mark, scale) = (read_point(moved["translate(".size..moved.size - 1]), scale_on(tab, sheet))
  corners(tab, "{sheet} {selector}").map(p => (p - mark) * scale)
}

fn expect_near(found: [Point], expected: [Point], within: F64) {
  expect found.size == expected.size
  for i, p in found { expect p.distance_to(expected[i]) <= within }
}

// Where the board has a hole, from the middle of the suitcase's bottom edge.
fn on_board(tab: BrowserTab, hole: Int) -> Point {
  fasteners(tab, hole / 100)[hole % 100 - 1] - point(1200.0, 1560.0)
}

fn as_point(row: (Int, Int, Int)) -> Point { point(F64(row.1), -F64(row.2)) }

test "the map lists two upright ribs' free holes" {
  tab = open_two_uprights()
  expect rows_on(tab, map) == [
    (101, -360, 500), (102, -240, 500), (116, -360, 1300), (117, -240, 1300),
    (201, 240, 500), (202, 360, 500), (216, 240, 1300), (217, 360, 1300),
  ]

  // It's 1300 mm high, which at 1:8 would be more than there's room for.
  expect scale_on(tab, map) == 9.0
  expect_near(
    measured(tab, map, ".case"),
    [(-275.0, 0.0), (275.0, 0.0), (275.0, -350.0), (-275.0, -350.0), (-275.0, 0.0)].map(
      ((x, y)) => point(x, y)
    ),
    0.1,
  )
}

test "holes that are left of the mark and below it are negative" {
  tab = open_lines([((-400, -20), (-1200, -20))])
  expect rows_on(tab, map)
    == [(101, -400, -80), (102, -400, 40), (116, -1200, -80), (117, -1200, 40)]
}

test "the map has the moth's third rib" {
  set_time_limit(120s)
  expect rows_on(open_sketch("Moth"), map)[8..12]
    == [(301, -114, 518), (302, -66, 522), (361, -871, 1346), (362, -868, 1394)]
}

test "a fern that won't fit still has a map" {
  set_time_limit(120s)
  tab = open_sketch("Fern")
  tab.click("Lunch box")
  rows = rows_on(tab, map)
  expect rows.size == 4 and rows[0] == (101, -568, 367) and rows[3] == (159, 17, 912)
}

test "the map draws and lists each rib where the board has it, and numbers its tip" {
  set_time_limit(120s)
  tab = open_sketch(each("Lily", "Comet", "Fern"))
  ribs = tab.count(css(".lattice"))
  rows = rows_on(tab, map)
  expect rows.map(row => "{row.0}") == tab.texts(css(".stay .hole-number"))
  expect_near(rows.map(as_point), rows.map(row => on_board(tab, row.0)), 0.72)
  expect_near(measured(tab, map, ".dots"), rows.map(as_point), 0.1)

  var ends = List<Point>()
  for rib in 1..=ribs {
    backs = bars(tab, "{lattice(rib)} .back")
    for i, front in bars(tab, "{lattice(rib)} .front") {
      ends.extend([front.0, front.1, backs[i].0, backs[i].1].map(p => p - point(1200.0, 1560.0)))
    }

    tip = ends[ends.size - 1].toward(ends[ends.size - 3], 0.5)
    expect_near(measured(tab, map, "path:nth-child({rib} of .leader)")[..1], [tip], 0.1)
  }

  expect_near(measured(tab, map, ".bars"), ends, 0.1)
  expect tab.texts(css("{map} .label")) == List.filled_by(ribs, i => "{i + 1}")
}
