import test_tabs { BrowserTab, css, open_tab, wait }
import ./helpers/lines { Places, mark_on_board, upright }
import ./helpers/page { draw, open_drawn, open_lines, open_sketch, open_two_uprights }
import ./helpers/printed { boxes_on, expect_apart, is_inside }
import ./helpers/reading { bars, dashed_paths, fasteners, lattice, lines_in, read_point }

with test_tabs

const map = ".paper:has(.case)"

// Each row of a sheet's tables, as (hole, right, above).
fn rows_on(tab: BrowserTab, sheet: Str) -> List<(Int, Int, Int)> {
  cells = tab.texts(css("{sheet} .entry text")).map(cell => cell.to_int() else panic("not whole"))
  List.filled_by(cells.size / 3, i => (cells[3 * i], cells[3 * i + 1], cells[3 * i + 2]))
}

fn scale_on(tab: BrowserTab, sheet: Str) -> F64 {
  stated = tab.texts(css("{sheet} .caption"))[0].cut_text("scale 1:").1 else panic("no scale")
  F64(stated.cut(' ').0.to_int() else panic("the scale isn't whole"))
}

// Where a figure's points are in the model, going by its mark and the scale that it states.
fn measured(tab: BrowserTab, sheet: Str, selector: Str) -> List<Point> {
  moved = tab.attribute(css("{sheet} .mark"), "transform") else panic("there's no mark")
  (origin, scale) = (read_point(moved["translate(".size..moved.size - 1]), scale_on(tab, sheet))
  lines_in(tab, "{sheet} {selector}").flat_map(line => line.map(p => (p - origin) * scale))
}

fn expect_near(found: [Point], expected: [Point], within: F64) {
  expect found.size == expected.size
  for i, p in found { expect p.distance_to(expected[i]) <= within }
}

// Where the board has a hole, from the middle of the suitcase's bottom edge.
fn on_board(tab: BrowserTab, hole: Int) -> Point {
  fasteners(tab, hole / 100)[hole % 100 - 1] - mark_on_board
}

// The page and the map both say just these things of missing foil.
fn expect_notes(tab: BrowserTab, notes: [Text]) {
  expect tab.texts(css(".no-foil")) == notes and tab.texts(css("{map} .note"))[1..] == notes
}

fn foil_after(rib: Int) -> Text {
  ".sheet[aria-label^='Foil between ribs {rib} and {rib + 1} ']"
}

// What the sheets of foil say below their legends.
fn start_lines(tab: BrowserTab) -> List<Text> { tab.texts(css(".sheet:has(.blank) .note ~ .note")) }

fn starts_at(first: Int, next: Int) -> Text {
  "Starts at holes {first} and {next}, where the ribs part."
}

fn rectangle_on(tab: BrowserTab, sheet: Str) -> (Int, Int) {
  numbers = tab.texts(css("{sheet} .caption"))[0].words().list().filter_map(word => word.to_int())
  (numbers[0], numbers[1])
}

fn as_point(row: (Int, Int, Int)) -> Point { point(F64(row.1), -F64(row.2)) }

test "the map lists two upright ribs' free holes" {
  tab = open_two_uprights()
  expect rows_on(tab, map) == [
    (101, -360, 500), (102, -240, 500), (116, -360, 1300), (117, -240, 1300),
    (201, 240, 500), (202, 360, 500), (216, 240, 1300), (217, 360, 1300),
  ]

  // It's 1300 mm high, which at 1:8 would be more than there's room for.
  expect scale_on(tab, map) == 9.0
  expect_near(
    measured(tab, map, ".case"),
    [(-275.0, 0.0), (275.0, 0.0), (275.0, -350.0), (-275.0, -350.0), (-275.0, 0.0)].map(
      ((x, y)) => point(x, y)
    ),
    0.1,
  )
}

test "holes that are left of the mark and below it are negative" {
  tab = open_lines([[(-400, -20), (-1200, -20)]])
  expect rows_on(tab, map)
    == [(101, -400, -80), (102, -400, 40), (116, -1200, -80), (117, -1200, 40)]
}

test "the map has the moth's third rib" {
  set_time_limit(120s)
  expect rows_on(open_sketch("Moth"), map)[8..12]
    == [(301, -114, 518), (302, -66, 522), (361, -871, 1346), (362, -868, 1394)]
}

test "a fern that won't fit still has a map, but no foil" {
  set_time_limit(120s)
  tab = open_sketch("Fern")
  tab.click("Lunch box")
  rows = rows_on(tab, map)
  expect rows.size == 4 and rows[0] == (101, -568, 367) and rows[3] == (159, 17, 912)
  expect_notes(tab, ["A lone rib has no foil pattern."])
  expect tab.count(css(".piece, .blank")) == 0
}

test "the map draws and lists each rib where the board has it, and numbers its tip" {
  set_time_limit(120s)
  tab = open_sketch(each("Lily", "Comet", "Fern"))
  ribs = tab.count(css(".lattice"))
  rows = rows_on(tab, map)
  expect rows.map(row => "{row.0}") == tab.texts(css(".stay .hole-number"))
  expect_near(rows.map(as_point), rows.map(row => on_board(tab, row.0)), 0.72)
  expect_near(measured(tab, map, ".dots"), rows.map(as_point), 0.1)

  var ends = List<Point>()
  for rib in 1..=ribs {
    backs = bars(tab, "{lattice(rib)} .back")
    for i, front in bars(tab, "{lattice(rib)} .front") {
      ends.extend([front.0, front.1, backs[i].0, backs[i].1].map(p => p - mark_on_board))
    }

    tip = ends[ends.size - 1].toward(ends[ends.size - 3], 0.5)
    expect_near(measured(tab, map, "path:nth-child({rib} of .leader)")[..1], [tip], 0.1)
  }

  expect_near(measured(tab, map, ".bars"), ends, 0.1)
  expect tab.texts(css("{map} .label")) == List.filled_by(ribs, i => "{i + 1}")
}

test "the foil between two upright ribs goes up one and down the other" {
  tab = open_two_uprights()
  expect tab.texts(css(".sheet:has(.blank) :is(.title, .caption)")) == [
    "Foil between ribs 1 and 2 · sheet 5 of 6",
    "Lines That Fold Away · start from 520 × 840 mm of foil · scale 1:6",
  ]
  expect rows_on(tab, foil_after(1)) == [
    (102, 20, 20), (105, 20, 180), (108, 20, 340), (111, 20, 500), (114, 20, 660), (117, 20, 820),
    (216, 500, 820), (213, 500, 660), (210, 500, 500), (207, 500, 340), (204, 500, 180),
    (201, 500, 20),
  ]
  expect tab.texts(css("{foil_after(1)} .label")) == ["102", "117", "216", "201"]
  expect_notes(tab, [])
}

test "the moth has five pieces, whatever is pulled, and they follow its suitcase" {
  set_time_limit(120s)
  tab = open_sketch("Moth")
  rows = rows_on(tab, foil_after(3))
  expect tab.count(css(".blank")) == 5 and rectangle_on(tab, foil_after(3)) == (1777, 912)
  expect rows.size == 42 and rows[0] == (302, 822, 20) and rows[21] == (461, 1756, 892)
  expect tab.count(css(".paper")) == 18 and not tab.screen().contains("Starts at")

  plan = whole_plan(tab)
  tab.click("Fold away")
  wait(1s)
  expect whole_plan(tab) == plan
  wait(2s)
  expect whole_plan(tab) == plan
  for _ in 0..40 { tab.press_in("Handle of rib 3", "up") }
  expect tab.count(css(".stop.stretched")) == 1 and whole_plan(tab) == plan

  tab.click("Trunk")
  expect rows_on(tab, foil_after(3)).size == 26
}

// Every word and number after the strips, and the map's ribs.
fn whole_plan(tab: BrowserTab) -> List<Text> {
  tab.texts(css(".paper:not(:has(.strip))"))
    + [tab.attribute(css("{map} .bars"), "d") else panic("no map")]
}

test "each piece lists and draws its holes where the board has them, with 20 mm to spare" {
  set_time_limit(120s)
  tab = open_sketch(each("Lily", "Moth", "Comet"))
  for rib in 1..tab.count(css(".lattice")) {
    (sheet, rows) = (foil_after(rib), rows_on(tab, foil_after(rib)))
    rights = List.filled_by(fasteners(tab, rib).size / 3 + 1, i => 100 * rib + 3 * i + 2)
    lefts = List.filled_by(fasteners(tab, rib + 1).size / 3 + 1, i => 100 * rib + 3 * i + 101)
    expect rows.map(row => row.0) == rights + lefts.reversed()

    holes = rows.map(row => on_board(tab, row.0))
    (low, high) = plane.bounds(holes)
    (width, height) = rectangle_on(tab, sheet)
    expect 39.99 <= F64(width) - (high.x - low.x) < 41.01
    expect 39.99 <= F64(height) - (high.y - low.y) < 41.01
    listed = rows.map(as_point)
    expect_near(listed, holes.map(p => p - point(low.x - 20.0, high.y + 20.0)), 0.72)

    expect_near(measured(tab, sheet, ".piece"), listed + [listed[0]], 0.1)
    expect_near(measured(tab, sheet, ".blank")[2..3], [point(F64(width), -F64(height))], 0.1)
    expect_near(measured(tab, map, "path:nth-child({rib} of .piece)"), holes + [holes[0]], 0.82)
  }
}

const no_foil: Text = "No foil pattern between ribs 1 and 2: its outline crosses itself."

fn holes_on(tab: BrowserTab, sheet: Str) -> List<Int> { rows_on(tab, sheet).map(row => row.0) }

fn open_fan() -> BrowserTab {
  open_lines([[(0, 500), (-480, 1140)], [(0, 500), (480, 1140)]])
}

fn rectangles(tab: BrowserTab) -> List<(Int, Int)> {
  List.filled_by(tab.count(css(".lattice")) - 1, i => rectangle_on(tab, foil_after(i + 1)))
}

test "a fan's piece starts where its ribs part, and the map draws it" {
  tab = open_fan()
  expect tab.texts(css(".workshop .totals")) == ["20 strips · 4 stays · 34 fasteners · 6 sheets"]
  expect_notes(tab, [])
  expect tab.texts(css("{foil_after(1)} .title")) == ["Foil between ribs 1 and 2 · sheet 5 of 6"]
  expect rectangle_on(tab, foil_after(1)) == (904, 552)
  rows = rows_on(tab, foil_after(1))
  expect rows == [
    (105, 404, 20), (108, 308, 148), (111, 212, 276), (114, 116, 404), (117, 20, 532),
    (216, 884, 532), (213, 788, 404), (210, 692, 276), (207, 596, 148), (204, 500, 20),
  ]
  expect tab.texts(css("{foil_after(1)} .label")) == ["105", "117", "216", "204"]
  expect start_lines(tab) == ["Starts at holes 105 and 204, where the ribs part."]

  closed = rows + [rows[0]]
  expect_near(measured(tab, foil_after(1), ".piece"), closed.map(as_point), 0.1)
  expect_near(measured(tab, map, ".piece"), closed.map(row => on_board(tab, row.0)), 0.1)
  expect rows_on(tab, map).has((102, 48, 536)) and rows_on(tab, map).has((201, -48, 536))
}

test "a fan of three has two pieces, even when it's folded away" {
  tab = open_fan()
  draw(tab, [(0, 500), (0, 1300)])
  tab.click("Trunk")
  expect tab.count(css(".paper")) == 8
  expect [1, 2].all(rib => rectangle_on(tab, foil_after(rib)) == (412, 548))
  expect holes_on(tab, foil_after(1)) == [108, 111, 114, 117, 216, 213, 210, 207]
  rows = rows_on(tab, foil_after(1))
  expect rows[0] == (108, 308, 20) and rows[7] == (207, 392, 48)
  expect holes_on(tab, foil_after(2)) == [208, 211, 214, 217, 316, 313, 310, 307]
  expect start_lines(tab) == [starts_at(108, 207), starts_at(208, 307)]

  plan = whole_plan(tab)
  tab.click("Fold away")
  wait(3s)
  expect whole_plan(tab) == plan
}

test "a fan's rib that ends nearer the mark still has its root on the fan's spot" {
  set_time_limit(120s)
  tab = open_drawn([(520, 600), (0, 1500), (520, 1200)].map(tip => [(0, 900), tip]))
  expect rows_on(tab, map).has((301, 22, 939)) and rows_on(tab, map).has((317, 497, 561))
  expect rectangles(tab) == [(493, 542), (456, 562)]
  expect start_lines(tab)[1] == starts_at(205, 304)

  // No handle is in the way of the next line.
  draw(tab, [(0, 900), (-520, 1200)])
  expect tab.count(css(".lattice")) == 4

  draw(tab, [(0, 900), (100, 400)])
  expect rows_on(tab, map).has((501, 31, 906)) and tab.count(css(".blank")) == 4
  expect tab.texts(css(".workshop .totals")) == ["76 strips · 10 stays · 124 fasteners · 12 sheets"]
}

test "a fan's short outer rib comes last, so that foil joins neighbors" {
  set_time_limit(120s)
  tab = open_drawn([(400, 560), (0, 1400), (700, 1200)].map(tip => [(0, 500), tip]))
  expect tab.texts(css(".make-up")).map(text => text[..7]) == ["7 pairs", "7 pairs", "3 pairs"]
  expect rectangles(tab) == [(656, 813), (541, 614)]
  expect holes_on(tab, foil_after(2)) == [208, 211, 214, 217, 220, 223, 310, 307]
}

test "a short upright stays between two long ones, from whichever end they're drawn" {
  set_time_limit(120s)
  lines: List<Places> = [
    [(1000, 300), (1000, 1500)],
    [(600, 300), (600, 1500)],
    [(800, 1000), (800, 1500)],
  ]
  tab = open_drawn(if each(true, false) { lines } else { lines.map(line => line.reversed()) })
  expect rows_on(tab, map).has((101, 550, 300)) and rows_on(tab, map).has((201, 753, 1000))
  expect rectangles(tab) == [(144, 1243), (144, 1243)]
}

test "level ribs that run to the right are numbered from the top" {
  set_time_limit(120s)
  tab = open_drawn([
    [(-600, 600), (610, 600)],
    [(-610, 1000), (600, 1000)],
    [(-600, 1400), (610, 1400)],
  ])
  expect rows_on(tab, map).has((101, -600, 1450)) and rows_on(tab, map).has((201, -610, 1050))
  expect rectangles(tab) == [(1260, 340), (1260, 340)] and tab.count(css(".paper")) == 11
}

test "ribs that are 13° apart go by their sides, and ribs that are 15° apart by their middles" {
  set_time_limit(120s)
  (tip, upright_rib) = each(((895, 1400), 1), ((905, 1400), 2))
  both: List<Places> = [[(600, 300), (600, 1100)], [(800, 1000), tip]]
  tab = open_drawn(if each(true, false) { both } else { both.reversed() })
  expect tab.count(css(".lattice")) == 2
  expect dashed_paths(tab)[upright_rib - 1].starts_with("M1800.00 1260.00L")
}

test "the two sides may lose different numbers of holes" {
  tab = open_lines([[(0, 500), (0, 1300)], [(0, 700), (480, 1340)]])
  expect rectangle_on(tab, foil_after(1)) == (412, 436)
  expect holes_on(tab, foil_after(1)) == [111, 114, 117, 216, 213, 210, 207]
  rows = rows_on(tab, foil_after(1))
  expect rows[0] == (111, 20, 20) and rows[6] == (207, 104, 32)
  expect start_lines(tab) == [starts_at(111, 207)]
}

test "ribs that cross past halfway along one of them get no foil" {
  tab = open_lines([[(0, 500), (0, 1300)], [(-60, 380), (240, 780)]])
  expect tab.texts(css(".workshop .totals")) == ["16 strips · 4 stays · 28 fasteners · 5 sheets"]
  expect_notes(tab, [no_foil])
  expect tab.count(css(".piece, .blank")) == 0
}

test "a fan's ribs that arch apart get no foil" {
  set_time_limit(120s)
  arch: Places = [(0, 500), (200, 900), (500, 1000), (800, 850)]
  tab = open_drawn([arch, arch.map(((right, above)) => (-right, above))])
  expect_notes(tab, [no_foil])
  expect tab.texts(css(".workshop .totals")) == ["40 strips · 4 stays · 64 fasteners · 7 sheets"]
}

test "a fan that's too narrow gets no foil, and one that's a little wider does" {
  set_time_limit(120s)
  tab = open_drawn([[(0, 500), (0, 900)], [(0, 500), (170, 860)]])
  expect_notes(tab, [no_foil])
  expect tab.count(css(".paper")) == 5

  tab.click("Undo")
  draw(tab, [(0, 500), (240, 820)])
  expect_notes(tab, [])
  expect tab.count(css(".paper")) == 6 and rectangle_on(tab, foil_after(1)) == (191, 197)
  expect holes_on(tab, foil_after(1)) == [108, 111, 210, 207]
}

test "ribs that cross before halfway get a shorter piece, and the other piece stays whole" {
  tab = open_lines([])
  draw(tab, [(500, 500), (800, 1300)])
  draw(tab, [(0, 500), (-600, 1300)])
  draw(tab, [(-400, 500), (200, 1300)])
  expect tab.count(css(".stay")) == 6 and tab.count(css(".paper")) == 10
  expect_notes(tab, [])
  expect tab.count(css(".blank")) == 2 and tab.count(css("{map} .piece")) == 2
  expect rectangle_on(tab, foil_after(1)) == (764, 440)
  expect holes_on(tab, foil_after(1)) == [114, 117, 120, 123, 126, 225, 222, 219, 216, 213]
  rows = rows_on(tab, foil_after(2))
  expect rows.size == 16 and rows[0] == (202, 20, 20)
  expect start_lines(tab) == [starts_at(114, 213)]
}

test "ribs that cross near their tips get no foil between them, and the other piece still prints" {
  tab = open_lines([
    [(100, 500), (-380, 1140)],
    [(-500, 500), (-20, 1140)],
    [(500, 500), (800, 1300)],
  ])
  expect_notes(tab, [no_foil])
  expect tab.count(css(".blank")) == 1 and tab.count(css("{map} .piece")) == 1
  expect rows_on(tab, foil_after(2))[0] == (202, 20, 20)
}

test "ribs whose sides lie along each other get no foil between them" {
  tab = open_lines([[(0, 500), (0, 1300)], [(120, 500), (120, 1300)], [(241, 500), (241, 1300)]])
  tab.click("Trunk")
  expect tab.texts(css(".stay .name")).all(name => name.ends_with("120.0 mm"))
  expect_notes(tab, [no_foil])
  expect rectangle_on(tab, foil_after(2)) == (41, 840)
}

test "Clear leaves no sheet and no word about foil, and Undo brings the plan back" {
  set_time_limit(120s)
  tab = open_sketch(each("Moth", "Fern"))
  plan = whole_plan(tab)
  expect tab.has_text(css("main"), "foil") and tab.is_enabled(css(".workshop button"))
  tab.click("Clear")
  expect tab.count(css(".paper")) == 0 and not tab.screen().lower_ascii().contains("foil")
  expect tab.is_disabled(css(".workshop button")) and tab.is_disabled(css(".panel .row button"))
  expect tab.texts(css(".workshop .totals")) == ["0 strips · 0 stays · 0 fasteners · 0 sheets"]
  tab.click("Undo")
  expect whole_plan(tab) == plan
}

test "where tips meet, each rib's number points to a part that's plainly its own" {
  tab = open_lines([[(-800, 500), (0, 1300)], [(0, 500), (0, 1300)], [(800, 500), (0, 1300)]])
  for rib in 1..=3 {
    pointed = measured(tab, map, "path:nth-child({rib} of .leader)")[0] + mark_on_board
    for other in 1..=3 {
      nearest = fasteners(tab, other).map(p => p.distance_to(pointed)).min() else panic("no joints")
      expect if other == rib { nearest < 0.1 } else { nearest > 100.0 }
    }
  }
}

// All the words on each sheet of the plan are large enough to read, on the paper, and clear of the
// other words and of the lines.
fn expect_plan_legible(tab: BrowserTab) {
  tab.set_printing(true)
  for sheet in tab.count(css(".paper:has(.strip)")) + 1..=tab.count(css(".paper")) {
    paper = ".paper:nth-child({sheet})"
    (whole, words) = (boxes_on(tab, sheet, ".sheet")[0], boxes_on(tab, sheet, "text"))
    expect boxes_on(tab, sheet, "text, path, rect, circle").all(box => is_inside(box, whole))
    expect words.all(box => box.height > 2.3)
    expect_apart(words + boxes_on(tab, sheet, ".ruler, .mark, .hole-table path"))
    if tab.count(css("{paper} .figure")) == 0 { continue }

    expect_apart(
      boxes_on(tab, sheet, ".title, .caption, .ruler-label, .note, .figure, .hole-table")
    )
    drawn = "{paper} .figure > path:not(.dots)"
    lines = List
      .filled_by(
        tab.count(css(drawn)),
        i => "{paper} .figure > :nth-child({i + 1} of path:not(.dots))",
      )
      .flat_map(path => lines_in(tab, path))
    for box in boxes_on(tab, sheet, ".label") {
      // The figure's corner is 1 mm in from the sheet's, and below its heading.
      middle = point(box.x + box.width / 2.0 - 1.0, box.y + box.height / 2.0 - 16.0)
      expect middle.distance_from_any(lines) > point(box.width, box.height).squared().sqrt() / 2.0
    }
  }
}

test "the plan for nine ribs of 32 pairs is legible" {
  set_time_limit(240s)
  tab = open_lines(List.filled_by(9, i => upright(250 * i - 1000, 160, 1440)))
  tab.type("Width", "540")
  expect tab.texts(css(".workshop .totals"))
    == ["576 strips · 18 stays · 882 fasteners · 30 sheets"]
  expect rows_on(tab, map).size == 36 and rows_on(tab, foil_after(8)).size == 66
  expect_plan_legible(tab)
}

test "the map is legible with nine ribs that meet, and eight pieces that can't be cut" {
  set_time_limit(240s)
  tab = open_lines(List.filled_by(9, i => [(250 * i - 1000, 160), (0, 1440)]))
  expect tab.count(css(".no-foil")) == 8 and tab.count(css(".label")) == 9
  expect_plan_legible(tab)
}

test "the plan for a fan of nine ribs of 32 pairs is legible" {
  set_time_limit(240s)
  tips = List.filled_by(9, i => plane.direction(F64(17 * i - 158).to_radians()) * 1282.0)
  tab = open_lines(tips.map(tip => [
    (0, 160),
    (plane.nearest_whole(tip.x), 160 - plane.nearest_whole(tip.y)),
  ]))
  tab.type("Width", "540")
  expect tab.texts(css(".workshop .totals"))
    == ["576 strips · 18 stays · 882 fasteners · 30 sheets"]
  expect start_lines(tab) == List.filled_by(8, i => starts_at(100 * i + 111, 100 * i + 210))
  expect_plan_legible(tab)
}

// At 1:7, this piece would fill the room that a sheet has with just its legend.
test "a tall piece is drawn smaller, to stay clear of the line about where it starts" {
  set_time_limit(120s)
  tab = open_lines([[(0, 100), (0, 1440)], [(0, 100), (480, 740)]])
  expect 1080 <= rectangle_on(tab, foil_after(1)).1 <= 1110 and scale_on(tab, foil_after(1)) == 8.0
  expect start_lines(tab) == [starts_at(108, 207)]
  expect_plan_legible(tab)
}

test "a sketch's plan is legible" {
  set_time_limit(240s)
  expect_plan_legible(open_sketch(each("Moth", "Fern")))
}
