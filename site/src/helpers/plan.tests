// Ways to read the map and the foil patterns back.
import test_tabs { BrowserTab, css }
import ../plane { Point, point }
import ./lines { mark_on_board }
import ./reading { fasteners, lines_in, read_point }

// These two are selectors for a sheet.
pub const the_map = ".paper:has(.case)"

pub fn foil_after(rib: Int) -> Text {
  ".sheet[aria-label^='Foil between ribs {rib} and {rib + 1} ']"
}

// Each row of a sheet's tables, as (hole, right, above).
pub fn rows_on(tab: BrowserTab, sheet: Str) -> List<(Int, Int, Int)> {
  cells = tab.texts(css("{sheet} .entry text")).map(cell => cell.to_int() else panic("not whole"))
  List.filled_by(cells.size / 3, i => (cells[3 * i], cells[3 * i + 1], cells[3 * i + 2]))
}

pub fn holes_on(tab: BrowserTab, sheet: Str) -> List<Int> { rows_on(tab, sheet).map(row => row.0) }

pub fn as_point(row: (Int, Int, Int)) -> Point { point(F64(row.1), -F64(row.2)) }

pub fn scale_on(tab: BrowserTab, sheet: Str) -> F64 {
  stated = tab.texts(css("{sheet} .caption"))[0].cut_text("scale 1:").1 else panic("no scale")
  F64(stated.cut(' ').0.to_int() else panic("the scale isn't whole"))
}

// Where a figure's points are in the model, going by its mark and the scale that it states.
pub fn measured(tab: BrowserTab, sheet: Str, selector: Str) -> List<Point> {
  moved = tab.attribute(css("{sheet} .mark"), "transform") else panic("there's no mark")
  (origin, scale) = (read_point(moved["translate(".size..moved.size - 1]), scale_on(tab, sheet))
  lines_in(tab, "{sheet} {selector}").flat_map(line => line.map(p => (p - origin) * scale))
}

// Where the board has a hole, from the middle of the suitcase's bottom edge.
pub fn on_board(tab: BrowserTab, hole: Int) -> Point {
  fasteners(tab, hole / 100)[hole % 100 - 1] - mark_on_board
}

pub fn expect_near(found: [Point], expected: [Point], within: F64) {
  expect found.size == expected.size
  for i, p in found { expect p.distance_to(expected[i]) <= within }
}

pub fn rectangle_on(tab: BrowserTab, sheet: Str) -> (Int, Int) {
  numbers = tab.texts(css("{sheet} .caption"))[0].words().list().filter_map(word => word.to_int())
  (numbers[0], numbers[1])
}

pub fn rectangles(tab: BrowserTab) -> List<(Int, Int)> {
  List.filled_by(tab.count(css(".lattice")) - 1, i => rectangle_on(tab, foil_after(i + 1)))
}

// What the sheets of foil say below their legends.
pub fn start_lines(tab: BrowserTab) -> List<Text> {
  tab.texts(css(".sheet:has(.blank) .note ~ .note"))
}

pub fn starts_at(first: Int, next: Int) -> Text {
  "Starts at holes {first} and {next}, where the ribs part."
}

// The page and the map both say just these things of missing foil.
pub fn expect_notes(tab: BrowserTab, notes: [Text]) {
  expect tab.texts(css(".no-foil")) == notes and tab.texts(css("{the_map} .note"))[1..] == notes
}

// Every word and number after the strips, and the map's ribs.
pub fn whole_plan(tab: BrowserTab) -> List<Text> {
  tab.texts(css(".paper:not(:has(.strip))"))
    + [tab.attribute(css("{the_map} .bars"), "d") else panic("no map")]
}
