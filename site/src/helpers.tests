// Ways for page tests to use the board, and to read its drawing back.
import test_tabs { BoundingBox, BrowserTab, css, open_tab, wait }
import ./plane { Point, point }

// Moves the pointer to a place on the board, given in millimeters.
pub fn point_at(tab: BrowserTab, x: F64, y: F64) { tab.point_at(css(".board"), x, y) }

pub fn drag(tab: BrowserTab, from: Point, to: Point) {
  point_at(tab, from.x, from.y)
  tab.pointer_down()
  point_at(tab, to.x, to.y)
  tab.pointer_up()
}

// Draws a line with the mouse, in one jump from each place to the next, and waits for its rib to
// open. Places are (right, above) from the map's mark.
pub fn draw(tab: BrowserTab, places: [(Int, Int)]) {
  for index, (right, above) in places {
    point_at(tab, F64(1200 + right), F64(1560 - above))
    if index == 0 { tab.pointer_down() }
  }

  tab.pointer_up()
  wait(3s)
}

pub fn open_drawn(lines: [List<(Int, Int)>]) -> BrowserTab {
  tab = open_lines([])
  for places in lines { draw(tab, places) }
  tab
}

// The page, with one straight rib that runs 800 mm up from (500, 1000).
pub fn open_straight_rib() -> BrowserTab {
  open_drawing(`[{"dots":[{"x":500,"y":1000},{"x":500,"y":200}]}]`)
}

// A short straight stroke, as it's saved.
pub fn upright(x: Int) -> Text {
  "\{\"dots\":[\{\"x\":{x},\"y\":900},\{\"x\":{x},\"y\":600}]}"
}

// A zigzag takes the shortest bars, with pivots that are far off center both ways.
pub fn open_zigzag() -> BrowserTab {
  dots = List.filled_by(7, i => "\{\"x\":{900 + i % 2 * 120},\"y\":{1200 - i * 60}}")
  open_drawing("[\{\"dots\":[{dots.join(",")}]}]")
}

pub fn open_drawing(strokes: Str) -> BrowserTab {
  tab = open_tab("/")
  tab.store(:local, "strokes", strokes)
  tab.reload()
  tab.set_frame_rate(4)
  wait(4s)
  tab
}

// Straight lines from (right, above) to (right, above), measured from the map's mark.
pub fn open_lines(lines: [((Int, Int), (Int, Int))]) -> BrowserTab {
  strokes = lines.map(((from, to)) => "\{\"dots\":[{saved_dot(from)},{saved_dot(to)}]}")
  open_drawing("[{strokes.join(",")}]")
}

fn saved_dot(at: (Int, Int)) -> Text { "\{\"x\":{1200 + at.0},\"y\":{1560 - at.1}}" }

pub fn open_two_uprights() -> BrowserTab {
  open_lines([((-300, 500), (-300, 1300)), ((300, 500), (300, 1300))])
}

pub fn open_sketch(label: Str) -> BrowserTab {
  tab = open_straight_rib()
  tab.click(label)
  wait(3s)
  tab
}

// The selector of a rib's bars and fasteners. The suitcase and the foil are drawn first.
pub fn lattice(rib: Int) -> Text { ".board > g:nth-of-type({rib + 2})" }

// A rib's fasteners, from its root to its tip.
pub fn fasteners(tab: BrowserTab, rib: Int) -> List<Point> {
  path = tab.attribute(css("{lattice(rib)} .fasteners"), "d") else panic("there's no such rib")
  path[1..].replace("h0", "").split('M').list().map(read_point)
}

// The lines on the board, as their paths.
pub fn lines(tab: BrowserTab) -> List<Text> {
  List.filled_by(
    tab.count(css(".sketch")),
    i => tab.attribute(css("path:nth-child({i + 1} of .sketch)"), "d") else panic("no path"),
  )
}

// How far each rib is pulled, in percent.
pub fn pulls(tab: BrowserTab) -> List<F64> {
  List.filled_by(
    tab.count(css(".handle")),
    i => number_in(tab, "g:nth-child({i + 1} of .handle)", "aria-valuenow"),
  )
}

pub fn number_in(tab: BrowserTab, selector: Str, attribute: Str) -> F64 {
  tab.attribute(css(selector), attribute)?.to_float() else panic("{selector} has no {attribute}")
}

// A strip as it's printed: its holes' numbers, and how far along it they are.
pub data Printed { numbers: List<Int>, along: List<F64>, is_front: Bool }

pub fn printed_strips(tab: BrowserTab) -> List<Printed> {
  var found = List<Printed>()
  for sheet in 1..=tab.count(css(".paper")) {
    for place in 1..=tab.count(css(".paper:nth-child({sheet}) .strip")) {
      strip = ".paper:nth-child({sheet}) .sheet > g:nth-of-type({place})"
      found.push(Printed {
        numbers: tab.texts(css("{strip} .hole-number")).filter_map(text => text.to_int()),
        along: List.filled_by(3, i => number_in(tab, "{strip} circle:nth-of-type({i + 1})", "cx")),
        is_front: tab.count(css("{strip} .front")) == 1,
      })
    }
  }

  found
}

// The two ends of each bar in the one path that has this selector.
pub fn bars(tab: BrowserTab, selector: Str) -> List<(Point, Point)> {
  path = tab.attribute(css(selector), "d") else panic("there's no such path")
  path[1..].split('M').list().map(bar => {
    ends = bar.split('L').list().map(read_point)
    (ends[0], ends[1])
  })
}

// The furthest that two lines get from each other. It measures from every corner and every half
// millimeter between, so it's right to within 0.25 mm.
pub fn furthest_apart(a: [Point], b: [Point]) -> F64 {
  max(furthest_from(a, b), furthest_from(b, a))
}

fn furthest_from(line: [Point], other: [Point]) -> F64 {
  places = line + plane.divide(line, (plane.length_of(line) * 2.0).to_int_clamped(0, 99_999) + 1)
  places.map(p => p.distance_from(other)).max() else panic("a line has points")
}

// Where a steady pointer is seen on its way through some corners, in steps of at most `step`.
pub fn in_steps(corners: [Point], step: F64) -> List<Point> {
  var moves: List<Point> = [corners[0]]
  for i in 1..corners.size {
    leg = corners[i - 1..=i]
    moves.extend(
      plane.divide(leg, (plane.length_of(leg) / step).ceil().to_int_clamped(1, 9999))[1..]
    )
  }

  moves
}

pub fn read_point(text: Str) -> Point {
  (x, y) = text.cut(' ')
  point(x.to_float() else panic("no x"), y?.to_float() else panic("no y"))
}

// Where each match is on a printed sheet, in millimeters from the sheet's top left corner.
pub fn boxes_on(tab: BrowserTab, sheet: Int, selector: Str) -> List<BoundingBox> {
  paper = ".paper:nth-child({sheet})"
  (origin, scale) = (tab.bounding_box(css("{paper} .sheet")), 25.4 / 96.0)
  tab.bounding_boxes(css("{paper} :is({selector})")).map(box => BoundingBox {
    x: (box.x - origin.x) * scale,
    y: (box.y - origin.y) * scale,
    width: box.width * scale,
    height: box.height * scale,
  })
}

pub fn is_inside(inner: BoundingBox, outer: BoundingBox) -> Bool {
  outer.x <= inner.x
    and inner.x + inner.width <= outer.x + outer.width
    and outer.y <= inner.y
    and inner.y + inner.height <= outer.y + outer.height
}

pub fn expect_apart(boxes: [BoundingBox]) {
  for i, box in boxes {
    expect boxes[..i].filter(earlier => earlier.overlaps(box)) == []
  }
}
