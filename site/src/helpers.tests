// Ways for page tests to use the board, and to read its drawing back.
import test_tabs { BrowserTab, css, open_tab, wait }
import ./plane { Point, point }

// Moves the pointer to a place on the board, given in millimeters.
pub fn point_at(tab: BrowserTab, x: F64, y: F64) { tab.point_at(css(".board"), x, y) }

pub fn drag(tab: BrowserTab, from: Point, to: Point) {
  point_at(tab, from.x, from.y)
  tab.pointer_down()
  point_at(tab, to.x, to.y)
  tab.pointer_up()
}

// The page, with one straight rib that runs 800 mm up from (500, 1000).
pub fn open_straight_rib() -> BrowserTab {
  open_drawing(`[{"dots":[{"x":500,"y":1000},{"x":500,"y":200}]}]`)
}

pub fn open_drawing(strokes: Str) -> BrowserTab {
  tab = open_tab("/")
  tab.store(:local, "strokes", strokes)
  tab.reload()
  tab.set_frame_rate(4)
  wait(4s)
  tab
}

// The two ends of each bar in the one path that has this selector.
pub fn bars(tab: BrowserTab, selector: Str) -> List<(Point, Point)> {
  path = tab.attribute(css(selector), "d") else panic("there's no such path")
  path[1..].split('M').list().map(bar => {
    ends = bar.split('L').list().map(read_point)
    (ends[0], ends[1])
  })
}

fn read_point(text: Str) -> Point {
  (x, y) = text.cut(' ')
  point(x.to_float() else panic("no x"), y?.to_float() else panic("no y"))
}
