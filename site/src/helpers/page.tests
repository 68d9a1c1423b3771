// Ways to open the page with a drawing on it, and to draw there.
import json { Json }
import test_tabs { BrowserTab, css, open_tab, wait }
import ../plane { Point, point }
import ./lines { Places, from_mark, upright }

// The tests have their own copy of the saved form, so that a change to the program's would show.
data SavedDot { x: Int, y: Int }
SavedDot is Json

data SavedStroke { dots: List<SavedDot> }
SavedStroke is Json

// Opens the page with just these lines, which keep their roots and their order. They're put under
// the key that the first version saved to, which the page reads until its first change. That form
// is the simplest, and leaves nothing to undo. design.tests has the later forms.
pub fn open_saved(lines: [List<Point>]) -> BrowserTab {
  strokes = lines.map(line => SavedStroke {
    dots: line.map(p => SavedDot { x: plane.nearest_whole(p.x), y: plane.nearest_whole(p.y) }),
  })

  tab = open_tab("/")
  tab.store(:local, "strokes", json.encode(strokes))
  tab.reload()
  tab.set_frame_rate(4)
  wait(4s)
  tab
}

pub fn open_lines(lines: [Places]) -> BrowserTab {
  open_saved(lines.map(places => places.map(from_mark)))
}

// Here the page chooses the roots and the order, as it does for a user.
pub fn open_drawn(lines: [Places]) -> BrowserTab {
  tab = open_lines([])
  for places in lines { draw(tab, places) }
  tab
}

// One straight rib, of five pairs of 200 mm bars.
pub fn open_straight_rib() -> BrowserTab {
  open_saved([[point(500.0, 1000.0), point(500.0, 200.0)]])
}

pub fn open_two_uprights() -> BrowserTab {
  open_lines([upright(-300, 500, 1300), upright(300, 500, 1300)])
}

// Each is 30 cm long.
pub fn open_short_uprights(rights: [Int]) -> BrowserTab {
  open_lines(rights.map(right => upright(right, 660, 960)))
}

// A zigzag takes the shortest bars, with pivots that are far off center both ways.
pub fn open_zigzag() -> BrowserTab {
  open_lines([List.filled_by(7, i => (i % 2 * 120 - 300, 360 + i * 60))])
}

// One straight rib, of eight pairs of 240 mm bars.
pub fn open_longest_bars() -> BrowserTab { open_lines([[(-1000, 960), (536, 960)]]) }

pub fn open_sketch(label: Str) -> BrowserTab {
  tab = open_straight_rib()
  tab.click(label)
  wait(3s)
  tab
}

// Moves the pointer to a place on the board, given in millimeters from its top left corner.
pub fn point_at(tab: BrowserTab, x: F64, y: F64) { tab.point_at(css(".board"), x, y) }

// Presses at the first point, jumps to each of the others, and lets go.
pub fn drag(tab: BrowserTab, through: [Point]) {
  for index, p in through {
    point_at(tab, p.x, p.y)
    if index == 0 { tab.pointer_down() }
  }

  tab.pointer_up()
}

// Draws a line, and waits for its rib to open.
pub fn draw(tab: BrowserTab, places: Places) {
  drag(tab, places.map(from_mark))
  wait(3s)
}
