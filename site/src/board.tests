import test_tabs { BrowserTab, css, open_tab, wait }
import ./helpers/lines { upright }
import ./helpers/page { drag, open_drawn, open_lines, open_straight_rib, point_at }
import ./helpers/reading { bars, dashed_paths, lines_in }
import ./plane { point }

with test_tabs

test "a straight line is drawn as five crossed pairs along it" {
  tab = open_straight_rib()
  ys = [1000.0, 840.0, 680.0, 520.0, 360.0]
  expect bars(tab, ".board .front") == ys.map(y => (point(440.0, y), point(560.0, y - 160.0)))
  expect bars(tab, ".board .back") == ys.map(y => (point(560.0, y), point(440.0, y - 160.0)))
}

test "a stroke becomes a rib where it was drawn, and outlasts a reload" {
  tab = open_tab("/")
  tab.click("Clear")
  expect tab.is_visible("Draw a curve anywhere in the sky")
  drag(tab, [point(2000.0, 300.0), point(1400.0, 900.0)])
  tab.reload()
  wait(4s)
  root = bars(tab, ".board .front")[0].0.toward(bars(tab, ".board .back")[0].0, 0.5)
  expect root.distance_to(point(1400.0, 900.0)) < 5.0
}

test "a tap draws nothing, and says why" {
  tab = open_straight_rib()
  drag(tab, [point(2000.0, 300.0), point(2010.0, 300.0)])
  expect tab.count(css(".board .lattice")) == 1
  expect tab.is_visible("Press and drag to draw a rib. It has to be at least 15 cm long.")
}

test "a line of over 5 m draws nothing, and says why" {
  tab = open_drawn([[(-1000, 500), (1000, 500), (-1000, 700), (1000, 900)]])
  expect tab.count(css(".board .lattice")) == 0 and tab.is_disabled("Undo")
  expect tab.is_visible("That line is over 5 meters long. Draw it as two ribs.")
}

test "a tenth line draws nothing, says why, and isn't a step to undo" {
  set_time_limit(120s)
  tab = open_drawn(List.filled_by(10, i => upright(200 * i - 800, 500, 800)))
  expect tab.is_visible("A sail has at most nine ribs. Remove one to draw another.")
  expect tab.count(css(".board .lattice")) == 9
  tab.click("Undo")
  expect tab.count(css(".board .lattice")) == 8
}

test "Escape drops a line that's half drawn" {
  tab = open_straight_rib()
  point_at(tab, 2000.0, 300.0)
  tab.pointer_down()
  point_at(tab, 1400.0, 900.0)
  expect tab.count(css(".ink")) == 1
  tab.press("escape")
  tab.pointer_up()
  expect tab.count(css(".ink")) == 0 and tab.count(css(".board .lattice")) == 1
}

test "a second finger doesn't end a line, and an interrupted line is dropped" {
  tab = open_straight_rib()
  tab.finger_down(css(".board"), 500.0, 100.0)
  tab.finger_move(css(".board"), 600.0, 300.0)
  tab.finger_down(css(".board"), 700.0, 100.0, finger: 2)
  tab.finger_up(finger: 2)
  expect tab.count(css(".ink")) == 1
  tab.cancel_touch()
  expect tab.count(css(".ink")) == 0 and tab.count(css(".board .lattice")) == 1
}

test "choosing a sketch twice is one step to undo" {
  tab = open_straight_rib()
  tab.click("Lily")
  tab.click("Lily")
  tab.click("Undo")
  expect tab.count(css(".board .lattice")) == 1 and tab.is_disabled("Undo")
  tab.press("ctrl+shift+z")
  expect tab.count(css(".board .lattice")) == 5
}

fn press_times(tab: BrowserTab, key: Str, times: Int) {
  for _ in 0..times { tab.press(key) }
}

// The pen starts at (1200, 1000), and moves by 50 mm.
test "a rib can be drawn with only the keyboard" {
  tab = open_straight_rib()
  tab.focus("Clear")
  tab.press("tab")
  tab.press("space")
  press_times(tab, "up", 16)
  tab.press("enter")
  expect tab.texts(css(".make-up")) == ["5 pairs of 200 mm", "5 pairs of 200 mm"]
  expect dashed_paths(tab)[1].starts_with("M1200.00 1000.00L")
    and dashed_paths(tab)[1].ends_with("L1200.00 200.00")
}

test "the pen's line curves through its pins, and stays on the board" {
  tab = open_lines([])
  tab.press_in("Pen", "space")
  press_times(tab, "up", 8)
  press_times(tab, "space", 2)
  tab.press("left")
  tab.press("space")
  tab.press("backspace")
  press_times(tab, "right", 30)
  tab.press("shift+left")
  tab.press("enter")
  expect tab.count(css(".ink")) == 0
  line = lines_in(tab, ".sketch")[0]
  expect line[0] == point(1200.0, 1000.0) and line[line.size - 1] == point(2390.0, 600.0)
  expect point(1200.0, 600.0).distance_from(line) < 2.0
  expect point(1150.0, 600.0).distance_from(line) > 30.0
  for i in 2..line.size {
    expect (line[i] - line[i - 1]).unit().dot((line[i - 1] - line[i - 2]).unit()) > 0.95
  }
}

test "the pen's line is kept if it's refused, and until Escape" {
  tab = open_straight_rib()
  tab.press_in("Pen", "enter")
  for key in ["space", "up", "enter"] { tab.press(key) }
  expect tab.count(css(".lattice")) == 1 and tab.count(css(".ink")) == 1
  tab.click("Remove rib 1")
  expect tab.count(css(".ink")) == 1
  tab.press("escape")
  expect tab.count(css(".ink")) == 0
}
