import test_tabs { css, wait }
import ./helpers { bars, drag, open_straight_rib }
import ./plane { point }

with test_tabs

test "no bar changes length on any frame while the sail folds and unfolds" {
  set_time_limit(120s)
  tab = open_straight_rib()
  tab.set_frame_rate(15)
  always(
    () => (bars(tab, ".board .front") + bars(tab, ".board .back")).all(
      ((a, b)) => a.distance_to(b).is_near(200.0, 0.015)
    ),
    () => {
      tab.click("Fold away")
      wait(3s)
      expect tab.texts(css(".percent, .stops")) == ["0%", "Stopped: joint 103 would lock."]
      tab.click("Unfold")
      wait(3s)
    },
  )
  expect tab.attribute(css(".handle"), "transform") == "translate(500.0 200.0)"
}

// Five pairs of 200 mm bars stop at 193.1 mm each.
test "a handle that's dragged too far stops where a joint would flip" {
  tab = open_straight_rib()
  drag(tab, point(500.0, 200.0), point(500.0, -60.0))
  expect tab.attribute(css(".handle"), "transform") == "translate(500.0 34.5)"
  expect tab.texts(css(".stops")) == ["Stopped: joint 103 would flip."]
  expect tab.count(css(".board .lattice")) == 1

  drag(tab, point(500.0, 35.0), point(503.0, 195.0))
  expect tab.texts(css(".percent")) == ["100%"]
}

test "a handle's keys move its own rib alone" {
  tab = open_straight_rib()
  tab.click("Comet")
  wait(3s)
  for key in ["home", "left", "right"] { tab.press_in("Handle of rib 2", key) }
  for (number, percent) in [(1, "100"), (2, "5"), (3, "100")] {
    expect tab.attribute("Handle of rib {number}", "aria-valuenow") == percent
  }
}

test "a fold can be turned round, or taken over with the slider" {
  tab = open_straight_rib()
  tab.click("Fold away")
  wait(500ms)
  tab.click("Unfold")
  tab.type("Pull every handle", "40")
  wait(3s)
  expect tab.texts(css(".percent")) == ["40%"]
}
