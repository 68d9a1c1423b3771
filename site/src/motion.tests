import random
import test_tabs { BrowserTab, css, open_tab, wait }
import ./helpers/page { drag, open_short_uprights, open_sketch, open_straight_rib, point_at }
import ./helpers/printed { Printed, printed_strips }
import ./helpers/reading { bars, dashed_paths, fasteners, lattice, pulls }
import ./plane { point }

with test_tabs

test "no bar changes length on any frame while the sail folds and unfolds" {
  set_time_limit(120s)
  tab = open_straight_rib()
  tab.set_frame_rate(15)
  always(
    () => (bars(tab, ".board .front") + bars(tab, ".board .back")).all(
      ((a, b)) => a.distance_to(b).is_near(200.0, 0.015)
    ),
    () => {
      tab.click("Fold away")
      wait(3s)
      expect tab.texts(css(".percent, .stops")) == ["0%", "Stopped: joint 103 would lock."]
      tab.click("Unfold")
      wait(3s)
    },
  )
  expect tab.attribute(css(".handle"), "transform") == "translate(500.0 200.0)"
}

// Each strip could be laid on its bar, with its three holes on the fasteners that have their
// numbers. The board is drawn to 0.01 mm.
fn matches_board(tab: BrowserTab, strips: [Printed]) -> Bool {
  for rib in 1..=tab.count(css(".lattice")) {
    own = strips.filter(strip => strip.numbers[0] / 100 == rib)
    joints = fasteners(tab, rib)
    (fronts, backs) = (bars(tab, "{lattice(rib)} .front"), bars(tab, "{lattice(rib)} .back"))
    if own.size != fronts.size + backs.size { return false }
    for i, strip in own {
      holes = strip.numbers.map(number => joints[number % 100 - 1])
      if (if strip.is_front { fronts[i / 2] } else { backs[i / 2] }) != (holes[0], holes[2]) {
        return false
      }

      for (a, b) in [(0, 1), (1, 2), (0, 2)] {
        if not holes[a].distance_to(holes[b]).is_near(strip.along[b] - strip.along[a], 0.015) {
          return false
        }
      }
    }
  }

  true
}

// The comet's ribs bend both ways. The fern curls tightly, and its row is turned.
test "curved ribs match their printed strips on every frame, from one stop to the other" {
  set_time_limit(240s)
  (sketch, ribs) = each(("Comet", 3), ("Fern", 1))
  tab = open_sketch(sketch)
  strips = printed_strips(tab)
  expect tab.count(css(".lattice")) == ribs
  expect strips.any(strip => strip.along[1] < 0.45 * strip.along[2])

  tab.set_frame_rate(10)
  always(
    () => matches_board(tab, strips),
    () => {
      tab.click("Fold away")
      wait(3s)
      expect tab.count(css(".stop:not(.stretched)")) == ribs
      tab.click("Unfold")
      wait(3s)
      tab.press_in("Pull every handle", "end")
      expect tab.count(css(".stop.stretched")) == ribs
    },
  )
}

// Five pairs of 200 mm bars stop at 193.1 mm each.
test "a handle that's dragged too far stops where a joint would flip" {
  tab = open_straight_rib()
  drag(tab, [point(500.0, 200.0), point(500.0, -60.0)])
  expect tab.attribute(css(".handle"), "transform") == "translate(500.0 34.5)"
  expect tab.texts(css(".stops")) == ["Stopped: joint 103 would flip."]
  expect tab.count(css(".board .lattice")) == 1

  drag(tab, [point(500.0, 35.0), point(503.0, 195.0)])
  expect tab.texts(css(".percent")) == ["100%"]
}

test "a handle's keys move its own rib alone" {
  tab = open_straight_rib()
  tab.click("Comet")
  wait(3s)
  for key in ["home", "left", "right"] { tab.press_in("Handle of rib 2", key) }
  for (number, percent) in [(1, "100"), (2, "5"), (3, "100")] {
    expect tab.attribute("Handle of rib {number}", "aria-valuenow") == percent
  }
}

test "a fold can be turned round, or taken over with the slider" {
  tab = open_straight_rib()
  tab.click("Fold away")
  wait(500ms)
  tab.click("Unfold")
  tab.type("Pull every handle", "40")
  wait(3s)
  expect tab.texts(css(".percent")) == ["40%"]
}

fn handle_of(tab: BrowserTab, rib: Int) -> plane.Point {
  joints = fasteners(tab, rib)
  joints[joints.size - 2].toward(joints[joints.size - 1], 0.5)
}

test "on a phone, the folded moth's first handle pulls its first rib" {
  set_time_limit(120s)
  tab = open_sketch("Moth")
  tab.resize(390, 800)
  tab.type("Pull every handle", "0")
  drag(tab, [handle_of(tab, 1), point(280.0, 1420.0)])
  expect pulls(tab) == [100.0, 0.0, 0.0, 0.0, 0.0, 0.0]
}

// The moth's handles are closest together in its turned row.
test "on any screen, a press on a handle takes that rib and no other" {
  set_time_limit(240s)
  tab = open_sketch("Moth")
  (screen, width, depth) = each((390, 550, 350), (800, 320, 440), (1280, 320, 440))
  tab.resize(screen, 1000)
  tab.type("Width", "{width}")
  tab.type("Depth", "{depth}")
  open = List.filled_by(6, i => handle_of(tab, i + 1))
  for rib in 1..=6 {
    tab.type("Pull every handle", "0")
    toward_next = (handle_of(tab, if rib < 6 { rib + 1 } else { 5 }) - handle_of(tab, rib)).unit()
    drag(tab, [handle_of(tab, rib) + toward_next * 22.0, open[rib - 1]])
    expect pulls(tab).map(pull => pull > 0.0) == List.filled_by(6, i => i + 1 == rib)
    expect tab.is_focused("Handle of rib {rib}")
  }
}

fn open_three_ribs() -> BrowserTab { open_short_uprights([-600, 0, 600]) }

test "Undo brings a rib back without folding or opening the others" {
  tab = open_three_ribs()
  tab.press_in("Handle of rib 3", "home")
  tab.click("Remove rib 1")
  tab.click("Undo")
  expect pulls(tab) == [100.0, 100.0, 0.0]
}

type Edit = remove_first | remove_last | undo | redo | undo_in_another_tab

test "whatever changes the list of ribs, those that stay keep their pulls" {
  set_time_limit(120s)
  tab = open_three_ribs()
  other = open_tab("/")
  var chance = random.new(each(1, 2))
  for _ in 0..30 {
    if tab.count(css(".handle")) > 0 {
      tab.press_in("Handle of rib {chance.below(tab.count(css(".handle"))) + 1}", "left")
    }

    (lines_before, pulls_before) = (dashed_paths(tab), pulls(tab))
    match Edit.all[chance.below(Edit.all.size)] {
      :remove_first => if lines_before.size > 0 { tab.click("Remove rib 1") }
      :remove_last => if lines_before.size > 0 { tab.click("Remove rib {lines_before.size}") }
      :undo => tab.press("ctrl+z")
      :redo => tab.press("ctrl+shift+z")
      :undo_in_another_tab => other.press("ctrl+z")
    }

    for index, line in dashed_paths(tab) {
      if lines_before.find(line) is some(was) { expect pulls(tab)[index] == pulls_before[was] }
    }
  }
}

test "two ribs on the very same line move apart" {
  tab = open_short_uprights([-600, -600])
  tab.press_in("Handle of rib 2", "home")
  expect pulls(tab) == [100.0, 0.0]
}

test "a handle that's held can be removed from another tab" {
  tab = open_three_ribs()
  other = open_tab("/")
  point_at(tab, 1800.0, 600.0)
  tab.pointer_down()
  expect tab.count(css(".track")) == 1
  other.click("Remove rib 3")
  point_at(tab, 1500.0, 1000.0)
  tab.pointer_up()
  expect pulls(tab) == [100.0, 100.0]
}
