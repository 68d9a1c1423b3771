import test_tabs { BrowserTab, css, wait }
import ./helpers/lines { upright }
import ./helpers/page { open_drawn, open_lines, open_sketch, open_straight_rib }
import ./helpers/reading { bars, lattice }
import ./plane { Point }
import ./sketches

with test_tabs

fn set_suitcase(tab: BrowserTab, width: Int, depth: Int) {
  tab.type("Width", "{width}")
  tab.type("Depth", "{depth}")
}

fn fold_away(tab: BrowserTab) {
  tab.click("Fold away")
  wait(3s)
}

// The corners of the box round a rib's 10 mm strips.
fn box_of_rib(tab: BrowserTab, number: Int) -> (Point, Point) {
  all_bars = bars(tab, "{lattice(number)} .front") + bars(tab, "{lattice(number)} .back")
  (low, high) = plane.bounds(all_bars.flat_map(((a, b)) => [a, b]))
  (low - 5.0, high + 5.0)
}

test "a narrower suitcase gives a rib more pairs, on the board and on paper" {
  tab = open_straight_rib()
  expect tab.texts(css(".verdict, .make-up"))
    == ["It fits, folded to 21 × 7 cm.", "5 pairs of 200 mm"]
  set_suitcase(tab, 110, 120)
  tab.reload()
  expect tab.texts(css(".verdict, .make-up"))
    == ["It fits, folded to 11 × 12 cm.", "10 pairs of 100 mm"]
  expect bars(tab, ".board .front").size == 10 and tab.count(css(".strip")) == 20
}

test "a suitcase that's too small is said to be" {
  tab = open_straight_rib()
  tab.type("Width", "100")
  tab.type("Depth", "100")
  expect tab.has_text(css(".verdict"), "It won't fit: it folds to 14 × 10 cm.")
  tab.click("Trunk")
  expect tab.has_text(css(".verdict"), "It fits") and tab.value("Width") == "850"
}

test "a straight 16 cm gets two pairs, though one would span it" {
  tab = open_drawn([[(0, 500), (0, 660)]])
  expect tab.texts(css(".make-up, .ribs small, .panel .totals"))
    == ["2 pairs of 100 mm", "±0 mm", "4 strips · 2 stays · 8 fasteners · 4 sheets"]
}

fn open_row(count: Size, length: Int) -> BrowserTab {
  open_lines(List.filled_by(count, i => upright(200 * i - 800, 500, 500 + length)))
}

test "four ribs of 39 cm fit the lunch box, by running a little past their lines" {
  tab = open_row(4, 390)
  tab.click("Lunch box")
  expect tab.has_text(css(".verdict"), "It fits")
  expect tab.texts(css(".make-up")) == List.filled(4, "10 pairs of 50 mm")
  expect tab.texts(css(".ribs small")) == List.filled(4, "±10 mm")
}

test "four ribs of 37 cm fit the lunch box with no extra pair" {
  tab = open_row(4, 370)
  tab.click("Lunch box")
  expect tab.has_text(css(".verdict"), "It fits")
  expect tab.texts(css(".make-up")) == List.filled(4, "9 pairs of 51 mm")
}

test "nine ribs of 23 cm fit the cabin bag" {
  tab = open_row(9, 230)
  expect tab.has_text(css(".verdict"), "It fits")
  expect tab.texts(css(".make-up")) == List.filled(9, "6 pairs of 50 mm")
}

test "the fern fits the briefcase once it's turned, and strays less so in the cabin bag" {
  set_time_limit(120s)
  tab = open_sketch("Fern")
  for luggage in ["Briefcase", "Cabin bag"] {
    tab.click(luggage)
    expect tab.texts(css(".verdict, .make-up, .ribs small, .panel .totals")) == [
      "It fits, folded to 38 × 21 cm.",
      "24 pairs of 184 mm",
      "±12 mm",
      "48 strips · 2 stays · 74 fasteners · 7 sheets",
    ]
    expect tab.count(css(".strip")) == 48 and tab.count(css(".too-small")) == 0
  }
}

test "the fern isn't turned where that gains nothing, or where it fits neither way" {
  set_time_limit(120s)
  tab = open_sketch("Fern")
  tab.click("Trunk")
  expect tab.texts(css(".verdict, .make-up"))
    == ["It fits, folded to 21 × 38 cm.", "24 pairs of 184 mm"]
  tab.click("Lunch box")
  expect tab.texts(css(".verdict, .make-up")) == [
    "It won't fit: it folds to 26 × 33 cm. Try a larger suitcase, or fewer or shorter ribs.",
    "19 pairs of 231 mm",
  ]
  expect tab.count(css(".too-small")) == 2
}

test "a turned fern folds into a briefcase that isn't turned, and unfolds onto its line" {
  set_time_limit(120s)
  tab = open_sketch("Fern")
  tab.click("Briefcase")
  fold_away(tab)
  expect tab.attribute(css(".suitcase"), "transform") == "translate(980 1240)"
  expect tab.attribute(css(".lining"), "width") == "440"
  expect tab.attribute(css(".lining"), "height") == "320"
  (low, high) = box_of_rib(tab, 1)
  expect 980.0 <= low.x and high.x <= 1420.0 and 1240.0 <= low.y and high.y <= 1560.0
  expect 370.0 < high.x - low.x <= 380.0 and 200.0 < high.y - low.y <= 210.0

  tab.click("Unfold")
  wait(3s)
  (fronts, backs) = (bars(tab, ".board .front"), bars(tab, ".board .back"))
  line = sketches.Sketch.fern.strokes()[0].line()
  for i, front in fronts {
    expect front.1.toward(backs[i].1, 0.5).distance_from(line) <= 12.0
  }
}

test "the moth lies along the cabin bag's width, and along the depth of 32 × 44 cm" {
  set_time_limit(120s)
  tab = open_sketch("Moth")
  expect tab.texts(css(".verdict")) == ["It fits, folded to 55 × 23 cm."]
  expect tab.count(css(".strip")) == 184

  set_suitcase(tab, 320, 440)
  expect tab.texts(css(".verdict")) == ["It fits, folded to 31 × 44 cm."]
  expect tab.texts(css(".make-up")).map(text => text[..2]).join(" ") == "15 20 27 27 20 15"
  expect tab.count(css(".strip")) == 248

  fold_away(tab)
  var edge = 1120.0
  for number in 1..=6 {
    (low, high) = box_of_rib(tab, number)
    expect 1040.0 <= low.x and high.x <= 1360.0 and edge <= low.y
    edge = high.y
  }

  expect edge <= 1560.0
}

test "a rib that follows its line either way is turned if that takes fewer strips" {
  tab = open_straight_rib()
  set_suitcase(tab, 110, 350)
  expect tab.texts(css(".verdict, .make-up"))
    == ["It fits, folded to 7 × 21 cm.", "5 pairs of 200 mm"]
}

test "a long rib is turned to fit a shallow suitcase" {
  tab = open_lines([[(-1000, 960), (1000, 960)]])
  set_suitcase(tab, 300, 120)
  expect tab.texts(css(".verdict, .make-up"))
    == ["It fits, folded to 25 × 12 cm.", "23 pairs of 109 mm"]
}

test "removing the last rib leaves nothing to print, until it's undone" {
  tab = open_straight_rib()
  tab.click("Remove rib 1")
  expect tab.count(css(".strip, .verdict")) == 0 and tab.is_disabled(css(".workshop button"))
  tab.click("Undo")
  expect tab.count(css(".strip")) == 10
}

test "what a rib's ± figure means can be read without a mouse" {
  tab = open_straight_rib()
  expect tab.has_text(css(".panel"), "the furthest that a rib strays from your line")
  expect tab.count(css("[data-tip]:not(button, [tabindex])")) == 0
}
