import test_tabs { css }
import ./helpers/page { open_sketch, open_straight_rib }
import ./helpers/plan { whole_plan }

with test_tabs

test "a printout has only the sheets, at their true size" {
  tab = open_straight_rib()
  expect tab.is_visible(css(".board"))
  tab.set_printing(true)
  expect not tab.is_visible(css(".board"))
  for strip in tab.bounding_boxes(css(".strip rect")) {
    expect (strip.width * 25.4 / 96.0).is_near(210.0, 0.3)
  }
}

test "the moth's plan follows its strips, and every sheet is counted" {
  set_time_limit(120s)
  tab = open_sketch("Moth")
  expect tab.texts(css(".totals"))
    == List.filled(2, "184 strips · 12 stays · 288 fasteners · 18 sheets")
  subjects = [1, 2, 2, 3, 3, 4, 4, 5, 5, 6].map(rib => "Rib {rib}")
    + ["Stays", "Map"]
    + List.filled_by(5, i => "Foil between ribs {i + 1} and {i + 2}")
    + ["Steps"]
  expect tab.texts(css(".sheet .title"))
    == List.filled_by(18, i => "{subjects[i]} · sheet {i + 1} of 18")
  expect List.filled_by(18, i => tab.count(css(".paper:nth-child({i + 1}) .strip")))
    == [22, 28, 2, 28, 12, 28, 12, 28, 2, 22] + List.filled(8, 0)
}

test "the steps go on to rigging and folding away, and are printed as they're shown" {
  tab = open_straight_rib()
  expect tab.texts(css(".workshop li b")).join(" ")
    == "Print Cut Lay Join Open Place Plot Fasten Fold"
  shown = tab.texts(css(".workshop li"))
  tab.set_printing(true)
  expect tab.texts(css(".step text")).join(" ")
    == List.filled_by(9, i => "{i + 1}. {shown[i]}").join(" ")
}

test "Clear leaves no sheet and no word about foil, and Undo brings the plan back" {
  set_time_limit(120s)
  tab = open_sketch(each("Moth", "Fern"))
  plan = whole_plan(tab)
  expect tab.has_text(css("main"), "foil") and tab.is_enabled(css(".workshop button"))
  tab.click("Clear")
  expect tab.count(css(".paper")) == 0 and not tab.screen().lower_ascii().contains("foil")
  expect tab.is_disabled(css(".workshop button")) and tab.is_disabled(css(".panel .row button"))
  expect tab.texts(css(".workshop .totals")) == ["0 strips · 0 stays · 0 fasteners · 0 sheets"]
  tab.click("Undo")
  expect whole_plan(tab) == plan
}
