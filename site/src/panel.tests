import test_tabs { css, open_tab }
import ./helpers { bars, open_straight_rib }

with test_tabs

test "a narrower suitcase gives a rib more pairs, on the board and on paper" {
  tab = open_straight_rib()
  expect tab.texts(css(".verdict, .make-up"))
    == ["It fits, folded to 21 × 7 cm.", "5 pairs of 200 mm"]
  tab.type("Width", "110")
  tab.type("Depth", "120")
  tab.reload()
  expect tab.texts(css(".verdict, .make-up"))
    == ["It fits, folded to 11 × 12 cm.", "10 pairs of 100 mm"]
  expect bars(tab, ".board .front").size == 10 and tab.count(css(".strip")) == 20
}

test "a suitcase that's too small is said to be" {
  tab = open_straight_rib()
  tab.type("Width", "100")
  tab.type("Depth", "100")
  expect tab.has_text(css(".verdict"), "It won't fit: it folds to 14 × 10 cm.")
  tab.click("Trunk")
  expect tab.has_text(css(".verdict"), "It fits") and tab.value("Width") == "850"
}

test "the fern fits the briefcase, once it's turned" {
  set_time_limit(120s)
  tab = open_straight_rib()
  tab.click("Fern")
  tab.click("Briefcase")
  expect tab.texts(css(".verdict, .make-up, .ribs small, .panel .totals")) == [
    "It fits, folded to 38 × 21 cm.",
    "24 pairs of 184 mm",
    "±12 mm",
    "48 strips · 74 fasteners · 4 sheets",
  ]
}

test "removing the last rib leaves nothing to print, until it's undone" {
  tab = open_straight_rib()
  tab.click("Remove rib 1")
  expect tab.count(css(".strip")) == 0 and tab.is_disabled(css(".workshop button"))
  tab.click("Undo")
  expect tab.count(css(".strip")) == 10
}

test "random use never breaks the page" {
  set_time_limit(240s)
  tab = open_tab("/")
  tab.set_frame_rate(4)
  tab.run_random_steps(40)
}
