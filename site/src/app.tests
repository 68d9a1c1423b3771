import test_tabs { css, open_tab }
import ./helpers/plan { foil_after, rectangle_on }

with test_tabs

test "README.md's example gives the figures that it says" {
  set_time_limit(120s)
  tab = open_tab("/")
  tab.click("Clear")
  tab.press("tab")
  first = [("space", 1), ("up", 10), ("enter", 1)]
  second = [("right", 10), ("space", 1), ("down", 10), ("enter", 1)]
  for (key, times) in first[..] + second {
    for _ in 0..times { tab.press(key) }
  }

  expect tab.texts(css(".make-up")) == List.filled(2, "3 pairs of 208 mm")
  expect tab.texts(css(".ribs small")) == List.filled(2, "±1 mm")
  expect tab.texts(css(".verdict, .panel .totals"))
    == ["It fits, folded to 44 × 5 cm.", "12 strips · 4 stays · 22 fasteners · 6 sheets"]
  expect tab.texts(css(".sheet .title")).map(title => title.cut_text(" · ").0).join(", ")
    == "Rib 1, Rib 2, Stays, Map, Foil between ribs 1 and 2, Steps"
  expect rectangle_on(tab, foil_after(1)) == (416, 540)
}

test "random use never breaks the page" {
  set_time_limit(240s)
  tab = open_tab("/")
  tab.set_frame_rate(4)
  tab.run_random_steps(40)
}
