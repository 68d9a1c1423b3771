import test_tabs { BrowserTab, open_tab }
import ./helpers { lines, open_drawing, open_straight_rib, upright }

with test_tabs

test "a drawing that a sketch or Clear replaced can be had back after a reload" {
  tab = open_straight_rib()
  own = lines(tab)
  tab.click(each("Fern", "Clear"))
  tab.reload()
  tab.press("ctrl+z")
  expect lines(tab) == own
}

test "it can be had back after a change in another tab" {
  tab = open_straight_rib()
  own = lines(tab)
  tab.click("Fern")
  open_tab("/").click("Clear")
  for _ in 0..2 { tab.press("ctrl+z") }
  expect lines(tab) == own
}

// A browser that's killed loses up to a minute of saves in any other area.
test "a drawing is saved where it outlasts a crash" {
  tab = open_straight_rib()
  tab.click("Fern")
  expect tab.stored_keys(:unsent).size == 1
}
