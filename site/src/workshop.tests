import test_tabs { css, open_tab, wait }
import ./helpers { bars, drag, open_straight_rib }

with test_tabs

test "five pairs print as ten strips, numbered from the root" {
  tab = open_straight_rib()
  expect tab.texts(css(".workshop .totals")) == ["10 strips · 17 fasteners · 1 sheet"]
  numbers = tab.texts(css(".hole-number"))
  expect numbers[..9].join(" ") == "101 103 105 102 103 104 104 106 108"
  expect numbers[24..].join(" ") == "113 115 117 114 115 116"
}

test "every number is on two holes, but for the four at each rib's ends" {
  tab = open_tab("/")
  numbers = tab.texts(css(".hole-number"))
  uses = numbers.map(number => numbers.count(other => other == number))
  expect uses.max() == 2 and uses.count(count => count == 1) == 4 * 6

  // Each wing has ribs of 22, 30 and 40 strips, and a sheet holds 28 of them.
  expect tab.texts(css(".workshop .totals"))
    == ["{tab.count(css(".strip"))} strips · {Set.of(numbers).size} fasteners · 10 sheets"]
}

test "a strip's holes are where its bar on the board ends and crosses its partner" {
  set_time_limit(120s)
  tab = open_straight_rib()
  tab.click("Fern")
  tab.type("Pull every handle", "70")
  (fronts, backs) = (bars(tab, ".board .front"), bars(tab, ".board .back"))
  expect tab.count(css(".strip")) == fronts.size + backs.size

  for place in 0..2 * fronts.size {
    (own, other) = if place % 2 == 0 {
      (fronts[place / 2], backs[place / 2])
    } else {
      (backs[place / 2], fronts[place / 2])
    }

    share = (other.0 - own.0).cross(other.1 - other.0) / (own.1 - own.0).cross(other.1 - other.0)
    strip = ".paper:nth-child({place / 14 + 1}) .sheet > g:nth-of-type({place % 14 + 1})"
    for (hole, along) in [(2, share), (3, 1.0)] {
      x = tab.attribute(css("{strip} circle:nth-of-type({hole})"), "cx")?.to_float()
        else panic("no hole")
      expect x.is_near(along * own.0.distance_to(own.1), 0.03)
    }
  }
}

test "a printout has only the sheets, at their true size" {
  tab = open_straight_rib()
  expect tab.is_visible(css(".board"))
  tab.set_printing(true)
  expect not tab.is_visible(css(".board"))
  for strip in tab.bounding_boxes(css(".strip rect")) {
    expect (strip.width * 25.4 / 96.0).is_near(210.0, 0.3)
  }
}
