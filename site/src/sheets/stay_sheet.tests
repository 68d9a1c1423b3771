import test_tabs { BrowserTab, css }
import ../helpers/page { open_longest_bars, open_sketch, open_two_uprights, open_zigzag }
import ../helpers/printed { boxes_on, expect_apart, is_inside, printed_strips }
import ../helpers/reading { fasteners, number_in }
import ../plane { Point, direction, point }

with test_tabs

// Each stay's words, and how far apart its holes are drawn.
fn printed_stays(tab: BrowserTab) -> List<(Text, F64)> {
  var found = List<(Text, F64)>()
  for sheet in 1..=tab.count(css(".paper")) {
    for row in 1..=tab.count(css(".paper:nth-child({sheet}) .stay")) {
      stay = ".paper:nth-child({sheet}) .sheet > g:nth-of-type({row})"
      holes = [1, 2].map(hole => number_in(tab, "{stay} circle:nth-of-type({hole})", "cx"))
      expect tab.texts(css("{stay} .reminder")) == ["stay: take off to fold"]
      found.push((tab.texts(css("{stay} :is(.hole-number, .name)")).join(" "), holes[1] - holes[0]))
    }
  }

  found
}

test "two upright ribs get four stays of 120 mm" {
  tab = open_two_uprights()
  expect tab.texts(css(".make-up")) == ["5 pairs of 200 mm", "5 pairs of 200 mm"]
  expect printed_stays(tab) == [
    ("101 102 rib 1 root · 120.0 mm", 120.0),
    ("116 117 rib 1 tip · 120.0 mm", 120.0),
    ("201 202 rib 2 root · 120.0 mm", 120.0),
    ("216 217 rib 2 tip · 120.0 mm", 120.0),
  ]
  expect tab.count(css(".paper:has(.stay):has(.strip)")) == 0
}

test "the moth's stays follow its suitcase" {
  set_time_limit(120s)
  tab = open_sketch("Moth")
  expect printed_stays(tab)[..6].map(stay => stay.1) == [46.2, 46.2, 46.8, 46.8, 47.4, 47.4]
  tab.click("Trunk")
  expect printed_stays(tab)[4..6]
    == [("301 302 rib 3 root · 79.2 mm", 79.2), ("337 338 rib 3 tip · 79.2 mm", 79.2)]
}

test "a fern that won't fit still has its stays" {
  set_time_limit(120s)
  tab = open_sketch("Fern")
  tab.click("Lunch box")
  expect printed_stays(tab)
    == [("101 102 rib 1 root · 138.6 mm", 138.6), ("158 159 rib 1 tip · 138.6 mm", 138.6)]
}

// This lays the printed strips out from the root's stay, as a builder would, by the law of cosines.
test "strips that are held by their stays take the shape that's on the board" {
  set_time_limit(120s)
  tab = open_sketch(each("Moth", "Comet", "Fern"))
  (printed, spans) = (printed_strips(tab), printed_stays(tab).map(stay => stay.1))
  for rib in 1..=tab.count(css(".lattice")) {
    own = printed.filter(strip => strip.numbers[0] / 100 == rib)
    var built: List<Point> = [point(0.0, 0.0), point(spans[2 * rib - 2], 0.0)]
    for pair in own.chunks(2) {
      (left, right) = (built[built.size - 2], built[built.size - 1])
      (gap, white, gray) = (left.distance_to(right), pair[0].along, pair[1].along)
      angle =
        ((gap * gap + white[1] * white[1] - gray[1] * gray[1]) / (2.0 * gap * white[1])).acos()
      pivot = left + direction((right - left).angle() - angle) * white[1]
      built.extend([
        pivot,
        right.toward(pivot, gray[2] / gray[1]),
        left.toward(pivot, white[2] / white[1]),
      ])
    }

    (shown, last) = (fasteners(tab, rib), built.size - 1)
    expect built[last - 1].distance_to(built[last]).is_near(spans[2 * rib - 1], 1e-6)
    turn = direction((shown[last] - shown[0]).angle() - built[last].angle())
    expect shown.size == built.size
    for i, joint in built {
      expect (shown[0] + joint.turned(turn)).distance_to(shown[i]) < 0.05
    }
  }
}

test "the shortest and the longest stays are printed whole and apart, with room for their words" {
  set_time_limit(120s)
  is_short = each(true, false)
  tab = if is_short { open_zigzag() } else { open_longest_bars() }
  tab.set_printing(true)
  (sheet, span) = if is_short { (2, 30.0) } else { (3, 144.0) }
  (outlines, holes) = (boxes_on(tab, sheet, "rect"), boxes_on(tab, sheet, "circle"))
  words = boxes_on(tab, sheet, ".stay text")
  expect_apart(outlines + boxes_on(tab, sheet, ".caption, .ruler-label"))
  expect outlines.size == 2
  for i, outline in outlines {
    expect outline.width.is_near(span + 10.0, 0.05) and outline.height.is_near(10.0, 0.05)
    expect is_inside(outline, boxes_on(tab, sheet, ".sheet")[0])
    marks = holes[2 * i..2 * i + 2] + words[4 * i..4 * i + 4]
    expect marks.all(box => is_inside(box, outline))
    expect_apart(marks)
  }
}
