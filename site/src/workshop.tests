import test_tabs { BoundingBox, BrowserTab, css, open_tab }
import ./helpers/lines { upright }
import ./helpers/page { open_lines, open_sketch, open_straight_rib, open_two_uprights, open_zigzag }
import ./helpers/plan { whole_plan }
import ./helpers/printed { boxes_on, expect_apart, is_inside, printed_strips }
import ./helpers/reading { bars, fasteners, number_in }
import ./plane { Point, direction, point }

with test_tabs

test "five pairs print as ten strips, numbered from the root" {
  tab = open_straight_rib()
  expect tab.texts(css(".workshop .totals")) == ["10 strips · 2 stays · 17 fasteners · 4 sheets"]
  numbers = tab.texts(css(".strip .hole-number"))
  expect numbers[..9].join(" ") == "101 103 105 102 103 104 104 106 108"
  expect numbers[24..].join(" ") == "113 115 117 114 115 116"
}

test "every number is on two holes, but for the four at each rib's ends" {
  tab = open_tab("/")
  numbers = tab.texts(css(".strip .hole-number"))
  uses = numbers.map(number => numbers.count(other => other == number))
  expect uses.max() == 2 and uses.count(count => count == 1) == 4 * 6

  // Those are just the holes that the stays take.
  free = numbers.filter(number => numbers.count(other => other == number) == 1)
  expect tab.texts(css(".stay .hole-number")) == free.sorted()

  // Each wing has ribs of 22, 30 and 40 strips, and a sheet holds 28 of them.
  expect tab.texts(css(".workshop .totals")) == [
    "{tab.count(css(".strip"))} strips · 12 stays · {Set.of(numbers).size} fasteners · 18 sheets",
  ]
}

test "a strip's holes are where its bar on the board ends and crosses its partner" {
  set_time_limit(120s)
  tab = open_straight_rib()
  tab.click("Fern")
  tab.type("Pull every handle", "70")
  (fronts, backs) = (bars(tab, ".board .front"), bars(tab, ".board .back"))
  expect tab.count(css(".strip")) == fronts.size + backs.size

  for place in 0..2 * fronts.size {
    (own, other) = if place % 2 == 0 {
      (fronts[place / 2], backs[place / 2])
    } else {
      (backs[place / 2], fronts[place / 2])
    }

    share = (other.0 - own.0).cross(other.1 - other.0) / (own.1 - own.0).cross(other.1 - other.0)
    strip = ".paper:nth-child({place / 14 + 1}) .sheet > g:nth-of-type({place % 14 + 1})"
    for (hole, along) in [(2, share), (3, 1.0)] {
      x = tab.attribute(css("{strip} circle:nth-of-type({hole})"), "cx")?.to_float()
        else panic("no hole")
      expect x.is_near(along * own.0.distance_to(own.1), 0.03)
    }
  }
}

test "a printout has only the sheets, at their true size" {
  tab = open_straight_rib()
  expect tab.is_visible(css(".board"))
  tab.set_printing(true)
  expect not tab.is_visible(css(".board"))
  for strip in tab.bounding_boxes(css(".strip rect")) {
    expect (strip.width * 25.4 / 96.0).is_near(210.0, 0.3)
  }
}

// `counts` has the number of strips on each sheet.
fn expect_fit_to_cut(tab: BrowserTab, counts: [Int]) {
  tab.set_printing(true)
  expect tab.count(css(".paper:has(.strip)")) == counts.size
  for index, count in counts {
    sheet = index + 1
    (whole, outlines) = (boxes_on(tab, sheet, ".sheet")[0], boxes_on(tab, sheet, "rect"))
    expect outlines.size == count
    expect boxes_on(tab, sheet, ".ruler")[0].width.is_near(100.0, 0.05)

    heading =
      boxes_on(tab, sheet, ".title, .ruler") + boxes_on(tab, sheet, ".caption, .ruler-label")
    expect (heading + outlines).all(box => is_inside(box, whole))
    expect_apart(outlines + heading[..2])
    expect_apart(outlines + heading[2..])

    (holes, numbers) = (boxes_on(tab, sheet, "circle"), boxes_on(tab, sheet, ".hole-number"))
    names = boxes_on(tab, sheet, ".name")
    for i, outline in outlines {
      expect_legible(
        outline,
        holes[3 * i..3 * i + 3],
        numbers[3 * i..3 * i + 3],
        names[2 * i..2 * i + 2],
      )
    }
  }
}

// Cutting and punching take nothing off a number, and it's plain which hole it belongs to.
fn expect_legible(
  outline: BoundingBox,
  holes: [BoundingBox],
  numbers: [BoundingBox],
  names: [BoundingBox],
) {
  expect (holes + numbers + names).all(box => is_inside(box, outline))
  for name in names { expect_apart(holes + numbers + [name]) }
  for i, number in numbers {
    distances = holes.map(hole => (hole.x + hole.width / 2.0 - number.x - number.width / 2.0).abs())
    expect distances.min() == distances[i]
  }
}

fn open_longest_bars() -> BrowserTab { open_lines([[(-1000, 960), (536, 960)]]) }

test "the longest strips are printed whole and apart, under a true ruler" {
  tab = open_longest_bars()
  expect tab.texts(css(".make-up")) == ["8 pairs of 240 mm"]
  expect_fit_to_cut(tab, [14, 2])
}

test "the shortest strips are printed whole and apart, in four columns" {
  set_time_limit(120s)
  tab = open_lines([upright(-700, 160, 1440), upright(700, 160, 1440)])
  tab.type("Width", "100")
  expect tab.texts(css(".make-up")) == ["32 pairs of 50 mm", "32 pairs of 50 mm"]
  expect_fit_to_cut(tab, [56, 8, 56, 8])
}

test "curved ribs are printed whole and apart, on sheets that name them" {
  set_time_limit(120s)
  tab = open_sketch("Comet")
  expect tab.texts(css(".make-up"))
    == ["13 pairs of 169 mm", "12 pairs of 166 mm", "9 pairs of 166 mm"]
  expect_fit_to_cut(tab, [14, 12, 14, 10, 14, 4])
  expect tab.texts(css(".sheet .title"))[..6]
    == List.filled_by(6, i => "Rib {i / 2 + 1} · sheet {i + 1} of 11")
  expect tab.texts(css(".sheet .caption"))[3]
    == "Lines That Fold Away · 10 strips · 166 mm between end holes"
  for sheet in 1..=6 {
    numbers = tab.texts(css(".paper:nth-child({sheet}) .hole-number"))
    expect numbers.all(number => number.starts_with("{(sheet + 1) / 2}"))
  }
}

test "the shortest arms have room for their numbers" {
  set_time_limit(120s)
  tab = open_zigzag()
  pivots = printed_strips(tab).map(strip => strip.along[1])
  expect tab.texts(css(".make-up")) == ["18 pairs of 50 mm"]
  expect pivots.min() == 14.5 and pivots.max() == 35.5
  expect_fit_to_cut(tab, [36])
}

// Each stay's words, and how far apart its holes are drawn.
fn printed_stays(tab: BrowserTab) -> List<(Text, F64)> {
  var found = List<(Text, F64)>()
  for sheet in 1..=tab.count(css(".paper")) {
    for row in 1..=tab.count(css(".paper:nth-child({sheet}) .stay")) {
      stay = ".paper:nth-child({sheet}) .sheet > g:nth-of-type({row})"
      holes = [1, 2].map(hole => number_in(tab, "{stay} circle:nth-of-type({hole})", "cx"))
      expect tab.texts(css("{stay} .reminder")) == ["stay: take off to fold"]
      found.push((tab.texts(css("{stay} :is(.hole-number, .name)")).join(" "), holes[1] - holes[0]))
    }
  }

  found
}

test "two upright ribs get four stays of 120 mm" {
  tab = open_two_uprights()
  expect tab.texts(css(".make-up")) == ["5 pairs of 200 mm", "5 pairs of 200 mm"]
  expect printed_stays(tab) == [
    ("101 102 rib 1 root · 120.0 mm", 120.0),
    ("116 117 rib 1 tip · 120.0 mm", 120.0),
    ("201 202 rib 2 root · 120.0 mm", 120.0),
    ("216 217 rib 2 tip · 120.0 mm", 120.0),
  ]
  expect tab.count(css(".paper:has(.stay):has(.strip)")) == 0
}

test "the moth's stays follow its suitcase" {
  set_time_limit(120s)
  tab = open_sketch("Moth")
  expect printed_stays(tab)[..6].map(stay => stay.1) == [46.2, 46.2, 46.8, 46.8, 47.4, 47.4]
  tab.click("Trunk")
  expect printed_stays(tab)[4..6]
    == [("301 302 rib 3 root · 79.2 mm", 79.2), ("337 338 rib 3 tip · 79.2 mm", 79.2)]
}

test "a fern that won't fit still has its stays" {
  set_time_limit(120s)
  tab = open_sketch("Fern")
  tab.click("Lunch box")
  expect printed_stays(tab)
    == [("101 102 rib 1 root · 138.6 mm", 138.6), ("158 159 rib 1 tip · 138.6 mm", 138.6)]
}

// This lays the printed strips out from the root's stay, as a builder would, by the law of cosines.
test "strips that are held by their stays take the shape that's on the board" {
  set_time_limit(120s)
  tab = open_sketch(each("Moth", "Comet", "Fern"))
  (printed, spans) = (printed_strips(tab), printed_stays(tab).map(stay => stay.1))
  for rib in 1..=tab.count(css(".lattice")) {
    own = printed.filter(strip => strip.numbers[0] / 100 == rib)
    var built: List<Point> = [point(0.0, 0.0), point(spans[2 * rib - 2], 0.0)]
    for pair in own.chunks(2) {
      (left, right) = (built[built.size - 2], built[built.size - 1])
      (gap, white, gray) = (left.distance_to(right), pair[0].along, pair[1].along)
      angle =
        ((gap * gap + white[1] * white[1] - gray[1] * gray[1]) / (2.0 * gap * white[1])).acos()
      pivot = left + direction((right - left).angle() - angle) * white[1]
      built.extend([
        pivot,
        right.toward(pivot, gray[2] / gray[1]),
        left.toward(pivot, white[2] / white[1]),
      ])
    }

    (shown, last) = (fasteners(tab, rib), built.size - 1)
    expect built[last - 1].distance_to(built[last]).is_near(spans[2 * rib - 1], 1e-6)
    turn = direction((shown[last] - shown[0]).angle() - built[last].angle())
    expect shown.size == built.size
    for i, joint in built {
      expect (shown[0] + joint.turned(turn)).distance_to(shown[i]) < 0.05
    }
  }
}

test "the shortest and the longest stays are printed whole and apart, with room for their words" {
  set_time_limit(120s)
  is_short = each(true, false)
  tab = if is_short { open_zigzag() } else { open_longest_bars() }
  tab.set_printing(true)
  (sheet, span) = if is_short { (2, 30.0) } else { (3, 144.0) }
  (outlines, holes) = (boxes_on(tab, sheet, "rect"), boxes_on(tab, sheet, "circle"))
  words = boxes_on(tab, sheet, ".stay text")
  expect_apart(outlines + boxes_on(tab, sheet, ".caption, .ruler-label"))
  expect outlines.size == 2
  for i, outline in outlines {
    expect outline.width.is_near(span + 10.0, 0.05) and outline.height.is_near(10.0, 0.05)
    expect is_inside(outline, boxes_on(tab, sheet, ".sheet")[0])
    marks = holes[2 * i..2 * i + 2] + words[4 * i..4 * i + 4]
    expect marks.all(box => is_inside(box, outline))
    expect_apart(marks)
  }
}

test "the moth's plan follows its strips, and every sheet is counted" {
  set_time_limit(120s)
  tab = open_sketch("Moth")
  expect tab.texts(css(".totals"))
    == List.filled(2, "184 strips · 12 stays · 288 fasteners · 18 sheets")
  subjects = [1, 2, 2, 3, 3, 4, 4, 5, 5, 6].map(rib => "Rib {rib}")
    + ["Stays", "Map"]
    + List.filled_by(5, i => "Foil between ribs {i + 1} and {i + 2}")
    + ["Steps"]
  expect tab.texts(css(".sheet .title"))
    == List.filled_by(18, i => "{subjects[i]} · sheet {i + 1} of 18")
  expect List.filled_by(18, i => tab.count(css(".paper:nth-child({i + 1}) .strip")))
    == [22, 28, 2, 28, 12, 28, 12, 28, 2, 22] + List.filled(8, 0)
}

test "the steps go on to rigging and folding away, and are printed as they're shown" {
  tab = open_straight_rib()
  expect tab.texts(css(".workshop li b")).join(" ")
    == "Print Cut Lay Join Open Place Plot Fasten Fold"
  shown = tab.texts(css(".workshop li"))
  tab.set_printing(true)
  expect tab.texts(css(".step text")).join(" ")
    == List.filled_by(9, i => "{i + 1}. {shown[i]}").join(" ")
}

test "Clear leaves no sheet and no word about foil, and Undo brings the plan back" {
  set_time_limit(120s)
  tab = open_sketch(each("Moth", "Fern"))
  plan = whole_plan(tab)
  expect tab.has_text(css("main"), "foil") and tab.is_enabled(css(".workshop button"))
  tab.click("Clear")
  expect tab.count(css(".paper")) == 0 and not tab.screen().lower_ascii().contains("foil")
  expect tab.is_disabled(css(".workshop button")) and tab.is_disabled(css(".panel .row button"))
  expect tab.texts(css(".workshop .totals")) == ["0 strips · 0 stays · 0 fasteners · 0 sheets"]
  tab.click("Undo")
  expect whole_plan(tab) == plan
}
