import test_tabs { BoundingBox, BrowserTab, css, open_tab }
import ../helpers/lines { upright }
import ../helpers/page {
  open_lines, open_longest_bars, open_sketch, open_straight_rib, open_zigzag,
}
import ../helpers/printed { boxes_on, expect_apart, is_inside, printed_strips }
import ../helpers/reading { bars }

with test_tabs

test "five pairs print as ten strips, numbered from the root" {
  tab = open_straight_rib()
  expect tab.texts(css(".workshop .totals")) == ["10 strips · 2 stays · 17 fasteners · 4 sheets"]
  numbers = tab.texts(css(".strip .hole-number"))
  expect numbers[..9].join(" ") == "101 103 105 102 103 104 104 106 108"
  expect numbers[24..].join(" ") == "113 115 117 114 115 116"
}

test "every number is on two holes, but for the four at each rib's ends" {
  tab = open_tab("/")
  numbers = tab.texts(css(".strip .hole-number"))
  uses = numbers.map(number => numbers.count(other => other == number))
  expect uses.max() == 2 and uses.count(count => count == 1) == 4 * 6

  // Those are just the holes that the stays take.
  free = numbers.filter(number => numbers.count(other => other == number) == 1)
  expect tab.texts(css(".stay .hole-number")) == free.sorted()

  // Each wing has ribs of 22, 30 and 40 strips, and a sheet holds 28 of them.
  expect tab.texts(css(".workshop .totals")) == [
    "{tab.count(css(".strip"))} strips · 12 stays · {Set.of(numbers).size} fasteners · 18 sheets",
  ]
}

test "a strip's holes are where its bar on the board ends and crosses its partner" {
  set_time_limit(120s)
  tab = open_straight_rib()
  tab.click("Fern")
  tab.type("Pull every handle", "70")
  (fronts, backs) = (bars(tab, ".board .front"), bars(tab, ".board .back"))
  expect tab.count(css(".strip")) == fronts.size + backs.size

  for place in 0..2 * fronts.size {
    (own, other) = if place % 2 == 0 {
      (fronts[place / 2], backs[place / 2])
    } else {
      (backs[place / 2], fronts[place / 2])
    }

    share = (other.0 - own.0).cross(other.1 - other.0) / (own.1 - own.0).cross(other.1 - other.0)
    strip = ".paper:nth-child({place / 14 + 1}) .sheet > g:nth-of-type({place % 14 + 1})"
    for (hole, along) in [(2, share), (3, 1.0)] {
      x = tab.attribute(css("{strip} circle:nth-of-type({hole})"), "cx")?.to_float()
        else panic("no hole")
      expect x.is_near(along * own.0.distance_to(own.1), 0.03)
    }
  }
}

// `counts` has the number of strips on each sheet.
fn expect_fit_to_cut(tab: BrowserTab, counts: [Int]) {
  tab.set_printing(true)
  expect tab.count(css(".paper:has(.strip)")) == counts.size
  for index, count in counts {
    sheet = index + 1
    (whole, outlines) = (boxes_on(tab, sheet, ".sheet")[0], boxes_on(tab, sheet, "rect"))
    expect outlines.size == count
    expect boxes_on(tab, sheet, ".ruler")[0].width.is_near(100.0, 0.05)

    heading =
      boxes_on(tab, sheet, ".title, .ruler") + boxes_on(tab, sheet, ".caption, .ruler-label")
    expect (heading + outlines).all(box => is_inside(box, whole))
    expect_apart(outlines + heading[..2])
    expect_apart(outlines + heading[2..])

    (holes, numbers) = (boxes_on(tab, sheet, "circle"), boxes_on(tab, sheet, ".hole-number"))
    names = boxes_on(tab, sheet, ".name")
    for i, outline in outlines {
      expect_legible(
        outline,
        holes[3 * i..3 * i + 3],
        numbers[3 * i..3 * i + 3],
        names[2 * i..2 * i + 2],
      )
    }
  }
}

// Cutting and punching take nothing off a number, and it's plain which hole it belongs to.
fn expect_legible(
  outline: BoundingBox,
  holes: [BoundingBox],
  numbers: [BoundingBox],
  names: [BoundingBox],
) {
  expect (holes + numbers + names).all(box => is_inside(box, outline))
  for name in names { expect_apart(holes + numbers + [name]) }
  for i, number in numbers {
    distances = holes.map(hole => (hole.x + hole.width / 2.0 - number.x - number.width / 2.0).abs())
    expect distances.min() == distances[i]
  }
}

test "the longest strips are printed whole and apart, under a true ruler" {
  tab = open_longest_bars()
  expect tab.texts(css(".make-up")) == ["8 pairs of 240 mm"]
  expect_fit_to_cut(tab, [14, 2])
}

test "the shortest strips are printed whole and apart, in four columns" {
  set_time_limit(120s)
  tab = open_lines([upright(-700, 160, 1440), upright(700, 160, 1440)])
  tab.type("Width", "100")
  expect tab.texts(css(".make-up")) == ["32 pairs of 50 mm", "32 pairs of 50 mm"]
  expect_fit_to_cut(tab, [56, 8, 56, 8])
}

test "curved ribs are printed whole and apart, on sheets that name them" {
  set_time_limit(120s)
  tab = open_sketch("Comet")
  expect tab.texts(css(".make-up"))
    == ["13 pairs of 169 mm", "12 pairs of 166 mm", "9 pairs of 166 mm"]
  expect_fit_to_cut(tab, [14, 12, 14, 10, 14, 4])
  expect tab.texts(css(".sheet .title"))[..6]
    == List.filled_by(6, i => "Rib {i / 2 + 1} · sheet {i + 1} of 11")
  expect tab.texts(css(".sheet .caption"))[3]
    == "Lines That Fold Away · 10 strips · 166 mm between end holes"
  for sheet in 1..=6 {
    numbers = tab.texts(css(".paper:nth-child({sheet}) .hole-number"))
    expect numbers.all(number => number.starts_with("{(sheet + 1) / 2}"))
  }
}

test "the shortest arms have room for their numbers" {
  set_time_limit(120s)
  tab = open_zigzag()
  pivots = printed_strips(tab).map(strip => strip.along[1])
  expect tab.texts(css(".make-up")) == ["18 pairs of 50 mm"]
  expect pivots.min() == 14.5 and pivots.max() == 35.5
  expect_fit_to_cut(tab, [36])
}
