// Whether the plan can be read, at its largest and most crowded. The strips and the stays have
// such tests in their own files.
import test_tabs { BrowserTab, css }
import ../helpers/lines { upright }
import ../helpers/page { open_lines, open_sketch }
import ../helpers/plan {
  foil_after, rectangle_on, rows_on, scale_on, start_lines, starts_at, the_map,
}
import ../helpers/printed { boxes_on, expect_apart, is_inside }
import ../helpers/reading { lines_in }
import ../plane { point }

with test_tabs

// All the words on each sheet of the plan are large enough to read, on the paper, and clear of the
// other words and of the lines.
fn expect_plan_legible(tab: BrowserTab) {
  tab.set_printing(true)
  for sheet in tab.count(css(".paper:has(.strip)")) + 1..=tab.count(css(".paper")) {
    paper = ".paper:nth-child({sheet})"
    (whole, words) = (boxes_on(tab, sheet, ".sheet")[0], boxes_on(tab, sheet, "text"))
    expect boxes_on(tab, sheet, "text, path, rect, circle").all(box => is_inside(box, whole))
    expect words.all(box => box.height > 2.3)
    expect_apart(words + boxes_on(tab, sheet, ".ruler, .mark, .hole-table path"))
    if tab.count(css("{paper} .figure")) == 0 { continue }

    expect_apart(
      boxes_on(tab, sheet, ".title, .caption, .ruler-label, .note, .figure, .hole-table")
    )
    paths = "{paper} .figure > path:not(.dots)"
    lines = List
      .filled_by(
        tab.count(css(paths)),
        i => "{paper} .figure > :nth-child({i + 1} of path:not(.dots))",
      )
      .flat_map(path => lines_in(tab, path))
    for box in boxes_on(tab, sheet, ".label") {
      // The figure's corner is 1 mm in from the sheet's, and below its heading.
      middle = point(box.x + box.width / 2.0 - 1.0, box.y + box.height / 2.0 - 16.0)
      expect middle.distance_from_any(lines) > point(box.width, box.height).squared().sqrt() / 2.0
    }
  }
}

test "the plan for nine ribs of 32 pairs is legible" {
  set_time_limit(240s)
  tab = open_lines(List.filled_by(9, i => upright(250 * i - 1000, 160, 1440)))
  tab.type("Width", "540")
  expect tab.texts(css(".workshop .totals"))
    == ["576 strips · 18 stays · 882 fasteners · 30 sheets"]
  expect rows_on(tab, the_map).size == 36 and rows_on(tab, foil_after(8)).size == 66
  expect_plan_legible(tab)
}

test "the map is legible with nine ribs that meet, and eight pieces that can't be cut" {
  set_time_limit(240s)
  tab = open_lines(List.filled_by(9, i => [(250 * i - 1000, 160), (0, 1440)]))
  expect tab.count(css(".no-foil")) == 8 and tab.count(css(".label")) == 9
  expect_plan_legible(tab)
}

test "the plan for a fan of nine ribs of 32 pairs is legible" {
  set_time_limit(240s)
  tips = List.filled_by(9, i => plane.direction(F64(17 * i - 158).to_radians()) * 1282.0)
  tab = open_lines(tips.map(tip => [
    (0, 160),
    (plane.nearest_whole(tip.x), 160 - plane.nearest_whole(tip.y)),
  ]))
  tab.type("Width", "540")
  expect tab.texts(css(".workshop .totals"))
    == ["576 strips · 18 stays · 882 fasteners · 30 sheets"]
  expect start_lines(tab) == List.filled_by(8, i => starts_at(100 * i + 111, 100 * i + 210))
  expect_plan_legible(tab)
}

// At 1:7, this piece would fill the room that a sheet has with just its legend.
test "a tall piece is drawn smaller, to stay clear of the line about where it starts" {
  set_time_limit(120s)
  tab = open_lines([[(0, 100), (0, 1440)], [(0, 100), (480, 740)]])
  expect 1080 <= rectangle_on(tab, foil_after(1)).1 <= 1110 and scale_on(tab, foil_after(1)) == 8.0
  expect start_lines(tab) == [starts_at(108, 207)]
  expect_plan_legible(tab)
}

test "a sketch's plan is legible" {
  set_time_limit(240s)
  expect_plan_legible(open_sketch(each("Moth", "Fern")))
}
