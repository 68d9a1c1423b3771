import test_tabs { css }
import ../helpers/lines { mark_on_board }
import ../helpers/page { open_lines, open_sketch, open_two_uprights }
import ../helpers/plan {
  as_point, expect_near, expect_notes, measured, on_board, rows_on, scale_on, the_map,
}
import ../helpers/reading { bars, fasteners, lattice }
import ../plane { Point, point }

with test_tabs

test "the map lists two upright ribs' free holes" {
  tab = open_two_uprights()
  expect rows_on(tab, the_map) == [
    (101, -360, 500), (102, -240, 500), (116, -360, 1300), (117, -240, 1300),
    (201, 240, 500), (202, 360, 500), (216, 240, 1300), (217, 360, 1300),
  ]

  // It's 1300 mm high, which at 1:8 would be more than there's room for.
  expect scale_on(tab, the_map) == 9.0
  expect_near(
    measured(tab, the_map, ".case"),
    [(-275.0, 0.0), (275.0, 0.0), (275.0, -350.0), (-275.0, -350.0), (-275.0, 0.0)].map(
      ((x, y)) => point(x, y)
    ),
    0.1,
  )
}

test "holes that are left of the mark and below it are negative" {
  tab = open_lines([[(-400, -20), (-1200, -20)]])
  expect rows_on(tab, the_map)
    == [(101, -400, -80), (102, -400, 40), (116, -1200, -80), (117, -1200, 40)]
}

test "the map has the moth's third rib" {
  set_time_limit(120s)
  expect rows_on(open_sketch("Moth"), the_map)[8..12]
    == [(301, -114, 518), (302, -66, 522), (361, -871, 1346), (362, -868, 1394)]
}

test "a fern that won't fit still has a map, but no foil" {
  set_time_limit(120s)
  tab = open_sketch("Fern")
  tab.click("Lunch box")
  rows = rows_on(tab, the_map)
  expect rows.size == 4 and rows[0] == (101, -568, 367) and rows[3] == (159, 17, 912)
  expect_notes(tab, ["A lone rib has no foil pattern."])
  expect tab.count(css(".piece, .blank")) == 0
}

test "the map draws and lists each rib where the board has it, and numbers its tip" {
  set_time_limit(120s)
  tab = open_sketch(each("Lily", "Comet", "Fern"))
  ribs = tab.count(css(".lattice"))
  rows = rows_on(tab, the_map)
  expect rows.map(row => "{row.0}") == tab.texts(css(".stay .hole-number"))
  expect_near(rows.map(as_point), rows.map(row => on_board(tab, row.0)), 0.72)
  expect_near(measured(tab, the_map, ".dots"), rows.map(as_point), 0.1)

  var ends = List<Point>()
  for rib in 1..=ribs {
    backs = bars(tab, "{lattice(rib)} .back")
    for i, front in bars(tab, "{lattice(rib)} .front") {
      ends.extend([front.0, front.1, backs[i].0, backs[i].1].map(p => p - mark_on_board))
    }

    tip = ends[ends.size - 1].toward(ends[ends.size - 3], 0.5)
    expect_near(measured(tab, the_map, "path:nth-child({rib} of .leader)")[..1], [tip], 0.1)
  }

  expect_near(measured(tab, the_map, ".bars"), ends, 0.1)
  expect tab.texts(css("{the_map} .label")) == List.filled_by(ribs, i => "{i + 1}")
}

test "where tips meet, each rib's number points to a part that's plainly its own" {
  tab = open_lines([[(-800, 500), (0, 1300)], [(0, 500), (0, 1300)], [(800, 500), (0, 1300)]])
  for rib in 1..=3 {
    pointed = measured(tab, the_map, "path:nth-child({rib} of .leader)")[0] + mark_on_board
    for other in 1..=3 {
      nearest = fasteners(tab, other).map(p => p.distance_to(pointed)).min() else panic("no joints")
      expect if other == rib { nearest < 0.1 } else { nearest > 100.0 }
    }
  }
}
