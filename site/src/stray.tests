// The ± figure, which says how far a rib strays from its line. It passes through four stages, and
// each has its own tests, in this order:
// 1. A build is measured against its stroke, and the answer is rounded up.
// 2. The stroke stands for the way that the hand went.
// 3. Packing chooses a build, and the board opens it onto its line.
// 4. The page shows the figure, and still does after a reload.
import random
import test_tabs { css, wait }
import ./board_area { keep_on_board }
import ./helpers/lines { cabin_bag, furthest_apart, in_steps, sail_of }
import ./helpers/page { drag, open_drawn, open_lines }
import ./helpers/reading { bars }
import ./new_stroke { Refusal }
import ./plane { Point, point }
import ./pose
import ./rib { Build, builds_for }
import ./sail
import ./sketches { Sketch }
import ./stroke { Stroke, Strokes }

// A build's figure, and the line down its middle when it's open on the board.
fn figure_and_middle(one: Build) -> (F64, List<Point>) {
  (F64(one.bundle.stray), pose.spine(sail.pack([[one]], cabin_bag).ribs[0].crossings(1.0)))
}

// 1. Against the stroke

// A smooth line can be judged at its dots and the rib's rungs alone, which is exact. So this sees a
// figure that's a millimeter too large, which would cost strips, since pairs are chosen by it.
test "on a sketch's line, each build's ± figure is its furthest distance, rounded up" {
  set_time_limit(120s)
  for stroke in each(Sketch.lily, Sketch.moth, Sketch.comet, Sketch.fern).strokes() {
    line = stroke.line()
    for (figure, middle) in builds_for(stroke).map(figure_and_middle) {
      misses = line.map(p => p.distance_from(middle)) + middle.map(p => p.distance_from(line))
      expect figure - 1.0 < (misses.max() else 0.0) <= figure + 1e-5
    }
  }
}

// A scribble may be furthest from its rib between two dots. Both the program and this test find
// such a place to within 0.25 mm.
test "on a scribble, each build's ± figure counts the places between the dots too" (
  corners: [(u8, u8); 5],
) {
  set_time_limit(120s)
  stroke = Stroke(corners.map(((x, y)) => point(F64(x), F64(y))))
  for (figure, middle) in builds_for(stroke).map(figure_and_middle) {
    expect figure - 1.25 < furthest_apart(stroke.line(), middle) <= figure + 0.25
  }
}

// 2. Against the hand

// The pointer's moves are rounded, as the board rounds them.
fn builds_after(moves: [Point]) -> List<Build> fails Refusal {
  var strokes: Strokes = []
  _ = new_stroke.add(edit strokes, moves.map(keep_on_board))
  builds_for(strokes[0])
}

// Each figure is compared with the way that the hand went, and not with what was kept of it.
fn expect_true_to_hand(builds: [Build], hand: [Point], within: F64) {
  for (figure, middle) in builds.map(figure_and_middle) {
    expect figure.is_near(furthest_apart(hand, middle), within)
  }
}

// After a plain start, the legs are either flicks of up to 2 cm, or up to 18 cm long.
test "whatever corners a steady pointer draws, every ± figure is within 3 mm of the truth" (
  legs: [(i8, i8); 4],
  is_flicked: Bool,
  pace: u8,
) {
  set_time_limit(240s)
  var hand: List<Point> = [point(1200.0, 1000.0), point(1200.0, 800.0)]
  for (x, y) in legs {
    hand.push(hand[hand.size - 1] + point(F64(x), F64(y)) * (if is_flicked { 0.11 } else { 1.0 }))
  }

  expect_true_to_hand(builds_after(in_steps(hand, 1.0 + F64(pace) / 4.0)), hand, 3.0)
}

test "the ± figure is within 3 mm of the truth at a hairpin and a right angle, at any pace" {
  set_time_limit(120s)
  hand = [
    point(1200.0, 1060.0),
    point(1200.0, 550.0),
    each(point(1400.0, 750.0), point(1700.0, 550.0)),
  ]
  expect_true_to_hand(builds_after(in_steps(hand, each(2.0, 5.0, 10.0, 999.0))), hand, 3.0)
}

test "the ± figure is within 3 mm of the truth along nearly 5 m of sharp teeth, or of tight loops" {
  set_time_limit(240s)
  hand = if each(true, false) {
    List.filled_by(320, i => point(F64(200 + 6 * i), F64(800 + i % 2 * 14)))
  } else {
    List.filled_by(2400, i => {
      point(200.0 + F64(i) / 2.0, 800.0) + plane.direction(F64(i) / 5.0) * 10.0
    })
  }

  expect_true_to_hand(builds_after(in_steps(hand, 3.0))[..3], hand, 3.0)
}

// It's up to 6 mm out each way, which is 8.5 mm.
test "a pointer that trembles for 4 m hides no more of a corner than its trembling" {
  set_time_limit(120s)
  hand = [point(100.0, 1000.0), point(2300.0, 1000.0), point(500.0, 900.0)]
  var chance = random.new(each(1, 2))
  moves = in_steps(hand, 1.0).map(p => p + point(F64(chance.below(2)), F64(chance.below(2))) * 6.0)
  expect_true_to_hand(builds_after(moves)[..3], hand, 3.0 + 8.5)
}

// 3. In a sail

// The fern's row is turned, and the lily's isn't.
test "a packed rib opens onto its own line, within its ± figure, whichever way its row runs" {
  strokes = each(Sketch.lily, Sketch.fern).strokes()
  for index, one in sail_of(strokes).ribs {
    middle = pose.spine(one.crossings(1.0))
    expect strokes[index].line().all(p => p.distance_from(middle) <= F64(one.bundle.stray))
    expect one.bundle.stray <= 12
  }
}

// 4. On the page

// Each move takes a while here, so the shorter steps are left to the tests above.
test "the page shows a true ± figure at a sharp corner, however fast it's drawn" with test_tabs {
  set_time_limit(240s)
  (luggage, end) = each(("Cabin bag", point(1400.0, 750.0)), ("Trunk", point(1700.0, 550.0)))
  corners = [point(1200.0, 1060.0), point(1200.0, 550.0), end]
  tab = open_lines([])
  tab.click(luggage)
  drag(tab, in_steps(corners, each(10.0, 999.0)))
  wait(3s)
  (fronts, backs) = (bars(tab, ".board .front"), bars(tab, ".board .back"))
  middle = [fronts[0].0.toward(backs[0].0, 0.5)]
    + List.filled_by(fronts.size, i => fronts[i].1.toward(backs[i].1, 0.5))
  figure = tab.texts(css(".ribs small"))[0].replace("±", "").cut(' ').0.to_float()
    else panic("there's no figure")
  expect figure.is_near(furthest_apart(corners, middle), 3.0)
  expect (tab.count(css(".strays")) == 1) == (figure > 12.0)

  listed = tab.texts(css(".ribs li"))
  tab.reload()
  expect tab.texts(css(".ribs li")) == listed
}

test "a hairpin's pairs and gold ± figure are the same after Clear, a reload and Undo"
    with test_tabs {
  set_time_limit(120s)
  tab = open_drawn([[(0, 500), (0, 1010), (200, 810)]])
  expect tab.texts(css(".make-up, .strays")) == ["17 pairs of 56 mm", "±21 mm"]
  tab.click("Clear")
  tab.reload()
  tab.click("Undo")
  expect tab.texts(css(".make-up, .strays")) == ["17 pairs of 56 mm", "±21 mm"]
}
