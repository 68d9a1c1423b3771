import ./chain { Chain }
import ./helpers/lines { cabin_bag, sail_of, stroke_through, upright }
import ./pose
import ./sketches { Sketch }
import ./stroke { Stroke }

// Which builds are chosen

test "a straight rib takes more pairs as the suitcase narrows" {
  builds = [rib.builds_for(Stroke([point(500.0, 1000.0), point(500.0, 200.0)]))]
  expect pack(builds, cabin_bag).ribs[0].bundle
    == packing.Bundle { width: 210, depth: 61, stray: 0, strips: 10 }
  expect pack(builds, Suitcase { width: 110, depth: 111 }).ribs[0].travel.chain
    == Chain(1000, [0; 10])
}

test "in the cabin bag, the sketches have 184, 124, 68 and 48 strips" {
  sails = [Sketch.moth, Sketch.lily, Sketch.comet, Sketch.fern].map(
    sketch => sail_of(sketch.strokes()).ribs
  )
  expect sails.map(ribs => ribs.sum(rib => 2 * rib.pairs())) == [184, 124, 68, 48]
}

test "four uprights of any length from 15 to 60 cm fit the lunch box" {
  lunch_box = Suitcase { width: 240, depth: 170 }
  builds = rib.builds_for(stroke_through(upright(0, 60, 60 + 10 * each(15..=60))))
  expect pack(List.filled(4, builds), lunch_box).row.fits_in(lunch_box)
}

test "five ribs whose lines start with a 4 cm hook still follow them from a briefcase" {
  hooked = Stroke([point(1200.0, 1200.0), point(1200.0, 1240.0), point(1200.0, 200.0)])
  sail = pack(List.filled(5, rib.builds_for(hooked)), Suitcase { width: 440, depth: 320 })
  for rib in sail.ribs { expect rib.bundle.stray <= 70 }
}

test "a wave keeps to its line in a briefcase, if its straight neighbors can make room" {
  wave =
    List.filled_by(101, i => point(200.0 + 12.0 * F64(i), 400.0 + 250.0 * (F64(i) / 10.0).sin()))
  straight = [point(1800.0, 1500.0), point(1800.0, 700.0)]
  briefcase = Suitcase { width: 440, depth: 320 }
  sail = sail_of([Stroke(wave), Stroke(straight), Stroke(straight)], suitcase: briefcase)
  expect sail.row.fits_in(briefcase)
  for rib in sail.ribs { expect rib.bundle.stray <= 12 }
}

// Where the ribs are stowed, and how they swing out

test "folded ribs lie inside the suitcase, and clear of each other" {
  var edge = 1200.0 - 275.0
  for rib in sail_of(each(Sketch.lily, Sketch.moth, Sketch.comet, Sketch.fern).strokes()).ribs {
    (low, high) = plane.bounds(pose.joints(rib.crossings(0.0)))
    expect low.x - 5.0 >= edge - 1e-6 and low.y - 5.0 >= 1210.0 - 1e-6 and high.y + 5.0 <= 1560.0
    edge = high.x + 5.0
  }

  expect edge <= 1200.0 + 275.0
}

// Measures the folded joints themselves, with 5 mm of strip round each.
fn expect_stowed(ribs: [Rib], suitcase: Suitcase) {
  (half_width, depth) = (F64(suitcase.width) / 2.0, F64(suitcase.depth))
  rim = 5.0 - 1e-5
  boxes = ribs
    .map(rib => plane.bounds(pose.joints(rib.crossings(0.0))))
    .map(((low, high)) => (low - rim, high + rim))
  for index, (low, high) in boxes {
    expect 1200.0 - half_width <= low.x and high.x <= 1200.0 + half_width
    expect 1560.0 - depth <= low.y and high.y <= 1560.0
    for (_, earlier) in boxes[..index] { expect earlier.x <= low.x or earlier.y <= low.y }
  }
}

test "in any suitcase that a sketch is said to fit, its ribs lie inside and clear of each other" {
  builds = each(Sketch.lily, Sketch.moth, Sketch.comet, Sketch.fern).strokes().map(rib.builds_for)
  var ways = Set<Bool>()
  for width in 100..=900 by 80 {
    for depth in 100..=500 by 50 {
      suitcase = Suitcase { width, depth }
      sail = pack(builds, suitcase)
      if not sail.row.fits_in(suitcase) { continue }
      expect_stowed(sail.ribs, suitcase)
      ways.add(sail.row.is_turned)
    }
  }

  expect ways.size == 2
}

test "scribbles that are said to fit lie inside the suitcase, and clear of each other" (
  scribbles: [[(u8, u8); 3]; 3],
  width: packing.Width,
  depth: packing.Depth,
) {
  strokes = scribbles.map(corners => Stroke(corners.map(((x, y)) => point(F64(x), F64(y)) * 2.0)))
  suitcase = Suitcase { width, depth }
  sail = sail_of(strokes, suitcase: suitcase)
  expect sail.row.bundles.map(bundle => Int(bundle.strips)) == sail.ribs.map(rib => 2 * rib.pairs())
  if sail.row.fits_in(suitcase) { expect_stowed(sail.ribs, suitcase) }
}

test "a handle stays on the board as its rib swings out of a turned row" {
  tip = point(each(100.0, 2300.0), each(100.0, 1500.0))
  sail =
    sail_of([Stroke([point(1200.0, 1300.0), tip])], suitcase: Suitcase { width: 150, depth: 350 })
  expect sail.row.is_turned
  for step in 0..=20 {
    handle = pose.spine(sail.ribs[0].crossings(F64(step) / 20.0))[sail.ribs[0].pairs()]
    expect 0.0 <= handle.y <= F64(board_area.board_height)
  }
}
