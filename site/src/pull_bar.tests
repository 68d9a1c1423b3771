// The stops, as the page shows them: in words under the slider, and by a ring on the board.
import test_tabs { BrowserTab, css }
import ./helpers/page { open_sketch, open_straight_rib, open_zigzag }
import ./helpers/printed { Printed, printed_strips }
import ./helpers/reading { fasteners, number_in }
import ./plane { point }

with test_tabs

// Moves a cardboard rib from its drawn shape, 0.1 mm at a time, and returns the first joint that
// objects, and why. This knows only the printed strips and some trigonometry.
fn first_to_object(strips: [Printed], rib: Int, step: Int) -> (Int, Text) {
  fronts = strips.filter(strip => strip.is_front and strip.numbers[1] / 100 == rib)
  bar = fronts[0].along[2]
  for steps in 1..2400 {
    reach = 0.8 * bar + F64(steps * step) / 10.0
    for strip in fronts {
      (left, right) = (strip.along[1], bar - strip.along[1])
      rung_squared = bar * bar - reach * reach
      angle = ((left * left + right * right - rung_squared) / (2.0 * left * right)).acos()
      if angle.to_degrees() < 30.0 { return (strip.numbers[1], "flip") }
      if min(left, right) * angle.sin() < 10.0 { return (strip.numbers[1], "lock") }
    }
  }

  panic("nothing stopped the rib")
}

// Each of these joints has a ring round its fastener, and there's no other ring.
fn expect_rings(tab: BrowserTab, joints: [Int]) {
  expect tab.count(css(".stop")) == joints.size
  for index, joint in joints {
    ring = "g:nth-child({index + 1} of .stop)"
    center = point(number_in(tab, "{ring} circle", "cx"), number_in(tab, "{ring} circle", "cy"))
    expect tab.is_visible(css("{ring} circle"))
    expect center.distance_to(fasteners(tab, joint / 100)[joint % 100 - 1]) < 0.1
    if tab.is_visible(css("{ring} text")) {
      label = point(number_in(tab, "{ring} text", "x"), number_in(tab, "{ring} text", "y"))
      expect 18.0 < label.distance_to(center) < 40.0
    }
  }
}

fn shut(tab: BrowserTab) { tab.press_in("Pull every handle", "home") }
fn stretch(tab: BrowserTab) { tab.press_in("Pull every handle", "end") }

test "each curved rib is stopped at the joint that its cardboard would be" {
  set_time_limit(240s)
  (sketch, ribs, noun) = each(("Comet", 3, "joints"), ("Fern", 1, "joint"))
  tab = open_sketch(sketch)
  strips = printed_strips(tab)
  for (step, trouble) in [(-1, "lock"), (1, "flip")] {
    if step < 0 { shut(tab) } else { stretch(tab) }
    found = List.filled_by(ribs, i => first_to_object(strips, i + 1, step))
    joints = found.map(stop => stop.0)
    numbers = joints.map(joint => "{joint}")
    expect found.all(stop => stop.1 == trouble) and joints.any(joint => joint % 100 != 3)
    expect tab.texts(css(".stops")) == ["Stopped: {noun} {numbers.join(", ")} would {trouble}."]
    expect_rings(tab, joints)

    // The numbers would hide the folded ribs, so they only show on stretched ones.
    expect tab.texts(css(".stop text")) == if step < 0 { [] } else { numbers }
  }
}

test "stubby bars are stopped by a lock even when they're stretched" {
  set_time_limit(120s)
  tab = open_zigzag()
  stretch(tab)

  // The third pair is the first whose pivot is at the limit, with an arm of 14.5 mm.
  expect first_to_object(printed_strips(tab), 1, 1) == (109, "lock")
  expect tab.texts(css(".stop text, .stops")) == ["109", "Stopped: joint 109 would lock."]
  expect_rings(tab, [109])
}

test "one rib can be at each stop while another is free" {
  set_time_limit(120s)
  tab = open_sketch("Comet")
  strips = printed_strips(tab)
  (flips, locks) = (first_to_object(strips, 1, 1).0, first_to_object(strips, 3, -1).0)
  stretch(tab)
  tab.press_in("Handle of rib 2", "end")
  tab.press_in("Handle of rib 3", "home")
  expect tab.texts(css(".stop text, .stops"))
    == ["{flips}", "Stopped: joint {locks} would lock, and joint {flips} would flip."]
  expect_rings(tab, [flips, locks])
}

test "a stop only shows while a rib rests against it, and pulling on moves nothing" {
  tab = open_straight_rib()
  hint = "Drag a numbered handle to move one rib. 100% is the shape that you drew."
  expect tab.texts(css(".stops")) == [hint]
  expect_rings(tab, [])

  (toward, away) = each(("right", "left"), ("left", "right"))
  if toward == "right" { stretch(tab) } else { shut(tab) }
  stopped = fasteners(tab, 1)
  for _ in 0..3 { tab.press_in("Handle of rib 1", toward) }
  expect fasteners(tab, 1) == stopped
  expect_rings(tab, [103])

  tab.press_in("Handle of rib 1", away)
  expect fasteners(tab, 1) != stopped and tab.texts(css(".stops")) == [hint]
  expect_rings(tab, [])
}
