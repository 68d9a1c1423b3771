// The order of a sail's ribs. Foil joins each one's right side to the next one's left.
import ./stroke { Dot, Stroke }

pub spec fn is_fan(strokes: [Stroke]) -> Bool {
  every a in strokes {
    every b in strokes { a.root() == b.root() }
  }
}

// From straight down, a fan goes up the left and then down the right, and never turns back.
pub spec fn goes_clockwise(fan: [Stroke]) -> Bool {
  every i in 1..fan.size {
    if is_on_the_way_up(fan[i - 1]) == is_on_the_way_up(fan[i]) {
      not is_left_of(fan[i].tip(), fan[i - 1])
    } else {
      is_on_the_way_up(fan[i - 1])
    }
  }
}

spec fn is_on_the_way_up(one: Stroke) -> Bool {
  across(one) < 0 or (across(one) == 0 and down(one) > 0)
}

pub spec fn run_the_same_way(strokes: [Stroke]) -> Bool {
  every a in strokes {
    every b in strokes {
      across(a) * down(b) == down(a) * across(b) and across(a) * across(b) + down(a) * down(b) > 0
    }
  }
}

pub spec fn goes_left_to_right(strokes: [Stroke]) -> Bool {
  every i in 1..strokes.size { not is_left_of(strokes[i].root(), strokes[i - 1]) }
}

// Looking from root to tip.
spec fn is_left_of(dot: Dot, one: Stroke) -> Bool {
  across(one) * (dot.y - one.root().y) < down(one) * (dot.x - one.root().x)
}

spec fn across(one: Stroke) -> Int { one.tip().x - one.root().x }
spec fn down(one: Stroke) -> Int { one.tip().y - one.root().y }
