// What the right order is, for the claims in order.stet and on `new_stroke.add`, and the lemmas
// behind those. The specs are worded apart from the code on purpose, so that one slip can't change
// both.
part of order

pub spec fn is_fan(strokes: [Stroke]) -> Bool {
  every a in strokes {
    every b in strokes { a.root() == b.root() }
  }
}

pub spec fn goes_clockwise(fan: [Stroke]) -> Bool {
  every i in 1..fan.size { is_clockwise(fan[i - 1], fan[i]) }
}

// From straight down, a fan goes up the left and then down the right, and never turns back.
spec fn is_clockwise(one: Stroke, next: Stroke) -> Bool {
  if is_on_the_way_up(one) == is_on_the_way_up(next) {
    not is_left_of(next.tip(), one)
  } else {
    is_on_the_way_up(one)
  }
}

spec fn is_on_the_way_up(one: Stroke) -> Bool {
  across(one) < 0 or (across(one) == 0 and down(one) > 0)
}

pub spec fn run_the_same_way(strokes: [Stroke]) -> Bool {
  every a in strokes {
    every b in strokes { are_parallel(a, b) }
  }
}

spec fn are_parallel(a: Stroke, b: Stroke) -> Bool {
  across(a) * down(b) == down(a) * across(b) and across(a) * across(b) + down(a) * down(b) > 0
}

pub spec fn goes_left_to_right(strokes: [Stroke]) -> Bool {
  every i in 1..strokes.size { not is_left_of(strokes[i].root(), strokes[i - 1]) }
}

// Looking from root to tip.
spec fn is_left_of(dot: Dot, one: Stroke) -> Bool {
  across(one) * (dot.y - one.root().y) < down(one) * (dot.x - one.root().x)
}

spec fn across(one: Stroke) -> Int { one.tip().x - one.root().x }

spec fn down(one: Stroke) -> Int { one.tip().y - one.root().y }

// The new rib goes somewhere from `first` to `last`, as far as their neighbors can tell.
spec fn are_bounds(first: Int, last: Int, new: Stroke, strokes: [Stroke]) -> Bool {
  0 <= first <= last <= strokes.size
    and (first == 0 or not comes_before(new, strokes[first - 1]))
    and (last == strokes.size or comes_before(new, strokes[last]))
}

// Two parallel ribs agree about which is on the left, and are only a fan if they share a root.
proof fn parallel_ribs_agree(a: Stroke, b: Stroke) {
  require are_parallel(a, b)
  claim if is_left_of(b.root(), a) { area_between(a, b) < 0 }
  claim if is_left_of(a.root(), b) { area_between(a, b) > 0 }
  claim kinship(a, b) == :parallel or a.root() == b.root()

  spec (x, y) = (b.root().x - a.root().x, b.root().y - a.root().y)
  spec (from_a, from_b) = (across(a) * y - down(a) * x, across(b) * y - down(b) * x)
  spec (along, squared) = (way(a).dot(way(b)), way(a).dot(way(a)))

  // The area is a sum of each rib's view of the gap, and those differ only by a positive factor.
  prove area_between(a, b) == from_a + from_b
  prove from_b * squared == from_a * along
  squares_are_positive(across(a), down(a))
  have_one_sign(from_a, from_b, along, squared)

  spec gap = a.root().squared_distance_to(b.root()).isqrt()
  if a.root() != b.root() { prove gap >= 1 }
}

proof fn have_one_sign(a: Int, b: Int, a_factor: Int, b_factor: Int) {
  require a * a_factor == b * b_factor, a_factor > 0, b_factor > 0
  claim (a < 0) == (b < 0) and (a > 0) == (b > 0)
}

proof fn squares_are_positive(x: Int, y: Int) {
  require x != 0 or y != 0
  claim x * x + y * y > 0
}
