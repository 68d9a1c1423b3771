// The lemmas behind pose.stet's claims. Each is a fact of geometry, with room for rounding.
//
// Arms meet if they make a triangle with their rung, and the first rung is that wide at any reach
// that's free. A pair's far rung is as wide as its near one, so the same goes for every pair.
part of pose

spec fn are_arms(left: F64, right: F64) -> Bool { 14.0 <= left <= 240.0 and 14.0 <= right <= 240.0 }

// The rung and two arms make a triangle that isn't flat, so the arms meet.
spec fn can_meet(rung: Rung, left_arm: F64, right_arm: F64) -> Bool {
  (difference, sum) = (left_arm - right_arm, left_arm + right_arm)
  are_arms(left_arm, right_arm)
    and sum <= 241.0
    and difference * difference + 99.0 <= rung.squared_gap() <= sum * sum - 99.0
}

spec fn Rung.squared_gap(self) -> F64 { (@right - @left).squared() }

// From one pair to the next

// What's known of the rung after `index` pairs. It can't have got far, and it's as wide as the
// first, but for the rounding that has added up.
spec fn is_rung_at(rung: Rung, index: Size, bar: Tenths, reach: Tenths) -> Bool {
  opaque
  rung.is_within(250.0 * F64(index + 1))
    and (rung.squared_gap() - F64(bar * bar - reach * reach) / 100.0).abs() <= 1e-3 * F64(index + 1)
}

spec fn is_one_step(crossing: Crossing) -> Bool {
  opaque
  (near, far) = (crossing.near, crossing.far)
  is_within(crossing.pivot - near.left, 245.0)
    and is_within(far.right - near.left, 245.0)
    and is_within(far.left - near.right, 245.0)
    and (far.squared_gap() - near.squared_gap()).abs() <= 2e-4
}

proof fn reaches_the_next_rung(crossing: Crossing, index: Size, bar: Tenths, reach: Tenths) {
  require index < 32, is_rung_at(crossing.near, index, bar, reach), is_one_step(crossing)
  claim is_rung_at(crossing.far, index + 1, bar, reach) and crossing.is_near_root()

  unfold is_rung_at(crossing.near, index, bar, reach)
  unfold is_one_step(crossing)
  prove crossing.near.is_within(8100.0)
  prove is_within(crossing.pivot, 1e4)
  prove is_within(crossing.far.left, 250.0 * F64(index + 2))
  prove is_within(crossing.far.right, 250.0 * F64(index + 2))
  prove crossing.far.is_within(1e4)
  drift_adds_up(
    crossing.near.squared_gap(),
    crossing.far.squared_gap(),
    F64(bar * bar - reach * reach) / 100.0,
    index,
  )
}

proof fn drift_adds_up(near: F64, far: F64, exact: F64, index: Size) {
  require index < 32, exact.abs() <= 1e5
  require (near - exact).abs() <= 1e-3 * F64(index + 1), (far - near).abs() <= 2e-4
  claim (far - exact).abs() <= 1e-3 * F64(index + 2)
}

// A pair that doesn't lock is at least a strip's width from lying flat, either way.
proof fn free_arms_can_meet(rung: Rung, index: Size, pair: Pair, bar: BarLength, reach: Tenths) {
  require pair.left_arm + pair.right_arm == bar, pair.is_free_at(reach)
  require index < 32, is_rung_at(rung, index, bar, reach)
  claim rung.is_within(1e4)
  claim can_meet(rung, millimeters(pair.left_arm), millimeters(pair.right_arm))

  spec (left, right) = (pair.left_arm, pair.right_arm)
  unfold is_rung_at(rung, index, bar, reach)
  is_not_flat(pair, reach)
  prove (left - right) * (left - right) + 10_000 <= bar * bar - reach * reach <= bar * bar - 10_000
  prove (rung.squared_gap() - F64(bar * bar - reach * reach) / 100.0).abs() <= 0.1
  holds_in_millimeters(left, right, bar * bar - reach * reach, rung.squared_gap())
}

proof fn holds_in_millimeters(left: Arm, right: Arm, exact: Int, gap: F64) {
  require 0 <= exact <= 6_000_000, (gap - F64(exact) / 100.0).abs() <= 0.1
  require (left - right) * (left - right) + 10_000
    <= exact
    <= (left + right) * (left + right) - 10_000

  spec (l, r) = (millimeters(left), millimeters(right))
  claim (l - r) * (l - r) + 99.0 <= gap
  claim gap <= (l + r) * (l + r) - 99.0
}

proof fn is_not_flat(pair: Pair, reach: Tenths) {
  require pair.is_free_at(reach)
  claim 10_000 <= reach * reach <= 4 * pair.left_arm * pair.right_arm - 10_000

  spec in_line = 4 * pair.left_arm * pair.right_arm
  spec longer = max(pair.left_arm, pair.right_arm)

  // So the test for a lock makes `reach²` and `in_line - reach²` both at least a width squared.
  prove in_line <= 4 * longer * longer
}

// Where two arms meet

// The rung is `gap` long, in the direction `across`.
spec fn is_measured_as(rung: Rung, gap: F64, across: Point) -> Bool {
  9.0 <= gap <= 250.0
    and is_unit(across)
    and is_within(across * gap - (rung.right - rung.left), 1e-12)
}

proof fn measures_the_rung(rung: Rung, left: F64, right: F64, gap: F64, across: Point) {
  require rung.is_within(1e4), can_meet(rung, left, right)
  require identical(gap, rung.left.distance_to(rung.right)),
    identical(across, (rung.right - rung.left) / gap)
  claim is_measured_as(rung, gap, across) and is_triangle(left, right, gap)

  prove 98.0 <= rung.squared_gap() <= 6e4
  prove 9.0 <= gap <= 250.0 and are_apart_by(rung.left, rung.right, gap, 1e-10)
}

spec fn is_triangle(left: F64, right: F64, gap: F64) -> Bool {
  (left - right) * (left - right) + 98.0 <= gap * gap <= (left + right) * (left + right) - 98.0
}

// `along` is the foot of the pivot on its rung. It's within the left arm's reach.
proof fn foot_is_in_reach(left: F64, right: F64, gap: F64, along: F64) {
  require are_arms(left, right), 9.0 <= gap <= 250.0, along.abs() <= 1e4
  require is_triangle(left, right, gap), is_foot(left, right, gap, along)
  claim along.abs() <= left and left * left - along * along >= 0.0

  roots_are_apart(left - right, gap)
  roots_are_apart(right - left, gap)
  roots_are_apart(gap, left + right)
  prove (right - gap + left) * (right + gap - left) >= 0.009
  is_positive(2.0 * gap, left - along)
  prove (left + gap - right) * (left + gap + right) >= 0.009
  is_positive(2.0 * gap, left + along)
  prove (left - along) * (left + along) >= 1e-4
}

spec fn is_foot(left: F64, right: F64, gap: F64, along: F64) -> Bool {
  (2.0 * gap * along - (left * left - right * right + gap * gap)).abs() <= 1e-9
}

proof fn roots_are_apart(a: F64, b: F64) {
  require a.abs() <= 250.0, 0.0 <= b <= 480.0, a * a + 97.0 <= b * b
  claim a + 0.1 <= b
}

proof fn is_positive(a: F64, b: F64) {
  require 9.0 <= a <= 500.0, b.abs() <= 1e5, a * b >= 0.007
  claim b >= 1e-5
}

proof fn both_arms_reach(
  rung: Rung,
  left: F64,
  right: F64,
  gap: F64,
  across: Point,
  along: F64,
  ahead: F64,
) {
  require rung.is_within(1e4), is_measured_as(rung, gap, across), are_arms(left, right)
  require along.abs() <= left, is_foot(left, right, gap, along)
  require left * left - along * along >= 0.0, identical(ahead, (left * left - along * along).sqrt())

  spec pivot = rung.left + across * along + point(across.y, -across.x) * ahead
  claim is_within(pivot, 1.1e4)
  claim are_apart_by(rung.left, pivot, left, 1e-7) and are_apart_by(rung.right, pivot, right, 1e-7)

  prove 0.0 <= ahead <= 241.0 and (along * along + ahead * ahead - left * left).abs() <= 1e-9
  spans(rung.left, pivot, across, along, ahead, left)
  suits_the_right_arm(left, right, gap, along, ahead)
  is_seen_from_the_right(rung.left.x, rung.right.x, across.x, across.y, gap, along, ahead)
  is_seen_from_the_right(rung.left.y, rung.right.y, across.y, -across.x, gap, along, ahead)
  spans(rung.right, pivot, across, along - gap, ahead, right)
}

// This is one coordinate of the step from the rung's right end to the pivot.
proof fn is_seen_from_the_right(
  left: F64,
  right: F64,
  across: F64,
  forward: F64,
  gap: F64,
  along: F64,
  ahead: F64,
) {
  require left.abs() <= 1e4, right.abs() <= 1e4, across.abs() <= 1.001, forward.abs() <= 1.001
  require 9.0 <= gap <= 250.0, along.abs() <= 240.0, 0.0 <= ahead <= 241.0
  require (across * gap - (right - left)).abs() <= 1e-12
  claim (
    left + across * along + forward * ahead - right - (across * (along - gap) + forward * ahead)
  ).abs() <= 2e-11
}

proof fn suits_the_right_arm(left: F64, right: F64, gap: F64, along: F64, ahead: F64) {
  require are_arms(left, right), 9.0 <= gap <= 250.0, along.abs() <= 240.0, 0.0 <= ahead <= 241.0
  require is_foot(left, right, gap, along),
    (along * along + ahead * ahead - left * left).abs() <= 1e-9
  claim ((along - gap) * (along - gap) + ahead * ahead - right * right).abs() <= 1e-8
}

// A step of `along` and `ahead`, at right angles, is as long as Pythagoras says.
proof fn spans(from: Point, to: Point, across: Point, along: F64, ahead: F64, length: F64) {
  require is_within(from, 1.1e4), is_within(to, 1.1e4), is_unit(across)
  require along.abs() <= 490.0, 0.0 <= ahead <= 241.0, 14.0 <= length <= 240.0
  require (along * along + ahead * ahead - length * length).abs() <= 1e-8
  require is_within(to - from - (across * along + point(across.y, -across.x) * ahead), 2e-11)
  claim are_apart_by(from, to, length, 1e-7)

  spec step = across * along + point(across.y, -across.x) * ahead
  prove (step.squared() - (along * along + ahead * ahead)).abs() <= 1e-8
  prove is_within(step, 500.0)
  squares_are_near(to - from, step, 2e-11)
}

proof fn squares_are_near(a: Point, b: Point, error: F64) {
  require 0.0 <= error <= 1e-6, is_within(a, 1e5), is_within(b, 500.0), is_within(a - b, error)
  claim (a.squared() - b.squared()).abs() <= 2100.0 * error + 1e-9
}

// Beyond the pivot

proof fn crosses_at_the_pivot(crossing: Crossing, left: F64, right: F64, length: F64) {
  spec (near, pivot, far) = (crossing.near, crossing.pivot, crossing.far)
  spec (front, back) = ((pivot - near.left).unit(), (pivot - near.right).unit())

  require near.is_within(1e4), is_within(pivot, 1.1e4), far.is_within(1.1e4), are_arms(left, right)
  require 50.0 <= length <= 240.0, (left + right - length).abs() <= 1e-12
  require are_apart_by(near.left, pivot, left, 1e-7), are_apart_by(near.right, pivot, right, 1e-7)
  require identical(far.right, near.left + front * length),
    identical(far.left, near.right + back * length)

  claim are_apart_by(pivot, far.left, left, slack) and are_apart_by(pivot, far.right, right, slack)
  claim (far.squared_gap() - near.squared_gap()).abs() <= 2e-4

  is_its_direction(near.left, pivot, left)
  is_its_direction(near.right, pivot, right)
  leaves_the_other_arm(near.left, pivot, front, left, right, length)
  leaves_the_other_arm(near.right, pivot, back, right, left, length)
  keeps_the_gap(crossing, front, back, left, right)
}

// An arm is its direction times its length.
proof fn is_its_direction(from: Point, to: Point, arm: F64) {
  require is_within(from, 1.1e4), is_within(to, 1.1e4), 14.0 <= arm <= 240.0
  require are_apart_by(from, to, arm, 1e-7)
  claim is_within((to - from).unit() * arm - (to - from), 1.1e-8)

  spec length = (to - from).squared().sqrt()
  prove is_within(to - from, 245.0)
  prove (length * length - arm * arm).abs() <= 1.1e-7
  prove 0.0 <= length <= 250.0
  roots_are_near(length, arm)
  prove is_within((to - from).unit() * length - (to - from), 1e-12)
}

proof fn roots_are_near(a: F64, b: F64) {
  require 0.0 <= a <= 250.0, 14.0 <= b <= 240.0, (a * a - b * b).abs() <= 1.1e-7
  claim (a - b).abs() <= 1e-8

  prove ((a - b) * (a + b)).abs() <= 1.2e-7
}

// What's left of a bar beyond its pivot is its other arm.
proof fn leaves_the_other_arm(
  start: Point,
  pivot: Point,
  way: Point,
  arm: F64,
  other: F64,
  length: F64,
) {
  require is_within(start, 1e4), is_within(pivot, 1.1e4), is_unit(way), are_arms(arm, other)
  require 50.0 <= length <= 240.0, (arm + other - length).abs() <= 1e-12
  require is_within(way * arm - (pivot - start), 1.1e-8)
  claim is_within(start + way * length - pivot - way * other, 2e-8)
  claim are_apart_by(pivot, start + way * length, other, slack)

  prove is_within(way * (arm + other - length), 2e-12)
  prove is_within(start + way * length - pivot - way * other, 2e-8)

  squares_are_near(start + way * length - pivot, way * other, 2e-8)
  prove ((way * other).squared() - other * other).abs() <= 1e-8
}

// The far rung is the near one's mirror image. The bars run along `front` and `back`.
proof fn keeps_the_gap(crossing: Crossing, front: Point, back: Point, left: F64, right: F64) {
  spec (near, pivot, far) = (crossing.near, crossing.pivot, crossing.far)

  require near.is_within(1.1e4), is_within(pivot, 1.1e4), far.is_within(1.1e4)
  require is_unit(front), is_unit(back), are_arms(left, right)
  require is_within(front * left - (pivot - near.left), 1.1e-8)
  require is_within(back * right - (pivot - near.right), 1.1e-8)
  require is_within(far.right - pivot - front * right, 2e-8)
  require is_within(far.left - pivot - back * left, 2e-8)

  claim (far.squared_gap() - near.squared_gap()).abs() <= 2e-4

  prove is_within(near.right - near.left - (front * left - back * right), 3e-8)
  squares_are_near(near.right - near.left, front * left - back * right, 3e-8)
  prove is_within(far.right - far.left - (front * right - back * left), 5e-8)
  squares_are_near(far.right - far.left, front * right - back * left, 5e-8)
  arms_can_be_swapped(front, back, left, right)
}

proof fn arms_can_be_swapped(u: Point, v: Point, left: F64, right: F64) {
  require is_unit(u), is_unit(v), are_arms(left, right)
  claim ((u * left - v * right).squared() - (u * right - v * left).squared()).abs() <= 1e-8
}

// Carrying

proof fn keeps_its_shape(before: Crossing, after: Crossing, root: Point, turn: Point, pair: Pair) {
  require is_within(root, 1e5), is_unit(turn)
  require identical(after.near, before.near.carried(root, turn))
  require identical(after.pivot, root + before.pivot.turned(turn))
  require identical(after.far, before.far.carried(root, turn))
  require before.is_near_root(), is_made_as(before, pair, slack)
  claim is_made_as(after, pair, board_slack)

  spec (left, right) = (millimeters(pair.left_arm), millimeters(pair.right_arm))
  spec length = millimeters(pair.left_arm + pair.right_arm)
  stay_apart(before.near.left, before.far.right, root, turn, length)
  stay_apart(before.near.right, before.far.left, root, turn, length)
  stay_apart(before.near.left, before.pivot, root, turn, left)
  stay_apart(before.near.right, before.pivot, root, turn, right)
  stay_apart(before.pivot, before.far.left, root, turn, left)
  stay_apart(before.pivot, before.far.right, root, turn, right)
}

proof fn stay_apart(a: Point, b: Point, root: Point, turn: Point, length: F64) {
  require is_within(a, 1e4), is_within(b, 1e4), is_within(root, 1e5), is_unit(turn)
  require 14.0 <= length <= 480.0, are_apart_by(a, b, length, slack)
  claim are_apart_by(root + a.turned(turn), root + b.turned(turn), length, board_slack)
}
