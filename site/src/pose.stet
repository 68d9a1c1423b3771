// Where every joint of a chain is, at some reach. The chain starts at the origin, heading along x.
import ./chain { Arm, BarLength, Chain, Pair, Tenths, millimeters }
import ./plane { Point, is_unit, is_within, point }

part proofs/pose

// The two joints between one pair and the next. No bar runs between them.
pub data Rung { left: Point, right: Point }

// The front bar runs from `near.left` to `far.right`, and the back bar crosses it at the pivot.
pub data Crossing { near: Rung, pivot: Point, far: Rung }

pub fn Rung.middle(self) -> Point { @left.toward(@right, 0.5) }

// Lengths are compared by their squares. For the shortest arm, this slack is under 0.00001 mm. A
// chain is laid out with half of it, which leaves the rest for carrying it across the board.
pub const board_slack = 1e-4
const slack = board_slack / 2.0

// Every pair is whole, and starts exactly where the one before it ends.
pub spec fn is_pose_of(placed: [Crossing], chain: Chain, within: F64) -> Bool {
  placed.size == chain.pairs.size
    and (every i in 0..placed.size { is_made_as(placed[i], chain.pairs[i], within) })
    and every i in 1..placed.size { identical(placed[i].near, placed[i - 1].far) }
}

// Both bars have their length, and the pivot is an arm's length from each of their four ends.
pub spec fn is_made_as(crossing: Crossing, pair: Pair, within: F64) -> Bool {
  opaque
  (near, pivot, far) = (crossing.near, crossing.pivot, crossing.far)
  (left, right) = (millimeters(pair.left_arm), millimeters(pair.right_arm))
  length = millimeters(pair.left_arm + pair.right_arm)
  are_apart_by(near.left, far.right, length, within)
    and are_apart_by(near.right, far.left, length, within)
    and are_apart_by(near.left, pivot, left, within)
    and are_apart_by(near.right, pivot, right, within)
    and are_apart_by(pivot, far.left, left, within)
    and are_apart_by(pivot, far.right, right, within)
}

pub spec fn are_apart_by(from: Point, to: Point, length: F64, within: F64) -> Bool {
  ((to - from).squared() - length * length).abs() <= within
}

// The longest chain stays within 10 m of its root. Rounding is only bounded for such numbers.
spec fn is_near_root(placed: [Crossing]) -> Bool {
  every crossing in placed { crossing.is_near_root() }
}

spec fn Crossing.is_near_root(self) -> Bool {
  opaque
  @near.is_within(1e4) and is_within(@pivot, 1e4) and @far.is_within(1e4)
}

spec fn Rung.is_within(self, limit: F64) -> Bool {
  is_within(@left, limit) and is_within(@right, limit)
}

pub fn crossings(chain: Chain, reach: Tenths) -> List<Crossing> {
  require chain.is_free_at(reach)
  claim never panics
  claim is_pose_of(result, chain, slack) and is_near_root(result)

  var placed = List<Crossing>(), rung = first_rung(chain.bar, reach)
  for index, pair in chain.pairs {
    invariant placed.size == index and is_near_root(placed)
    invariant is_rung_at(rung, index, chain.bar, reach)
    invariant every i in 0..index { is_made_as(placed[i], chain.pairs[i], slack) }
    invariant every i in 1..index { identical(placed[i].near, placed[i - 1].far) }
    invariant if index > 0 { identical(rung, placed[index - 1].far) }

    proof free_arms_can_meet(rung, index, pair, chain.bar, reach)
    crossing = cross_bars(rung, pair, millimeters(chain.bar))
    proof reaches_the_next_rung(crossing, index, chain.bar, reach)
    placed.push(crossing)
    rung = crossing.far
  }

  placed
}

// The line down the middle of a chain, from its root to its tip.
pub fn spine(placed: [Crossing]) -> List<Point> {
  [placed[0].near.middle()] + placed.map(crossing => crossing.far.middle())
}

pub fn tip(placed: [Crossing]) -> Point { placed[placed.size - 1].far.middle() }

fn first_rung(bar: Tenths, reach: Tenths) -> Rung {
  require reach < bar
  claim is_rung_at(result, 0, bar, reach)

  half = F64(bar * bar - reach * reach).sqrt() / 20.0
  Rung { left: point(0.0, -half), right: point(0.0, half) }
}

fn cross_bars(near: Rung, pair: Pair, length: F64) -> Crossing {
  proved require 50.0 <= length <= 240.0, length == millimeters(pair.left_arm + pair.right_arm)
  proved require near.is_within(1e4)
  proved require can_meet(near, millimeters(pair.left_arm), millimeters(pair.right_arm))
  claim identical(result.near, near) and is_made_as(result, pair, slack)
  claim is_one_step(result)

  (left_arm, right_arm) = (millimeters(pair.left_arm), millimeters(pair.right_arm))
  prove (left_arm + right_arm - length).abs() <= 1e-12
  pivot = where_arms_meet(near, left_arm, right_arm)
  far = Rung { left: far_end(near.right, pivot, length), right: far_end(near.left, pivot, length) }
  proof crosses_at_the_pivot(Crossing { near, pivot, far }, left_arm, right_arm, length)
  Crossing { near, pivot, far }
}

// Two arms can meet on either side of their rung. This is always the place ahead of it.
fn where_arms_meet(rung: Rung, left_arm: F64, right_arm: F64) -> Point {
  proved require rung.is_within(1e4), can_meet(rung, left_arm, right_arm)
  claim is_within(result, 1.1e4)
  claim are_apart_by(rung.left, result, left_arm, 1e-7)
  claim are_apart_by(rung.right, result, right_arm, 1e-7)

  gap = rung.left.distance_to(rung.right)
  across = (rung.right - rung.left) / gap
  proof measures_the_rung(rung, left_arm, right_arm, gap, across)
  along = (left_arm * left_arm - right_arm * right_arm + gap * gap) / (2.0 * gap)
  proof foot_is_in_reach(left_arm, right_arm, gap, along)
  ahead = (left_arm * left_arm - along * along).sqrt()
  proof both_arms_reach(rung, left_arm, right_arm, gap, across, along, ahead)
  rung.left + across * along + point(across.y, -across.x) * ahead
}

fn far_end(start: Point, through: Point, length: F64) -> Point {
  proved require 50.0 <= length <= 240.0, is_within(start, 1e4)
  claim are_apart_by(start, result, length, slack) and is_within(result - start, 245.0)
  claim is_within(result, 1.1e4)

  start + (through - start).unit() * length
}

// Every joint once, from root to tip: a rung's left and right, then a pivot, and so on.
pub fn joints(placed: [Crossing]) -> List<Point> {
  claim result.size == 3 * placed.size + 2
  claim identical(result[0], placed[0].near.left) and identical(result[1], placed[0].near.right)
  claim every i, crossing in placed {
    identical(result[3 * i + 2], crossing.pivot)
      and identical(result[3 * i + 3], crossing.far.left)
      and identical(result[3 * i + 4], crossing.far.right)
  }

  first = placed[0].near
  [first.left, first.right] + placed.flat_map(c => [c.pivot, c.far.left, c.far.right])
}

// Turns a chain about its root as one piece, and puts the root somewhere else.
pub fn carried(placed: [Crossing], root: Point, heading: F64) -> List<Crossing> {
  require root.x.abs() <= 1e5, root.y.abs() <= 1e5
  claim result.size == placed.size
  claim every chain: Chain {
    if is_pose_of(placed, chain, slack) and is_near_root(placed) {
      is_pose_of(result, chain, board_slack)
    }
  }

  // Nothing is proved of sines and cosines, so `unit` makes sure that the turn doesn't also scale.
  turn = plane.direction(heading).unit()
  placed.map(crossing => crossing.carried(root, turn))
}

fn Crossing.carried(self, root: Point, turn: Point) -> Crossing {
  proved require is_within(root, 1e5), is_unit(turn)
  claim identical(result.near, @near.carried(root, turn))
    and identical(result.far, @far.carried(root, turn))
  claim every pair: Pair {
    if is_made_as(self, pair, slack) and @is_near_root() { is_made_as(result, pair, board_slack) }
  } by {
    keeps_its_shape(self, result, root, turn, pair)
  }

  Crossing {
    near: @near.carried(root, turn),
    pivot: root + @pivot.turned(turn),
    far: @far.carried(root, turn),
  }
}

fn Rung.carried(self, root: Point, turn: Point) -> Rung {
  Rung { left: root + @left.turned(turn), right: root + @right.turned(turn) }
}
