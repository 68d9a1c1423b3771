// The lemmas behind pose.stet's claims. Each is a fact of geometry, with room for rounding.
part of pose

proof fn keeps_its_bars(before: Crossing, after: Crossing, root: Point, turn: Point, length: F64) {
  require is_within(root, 1e5), is_unit(turn), 50.0 <= length <= 240.0
  require identical(after.near, before.near.carried(root, turn))
  require identical(after.far, before.far.carried(root, turn))
  require before.is_near_root(), has_bars_of(before, length, slack)
  claim has_bars_of(after, length, board_slack)

  stay_apart(before.near.left, before.far.right, root, turn, length)
  stay_apart(before.near.right, before.far.left, root, turn, length)
}

proof fn stay_apart(a: Point, b: Point, root: Point, turn: Point, length: F64) {
  require is_within(a, 1e4), is_within(b, 1e4), is_within(root, 1e5), is_unit(turn)
  require 14.0 <= length <= 240.0, are_apart_by(a, b, length, slack)
  claim are_apart_by(root + a.turned(turn), root + b.turned(turn), length, board_slack)
}
