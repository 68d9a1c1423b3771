// The proof that outline.stet misses no crossing of two edges, and its lemmas.
part of outline

// No crossing is missed. Two edges are said to meet if they share a point, which is `s` parts in
// `whole` of the way along one, and `t` along the other.
pub proof fn sees_every_crossing(a: Edge, b: Edge, s: Int, t: Int, whole: Int) {
  require share_a_point(a, b, s, t, whole)
  claim if meet(a, b) returns met { met }

  rules_out_a_gap(a, b, s, t, whole)
  rules_out_a_gap(b, a, t, s, whole)
}

// The shared point is on b's line and in b's box, and it's between a's ends.
proof fn rules_out_a_gap(a: Edge, b: Edge, s: Int, t: Int, whole: Int) {
  require share_a_point(a, b, s, t, whole)
  claim if is_beside(a, b) returns beside { not beside }
  claim not is_before(a, b)

  spec (run, rise) = (b.to.right - b.from.right, b.to.above - b.from.above)
  spec first = run * (a.from.above - b.from.above) - rise * (a.from.right - b.from.right)
  spec last = run * (a.to.above - b.from.above) - rise * (a.to.right - b.from.right)
  prove blend(first, last, s, whole) == 0
  stays_between(first, last, s, whole)
  stays_between(a.from.right, a.to.right, s, whole)
  stays_between(a.from.above, a.to.above, s, whole)
  stays_between(b.from.right, b.to.right, t, whole)
  stays_between(b.from.above, b.to.above, t, whole)
}

proof fn stays_between(from: Int, to: Int, part: Int, whole: Int) {
  require 0 <= part <= whole
  claim min(from, to) * whole <= blend(from, to, part, whole) <= max(from, to) * whole
}
