// The spec behind overlap.stet's claims, and the proof that two edges' meeting is never missed.
part of overlap

spec fn is_just_beyond(start: Start, first: [GridPoint], next: [GridPoint]) -> Bool {
  1 <= start.first <= first.size / 2
    and 1 <= start.next <= next.size / 2
    and (any j in 1..next.size { cross_before_halfway(first, next, start.first, j) })
    and any i in 1..first.size { cross_before_halfway(first, next, i, start.next) }
}

// Where edges that aren't parallel share a point, it's found, and as far along each as it is.
pub proof fn finds_every_meeting(a: Edge, b: Edge, s: Int, t: Int, whole: Int) {
  require share_a_point(a, b, s, t, whole), s < whole, t < whole
  require (a.to.right - a.from.right) * (b.to.above - b.from.above)
    != (a.to.above - a.from.above) * (b.to.right - b.from.right)
  claim if meeting_of(a, b) returns found {
    found is some(at) and at.s * whole == s * at.whole and at.t * whole == t * at.whole
  }

  // The shared point is on each edge's line, so it divides the other as that line does.
  spec (a_run, a_rise) = (a.to.right - a.from.right, a.to.above - a.from.above)
  spec (b_run, b_rise) = (b.to.right - b.from.right, b.to.above - b.from.above)
  spec (right, above) = (a.from.right - b.from.right, a.from.above - b.from.above)
  spec turn = a_run * b_rise - a_rise * b_run
  is_the_same_share(b_run * above - b_rise * right, turn, s, whole)
  is_the_same_share(a_run * above - a_rise * right, turn, t, whole)
}

proof fn is_the_same_share(part: Int, of: Int, s: Int, whole: Int) {
  require part * whole == s * of, 0 <= s < whole, of != 0
  claim if of > 0 { 0 <= part < of } else { of < part <= 0 }
}
