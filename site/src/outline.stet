// Whether a closed outline can be cut. It's judged by the whole millimeters that are printed.
import ./edge { Edge, GridPoint }
import ./survey { Place }

// An outline that touches itself, or doubles back along itself, counts as crossing.
pub fn crosses_itself(corners: [Place]) -> Bool {
  edges = edges_of(corners)

  // With so few edges, each is next to all the rest, and they can only overlap by lying in line.
  if edges.size < 4 {
    return edges.any(a => edges.all(b => a.side_of(b.from) == 0))
  }

  for later in 2..edges.size {
    // Each edge has a corner in common with the next, and the last with the first.
    for earlier in (if later == edges.size - 1 { 1 } else { 0 })..later - 1 {
      if meet(edges[earlier], edges[later]) { return true }
    }
  }

  false
}

// Two corners in a row may be at one place, and then there's nothing to cut between them.
fn edges_of(corners: [Place]) -> List<Edge> {
  points = corners.map(corner => GridPoint { right: corner.right, above: corner.above })
  all = List.filled_by(points.size, i => Edge {
    from: points[i],
    to: points[(i + 1) % points.size],
  })

  all.filter(one => one.from != one.to)
}

// Two edges miss if one is wholly to a side of the other's line, or there's a gap between their
// boxes.
fn meet(a: Edge, b: Edge) -> Bool {
  not (is_beside(a, b) or is_beside(b, a) or is_before(a, b) or is_before(b, a))
}

fn is_beside(a: Edge, b: Edge) -> Bool {
  (first, last) = (b.side_of(a.from), b.side_of(a.to))
  min(first, last) > 0 or max(first, last) < 0
}

fn is_before(a: Edge, b: Edge) -> Bool {
  max(a.from.right, a.to.right) < min(b.from.right, b.to.right)
    or max(a.from.above, a.to.above) < min(b.from.above, b.to.above)
}

// A point that's `s` parts in `whole` of the way along one edge, and `t` along another.
pub data Meeting { s: Int, t: Int, whole: Int }

// Where two edges cross or touch, unless they're parallel. An edge's far end doesn't count, since
// it belongs to the edge that follows.
pub fn meeting_of(a: Edge, b: Edge) -> Meeting? {
  claim if result is some(found) {
    share_a_point(a, b, found.s, found.t, found.whole) and max(found.s, found.t) < found.whole
  }

  (s, t) = (b.side_of(a.from), -a.side_of(b.from))
  whole = s - b.side_of(a.to)
  at = if whole < 0 { Meeting { s: -s, t: -t, whole: -whole } } else { Meeting { s, t, whole } }
  if 0 <= at.s < at.whole and 0 <= at.t < at.whole { at } else { none }
}

// No crossing is missed. Two edges are said to meet if they share a point, which is `s` parts in
// `whole` of the way along one, and `t` along the other.
pub proof fn sees_every_crossing(a: Edge, b: Edge, s: Int, t: Int, whole: Int) {
  require share_a_point(a, b, s, t, whole)
  claim if meet(a, b) returns met { met }

  rules_out_a_gap(a, b, s, t, whole)
  rules_out_a_gap(b, a, t, s, whole)
}

// Where edges that aren't parallel share a point, it's found, and as far along each as it is.
pub proof fn finds_every_meeting(a: Edge, b: Edge, s: Int, t: Int, whole: Int) {
  require share_a_point(a, b, s, t, whole), s < whole, t < whole
  require (a.to.right - a.from.right) * (b.to.above - b.from.above)
    != (a.to.above - a.from.above) * (b.to.right - b.from.right)
  claim if meeting_of(a, b) returns found {
    found is some(at) and at.s * whole == s * at.whole and at.t * whole == t * at.whole
  }

  // The shared point is on each edge's line, so it divides the other as that line does.
  spec (a_run, a_rise) = (a.to.right - a.from.right, a.to.above - a.from.above)
  spec (b_run, b_rise) = (b.to.right - b.from.right, b.to.above - b.from.above)
  spec (right, above) = (a.from.right - b.from.right, a.from.above - b.from.above)
  spec turn = a_run * b_rise - a_rise * b_run
  is_the_same_share(b_run * above - b_rise * right, turn, s, whole)
  is_the_same_share(a_run * above - a_rise * right, turn, t, whole)
}

proof fn is_the_same_share(part: Int, of: Int, s: Int, whole: Int) {
  require part * whole == s * of, 0 <= s < whole, of != 0
  claim if of > 0 { 0 <= part < of } else { of < part <= 0 }
}

spec fn share_a_point(a: Edge, b: Edge, s: Int, t: Int, whole: Int) -> Bool {
  whole > 0
    and 0 <= s <= whole
    and 0 <= t <= whole
    and blend(a.from.right, a.to.right, s, whole) == blend(b.from.right, b.to.right, t, whole)
    and blend(a.from.above, a.to.above, s, whole) == blend(b.from.above, b.to.above, t, whole)
}

// The number that's `part` of the way between two others, times `whole`.
spec fn blend(from: Int, to: Int, part: Int, whole: Int) -> Int {
  from * (whole - part) + to * part
}

// The shared point is on b's line and in b's box, and it's between a's ends.
proof fn rules_out_a_gap(a: Edge, b: Edge, s: Int, t: Int, whole: Int) {
  require share_a_point(a, b, s, t, whole)
  claim if is_beside(a, b) returns beside { not beside }
  claim not is_before(a, b)

  spec (run, rise) = (b.to.right - b.from.right, b.to.above - b.from.above)
  spec first = run * (a.from.above - b.from.above) - rise * (a.from.right - b.from.right)
  spec last = run * (a.to.above - b.from.above) - rise * (a.to.right - b.from.right)
  prove blend(first, last, s, whole) == 0
  stays_between(first, last, s, whole)
  stays_between(a.from.right, a.to.right, s, whole)
  stays_between(a.from.above, a.to.above, s, whole)
  stays_between(b.from.right, b.to.right, t, whole)
  stays_between(b.from.above, b.to.above, t, whole)
}

proof fn stays_between(from: Int, to: Int, part: Int, whole: Int) {
  require 0 <= part <= whole
  claim min(from, to) * whole <= blend(from, to, part, whole) <= max(from, to) * whole
}
