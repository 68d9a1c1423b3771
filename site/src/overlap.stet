// Where two ribs that overlap at the root part. A *side* is a line through a rib's holes from root
// to tip, with an edge for each pair.
import ./edge { Edge, GridPoint, share_a_point }

part proofs/overlap

// The hole that a piece starts at on each side, counted from 0 at its root.
pub data Start { first: Size, next: Size }

pub const at_roots = Start { first: 0, next: 0 }

// Returns none if the sides don't overlap at the root.
pub fn start_beyond(first: [GridPoint], next: [GridPoint]) -> Start? {
  // Each side starts beyond every crossing that's before halfway, and just beyond one of them.
  claim every i in 1..first.size {
    every j in 1..next.size {
      if cross_before_halfway(first, next, i, j) {
        result is some(found) and i <= found.first and j <= found.next
      }
    }
  }

  claim if result is some(found) { is_just_beyond(found, first, next) }

  var start = at_roots
  for i in 1..first.size {
    for j in 1..next.size {
      if cross_before_halfway(first, next, i, j) {
        start = Start { first: max(start.first, i), next: max(start.next, j) }
      }
    }
  }

  if start == at_roots { none } else { start }
}

// Tries the edge that leads to the first side's hole `i` against the one to the next's hole `j`.
fn cross_before_halfway(first: [GridPoint], next: [GridPoint], i: Size, j: Size) -> Bool {
  (a, b) = (Edge { from: first[i - 1], to: first[i] }, Edge { from: next[j - 1], to: next[j] })
  at = meeting_of(a, b) else return false
  2 * ((i - 1) * at.whole + at.s) < (first.size - 1) * at.whole
    and 2 * ((j - 1) * at.whole + at.t) < (next.size - 1) * at.whole
}

// A point that's `s` parts in `whole` of the way along one edge, and `t` along another.
data Meeting { s: Int, t: Int, whole: Int }

// Where two edges cross or touch, unless they're parallel. An edge's far end doesn't count, since
// it belongs to the edge that follows.
fn meeting_of(a: Edge, b: Edge) -> Meeting? {
  claim if result is some(found) {
    share_a_point(a, b, found.s, found.t, found.whole) and max(found.s, found.t) < found.whole
  }

  (s, t) = (b.side_of(a.from), -a.side_of(b.from))
  whole = s - b.side_of(a.to)
  at = if whole < 0 { Meeting { s: -s, t: -t, whole: -whole } } else { Meeting { s, t, whole } }
  if 0 <= at.s < at.whole and 0 <= at.t < at.whole { at } else { none }
}
