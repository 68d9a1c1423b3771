// Whether a closed outline can be cut. It's judged by the whole millimeters that are printed.
import ./edge { Edge, GridPoint, blend, share_a_point }
import ./survey { Place }

part proofs/outline

// An outline that touches itself, or doubles back along itself, counts as crossing.
pub fn crosses_itself(corners: [Place]) -> Bool {
  edges = edges_of(corners)

  // With so few edges, each is next to all the rest, and they can only overlap by lying in line.
  if edges.size < 4 {
    return edges.any(a => edges.all(b => a.side_of(b.from) == 0))
  }

  for later in 2..edges.size {
    // Each edge has a corner in common with the next, and the last with the first.
    for earlier in (if later == edges.size - 1 { 1 } else { 0 })..later - 1 {
      if meet(edges[earlier], edges[later]) { return true }
    }
  }

  false
}

// Two corners in a row may be at one place, and then there's nothing to cut between them.
fn edges_of(corners: [Place]) -> List<Edge> {
  points = corners.map(corner => GridPoint { right: corner.right, above: corner.above })
  all = List.filled_by(points.size, i => Edge {
    from: points[i],
    to: points[(i + 1) % points.size],
  })

  all.filter(one => one.from != one.to)
}

// Two edges miss if one is wholly to a side of the other's line, or there's a gap between their
// boxes.
fn meet(a: Edge, b: Edge) -> Bool {
  not (is_beside(a, b) or is_beside(b, a) or is_before(a, b) or is_before(b, a))
}

fn is_beside(a: Edge, b: Edge) -> Bool {
  (first, last) = (b.side_of(a.from), b.side_of(a.to))
  min(first, last) > 0 or max(first, last) < 0
}

fn is_before(a: Edge, b: Edge) -> Bool {
  max(a.from.right, a.to.right) < min(b.from.right, b.to.right)
    or max(a.from.above, a.to.above) < min(b.from.above, b.to.above)
}
