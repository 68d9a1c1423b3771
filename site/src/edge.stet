// Straight edges between the points of a square grid. Those are whole numbers, so that every test
// on them is exact. How fine the grid is, is up to the caller.

pub data GridPoint { right: Int, above: Int }
pub data Edge { from: GridPoint, to: GridPoint }

// Positive on the left of the edge's line, negative on its right, and 0 on it.
pub fn Edge.side_of(self, p: GridPoint) -> Int {
  (@to.right - @from.right) * (p.above - @from.above)
    - (@to.above - @from.above) * (p.right - @from.right)
}

// The point that's `s` parts in `whole` of the way along one edge is `t` parts along the other.
pub spec fn share_a_point(a: Edge, b: Edge, s: Int, t: Int, whole: Int) -> Bool {
  whole > 0
    and 0 <= s <= whole
    and 0 <= t <= whole
    and blend(a.from.right, a.to.right, s, whole) == blend(b.from.right, b.to.right, t, whole)
    and blend(a.from.above, a.to.above, s, whole) == blend(b.from.above, b.to.above, t, whole)
}

// The number that's `part` of the way between two others, times `whole`.
pub spec fn blend(from: Int, to: Int, part: Int, whole: Int) -> Int {
  from * (whole - part) + to * part
}
