// Straight edges between the points of a square grid. Those are whole numbers, so that every test
// on them is exact. How fine the grid is, is up to the caller.

pub data GridPoint { right: Int, above: Int }
pub data Edge { from: GridPoint, to: GridPoint }

// Positive on the left of the edge's line, negative on its right, and 0 on it.
pub fn Edge.side_of(self, p: GridPoint) -> Int {
  (@to.right - @from.right) * (p.above - @from.above)
    - (@to.above - @from.above) * (p.right - @from.right)
}
