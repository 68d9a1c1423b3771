// Which joint of a rib is which, and the number that's printed beside its holes. Joints are
// numbered like hotel rooms: 214 is the fourteenth joint of rib 2.

// Looking from root to tip.
pub type Side = left | right

pub type End = root | tip

// Pairs and rungs are both counted from 0 at the root, so pair 0 lies between rungs 0 and 1.
pub type Joint = on_rung(rung: Size, side: Side) | pivot(pair: Size)

// The joint's place in `pose.joints`, which go in threes: a rung's left and right, then a pivot.
pub fn Joint.index(self) -> Int {
  match self {
    :on_rung(rung, :left) => 3 * rung
    :on_rung(rung, :right) => 3 * rung + 1
    :pivot(pair) => 3 * pair + 2
  }
}

pub fn Joint.number(self, rib: Int) -> Int { 100 * rib + @index() + 1 }

pub fn pivot_number(rib: Int, pair: Size) -> Int { Joint.pivot(pair).number(rib) }

pub fn joint_count(pairs: Size) -> Int { Joint.on_rung(pairs, :right).index() + 1 }

// The left and right joints at one end of a rib. Their holes are *free*, since each is in just one
// strip.
pub fn free_joints(end: End, pairs: Size) -> [Joint; 2] {
  rung = if end == :root { 0 } else { pairs }
  [:on_rung(rung, :left), :on_rung(rung, :right)]
}
