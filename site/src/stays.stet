// A stay is a card link across the two free holes at one end of a rib. It keeps the rib open.
import ./numbering { End }
import ./plane { Point }
import ./rib { Rib }
import ./strips

// `span` is from one hole to the other, in tenths of a millimeter.
pub data Stay { rib: Int, end: End, span: Int, holes: [Int; 2] }

pub fn stays_for(of: Rib) -> List<Stay> {
  spec first = 100 * of.number + 1
  spec last = 100 * of.number + 3 * of.pairs() + 2
  claim result.size == 2
  claim result[0].holes[0] == first and result[0].holes[1] == first + 1
  claim result[1].holes[0] == last - 1 and result[1].holes[1] == last

  // Its holes are as far apart as the joints with their numbers are at 100%, to the nearest 0.1 mm.
  spec open = of.open_joints()
  claim every stay in result {
    (
      F64(stay.span) - 10.0 * open[stay.holes[0] - first].distance_to(open[stay.holes[1] - first])
    ).abs() <= 0.501
  }

  joints = of.open_joints()
  [stay_at(:root, of, joints), stay_at(:tip, of, joints)]
}

// The stays take just the strips' free holes: the first pair's first, and the last pair's last. So
// they share those fasteners, and need no others.
pub proof fn take_the_free_holes(of: Rib, index: Size, hole: Size) {
  require index < 2 * of.pairs(), hole < 3
  require strips.strips_for(of.number, of.travel.chain) returns _, stays_for(of) returns _

  spec strip = strips.strips_for(of.number, of.travel.chain)[index]
  spec (root, tip) = (stays_for(of)[0].holes, stays_for(of)[1].holes)
  spec number = strip.holes[hole]
  claim (number == root[0] or number == root[1]) == (strip.pair == 0 and hole == 0)
  claim (number == tip[0] or number == tip[1]) == (strip.pair == of.pairs() - 1 and hole == 2)
}

fn stay_at(end: End, of: Rib, joints: [Point]) -> Stay {
  [left, right] = numbering.free_joints(end, of.pairs())
  Stay {
    rib: of.number,
    end,
    span: plane.nearest_whole(10.0 * joints[left.index()].distance_to(joints[right.index()])),
    holes: [left.number(of.number), right.number(of.number)],
  }
}
