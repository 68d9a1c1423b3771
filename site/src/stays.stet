// A stay is a card link across the two free holes at one end of a rib. It keeps the rib open.
import ./chain { millimeters }
import ./numbering { joint_number }
import ./plane { Point }
import ./rib { Rib }

pub type End = root | tip

// `span` is from one hole to the other, in tenths of a millimeter.
pub data Stay { rib: Int, end: End, span: Int, holes: [Int; 2] }

pub fn stays_for(of: Rib) -> List<Stay> {
  joints = of.open_joints()
  [stay_across(of.number, :root, joints, 0), stay_across(of.number, :tip, joints, joints.size - 2)]
}

// `left` is the place of the first hole among the joints, and the second is the next.
fn stay_across(rib: Int, end: End, joints: [Point], left: Size) -> Stay {
  Stay {
    rib,
    end,
    span: plane.nearest_whole(10.0 * joints[left].distance_to(joints[left + 1])),
    holes: [joint_number(rib, left), joint_number(rib, left + 1)],
  }
}
