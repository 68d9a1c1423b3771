// Where holes are, as the plan gives them: in whole millimeters right of and above some origin.
import ./numbering { Joint }
import ./plane { Point, nearest_whole, point }
import ./rib { Rib }

pub data Place { right: Int, above: Int }
pub data Hole { number: Int, at: Place }

// `joints` has the places of all of the rib's joints on the board.
pub fn locate(rib: Int, joints: [Point], joint: Joint, origin: Point) -> Hole {
  claim result.number == 100 * rib + joint.index() + 1
    and result.at.is_near(joints[joint.index()], origin)

  at = joints[joint.index()]
  Hole {
    number: joint.number(rib),
    at: Place { right: nearest_whole(at.x - origin.x), above: nearest_whole(origin.y - at.y) },
  }
}

// Half a millimeter each way is under a millimeter in all.
pub spec fn Place.is_near(self, joint: Point, origin: Point) -> Bool {
  (F64(@right) - (joint.x - origin.x)).abs() <= 0.501
    and (F64(@above) - (origin.y - joint.y)).abs() <= 0.501
}

// The hole is where the board has, at 100%, the joint that the strips give this number.
pub spec fn Hole.is_true_to(self, of: Rib, origin: Point) -> Bool {
  (joints, index) = (of.open_joints(), @number - 100 * of.number - 1)
  0 <= index < joints.size and @at.is_near(joints[index], origin)
}

pub fn Place.on_board(self, origin: Point) -> Point { origin + point(F64(@right), -F64(@above)) }
