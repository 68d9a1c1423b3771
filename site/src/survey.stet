// Where holes are, as the plan gives them: in whole millimeters right of and above some origin.
import ./numbering { joint_number }
import ./plane { Point, nearest_whole, point }

pub data Place { right: Int, above: Int }
pub data Hole { number: Int, at: Place }

// `index` is the hole's place among its rib's joints.
pub fn locate(rib: Int, joints: [Point], index: Size, origin: Point) -> Hole {
  offset = joints[index] - origin
  Hole {
    number: joint_number(rib, index),
    at: Place { right: nearest_whole(offset.x), above: nearest_whole(-offset.y) },
  }
}

pub fn Place.on_board(self, origin: Point) -> Point { origin + point(F64(@right), -F64(@above)) }
