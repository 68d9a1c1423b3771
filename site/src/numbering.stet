// Joints are numbered like hotel rooms: 214 is the fourteenth joint of rib 2.

// `index` is the joint's place in `pose.joints`.
pub fn joint_number(rib: Int, index: Int) -> Int { 100 * rib + index + 1 }

pub fn pivot_number(rib: Int, pair: Int) -> Int { joint_number(rib, 3 * pair + 2) }
