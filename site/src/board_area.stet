// The drawing board's size, and places on it, in millimeters of the finished model.
import json { Json }
import ./plane { Point, point }

pub const board_width = 2400
pub const board_height = 1600

// The middle of the suitcase's bottom edge. The ribs grow away from it, and the map measures from
// it.
pub const mark = point(1200.0, 1560.0)

pub data Dot { x: Int, y: Int } where 0 <= x <= board_width and 0 <= y <= board_height
pub Dot is Json

pub fn Dot.point(self) -> Point { point(F64(@x), F64(@y)) }

pub fn Dot.squared_distance_to(self, other: Dot) -> Int {
  (@x - other.x) * (@x - other.x) + (@y - other.y) * (@y - other.y)
}

pub fn keep_on_board(p: Point) -> Point { nearest_dot(p).point() }

pub fn nearest_dot(p: Point) -> Dot {
  Dot {
    x: p.x.round().to_int_clamped(0, board_width),
    y: p.y.round().to_int_clamped(0, board_height),
  }
}
