// SVG path data. A whole layer of a chain is one path, so that a frame changes few elements.
import ./plane { Point }
import ./pose { Crossing }

pub fn line(points: [Point]) -> Text { "M" + points.map(coordinates).join("L") }

// Lines with no length, which round caps turn into dots.
pub fn dots(points: [Point]) -> Text { points.map(p => "M{coordinates(p)}h0").join("") }

pub fn front_bars(placed: [Crossing]) -> Text {
  placed.map(crossing => line([crossing.near.left, crossing.far.right])).join("")
}

pub fn back_bars(placed: [Crossing]) -> Text {
  placed.map(crossing => line([crossing.near.right, crossing.far.left])).join("")
}

fn coordinates(p: Point) -> Text { "{p.x.to_fixed(2)} {p.y.to_fixed(2)}" }
