// The foil is a mesh of small flat facets. Each catches the sun by its place and its crinkle, so
// light sweeps across the sail as it moves.
import ./plane { Point, point }
import ./pose { Crossing }

pub const shades = 24

// A panel has this many facets along its ribs, and from one rib to the next.
const along = 21
const across = 6

// How far a panel's free edge sags toward the roots, as a share of the ribs' length.
const sag = 0.17

// Returns the triangles of each shade, from the darkest. Foil joins each rib to the next. A lone
// rib's is stretched to its own center, like a fan's.
pub fn facets(ribs: [List<Crossing>]) -> List<List<[Point; 3]>> {
  var edges = ribs.map(placed => plane.divide(pose.spine(placed), along))
  if edges.size == 1 { edges.push(List.filled(along + 1, center_of(edges[0]))) }

  var mesh = ribs.flat_map(placed => backing(placed))
  for panel in 1..edges.size { mesh.append(triangles(edges[panel - 1], edges[panel])) }

  var by_shade = List.filled(shades, List<[Point; 3]>())
  for index, corners in mesh {
    by_shade[shade(center_of(corners), index)].push(clockwise(corners))
  }

  by_shade
}

// The foil right behind a rib's bars, which even a lone straight rib has.
fn backing(placed: [Crossing]) -> List<[Point; 3]> {
  placed.flat_map(c => [
    [c.near.left, c.far.left, c.far.right],
    [c.near.left, c.far.right, c.near.right],
  ])
}

// In one SVG path, overlapping triangles that wind opposite ways would cancel and leave a hole.
fn clockwise(corners: [Point; 3]) -> [Point; 3] {
  [a, b, c] = corners
  if (b - a).cross(c - a) < 0.0 { [a, c, b] } else { corners }
}

fn triangles(left: [Point], right: [Point]) -> List<[Point; 3]> {
  var found = List<[Point; 3]>()
  for row in 0..along {
    for column in 0..across {
      (a, b) = (knot(left, right, row, column), knot(left, right, row + 1, column + 1))
      found.push([a, knot(left, right, row + 1, column), b])
      found.push([a, b, knot(left, right, row, column + 1)])
    }
  }

  found
}

fn knot(left: [Point], right: [Point], row: Int, column: Int) -> Point {
  share = F64(column) / F64(across)
  height = F64(row) * (1.0 - 4.0 * sag * share * (1.0 - share))
  below = height.floor().to_int_clamped(0, along - 1)
  (low, high) =
    (left[below].toward(right[below], share), left[below + 1].toward(right[below + 1], share))
  low.toward(high, height - F64(below))
}

fn shade(place: Point, facet: Int) -> Int {
  crinkle = ((F64(facet) * 12.9898).sin() * 43758.5453).floor_mod(1.0)
  wave = (place.distance_to(point(2600.0, -200.0)) / 150.0).sin() * 0.5 + 0.5
  ((0.78 * wave * wave + 0.22 * crinkle) * F64(shades)).to_int_clamped(0, shades - 1)
}

fn center_of(points: [Point]) -> Point {
  var sum = point(0.0, 0.0)
  for p in points { sum += p }
  sum / F64(points.size)
}
