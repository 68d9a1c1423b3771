// The order of a sail's ribs. Foil joins each one's right side to the next one's left.
import ./board_area { Dot, mark }
import ./roots { spot_radius }
import ./stroke { Stroke }

part proofs/order

// Ribs that start apart make a fan if they spread by more than that gap within this length.
const spreading_length = 600

// How two ribs lie, from the way that says most about their order to the way that says least.
type Kinship = fan | parallel | unrelated

// Each kinship narrows the places that those before it have left, so that no other rib can put a
// fan out of order.
pub fn place_for(new: Stroke, strokes: [Stroke]) -> Int {
  claim 0 <= result <= strokes.size
  claim result == 0 or not comes_before(new, strokes[result - 1])
  claim result == strokes.size or comes_before(new, strokes[result])

  var first = 0, last = strokes.size
  for round, wanted in Kinship.all {
    invariant are_bounds(first, last, new, strokes)

    for index, other in strokes {
      // A rib leaves the range once its round has reached it, so in the end the range is empty.
      invariant every i in first..last {
        Int(kinship(new, strokes[i])) >= round + (if i < index { 1 } else { 0 })
      }

      if first <= index < last and kinship(new, other) == wanted {
        if comes_before(new, other) { last = index } else { first = index + 1 }
      }
    }
  }

  first
}

// A curved rib is judged by the straight line from its root to its tip.
fn kinship(a: Stroke, b: Stroke) -> Kinship {
  // Their angle's tangent is `apart / along`.
  (apart, along) = (way(a).cross(way(b)).abs(), way(a).dot(way(b)))
  gap = a.root().squared_distance_to(b.root()).isqrt()
  if gap <= 2 * spot_radius and gap * along <= spreading_length * apart { return :fan }
  if 4 * apart < along { :parallel } else { :unrelated }
}

// Ribs that lie along one line go by their ends, so that it doesn't matter which was drawn first.
fn comes_before(a: Stroke, b: Stroke) -> Bool {
  claim if a.root() == b.root() {
    if result { is_clockwise(a, b) } else { is_clockwise(b, a) }
  }

  claim if are_parallel(a, b) {
    if result { not is_left_of(b.root(), a) } else { not is_left_of(a.root(), b) }
  }

  proof if are_parallel(a, b) { parallel_ribs_agree(a, b) }
  lead = match kinship(a, b) {
    :fan if heads_left(a) != heads_left(b) => return heads_left(a)
    :fan => way(a).cross(way(b))
    :parallel => area_between(a, b)
    :unrelated => return bearing(a) < bearing(b)
  }

  lead > 0 or (lead == 0 and ends(a) < ends(b))
}

// Straight down counts, and straight up doesn't.
fn heads_left(one: Stroke) -> Bool { (way(one).x, -way(one).y) < (0, 0) }

// Twice the area between two ribs, which is negative if b is on a's left.
fn area_between(a: Stroke, b: Stroke) -> Int {
  step(a.root(), b.tip()).cross(step(a.tip(), b.root()))
}

// Where a rib's middle is, from left to right round the suitcase.
fn bearing(one: Stroke) -> F64 {
  away = one.dots[one.dots.size / 2].point() - mark
  away.x.atan2(-away.y)
}

fn ends(one: Stroke) -> (Int, Int, Int, Int) {
  (one.root().x, -one.root().y, one.tip().x, -one.tip().y)
}

// From one dot to another, in whole millimeters, so that every test is exact.
data Step { x: Int, y: Int }

fn step(from: Dot, to: Dot) -> Step { Step { x: to.x - from.x, y: to.y - from.y } }
fn way(one: Stroke) -> Step { step(one.root(), one.tip()) }

fn Step.dot(self, other: Step) -> Int { @x * other.x + @y * other.y }

// This is positive if `other` is clockwise from here.
fn Step.cross(self, other: Step) -> Int { @x * other.y - @y * other.x }
