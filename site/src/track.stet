// The path that a rib's handle follows, from the suitcase to the furthest that it can be pulled.
import ./plane { Point }
import ./pose
import ./rib { Rib }

const steps = 300

// A handle that's this near the drawn shape settles into it.
const detent = 0.02

pub type Track { pub readonly points: List<Point>, most_pull: F64 }

pub fn Track.new(of: Rib) -> Track {
  most_pull = of.travel.most_pull()
  points =
    List.filled_by(steps + 1, step => pose.tip(of.crossings(most_pull * F64(step) / F64(steps))))

  Track { points, most_pull }
}

// The pull that brings the handle nearest the pointer. Moving costs a little too, so that the
// handle doesn't jump where its track crosses itself.
pub fn Track.pull_toward(self, pointer: Point, from: F64) -> F64 {
  reluctance = plane.length_of(@points) / 8.0
  var best = from, least = F64.infinity()
  for step, place in @points {
    pull = @most_pull * F64(step) / F64(steps)
    cost = place.distance_to(pointer) + (pull - from).abs() * reluctance
    if cost < least { (best, least) = (pull, cost) }
  }

  if best.is_near(1.0, detent) { 1.0 } else { best }
}
