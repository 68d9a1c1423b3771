// The path that a rib's handle follows, from the suitcase to the furthest that it can be pulled.
import ./plane { Point }
import ./pose
import ./rib { Rib }

const steps = 300

// A handle that's this near the drawn shape settles into it.
const detent = 0.02

// `walked` has the distance along the track to each of its points.
pub type Track { pub readonly points: List<Point>, walked: List<F64>, most_pull: F64 }

pub fn Track.new(of: Rib) -> Track {
  most_pull = of.travel.most_pull()
  points =
    List.filled_by(steps + 1, step => pose.tip(of.crossings(most_pull * F64(step) / F64(steps))))
  walked = List.filled_by(steps + 1, step => plane.length_of(points[..=step]))
  Track { points, walked, most_pull }
}

// The pull that brings the handle nearest the pointer. Moving costs a little too, so that the
// handle doesn't jump where its track crosses itself. That's a share of the distance moved, so it
// never outweighs following the pointer along the track.
pub fn Track.pull_toward(self, pointer: Point, from: F64) -> F64 {
  start = @walked[(from / @most_pull * F64(steps)).round().to_int_clamped(0, steps)]
  var best = from, least = F64.infinity()
  for step, place in @points {
    cost = place.distance_to(pointer) + (@walked[step] - start).abs() / 8.0
    if cost < least { (best, least) = (@most_pull * F64(step) / F64(steps), cost) }
  }

  if best.is_near(1.0, detent) { 1.0 } else { best }
}
