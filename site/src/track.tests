import ./helpers/lines { sail_of }
import ./plane { direction, point }
import ./stroke { Stroke }

fn arc_of(radius: F64, start: F64, sweep: F64) -> Stroke {
  center = point(1200.0, 800.0)
  Stroke(List.filled_by(100, i => center + direction(start + sweep * F64(i) / 99.0) * radius))
}

test "a wide arc that's pulled to its far stop can be led back into the suitcase" {
  arc = sail_of([arc_of(500.0, 0.0, 4.0)]).ribs[0]
  track = Track(arc)
  var pull = arc.travel.most_pull()
  for place in track.points.reversed() { pull = track.pull_toward(place, pull) }
  expect pull == 0.0
}

type Radius = Int where 50 <= it <= 700

test "any handle stays under a pointer that follows its track, from stop to stop" (
  radius: Radius,
  start: u8,
  sweep: i8,
) {
  set_time_limit(120s)
  arc = sail_of([arc_of(F64(radius), F64(start) / 40.0, F64(sweep) / 18.0)]).ribs[0]
  track = Track(arc)
  var pull = 0.0
  for (places, stop) in [
    (track.points, arc.travel.stretched),
    (track.points.reversed(), arc.travel.folded),
  ] {
    for place in places {
      pull = track.pull_toward(place, pull)

      // Near the drawn shape, the handle settles into it.
      expect pull == 1.0 or pose.tip(arc.crossings(pull)).distance_to(place) < 0.01
    }

    expect arc.travel.stop_at(pull) == stop
  }
}
