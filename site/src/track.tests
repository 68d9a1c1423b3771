import ./packing { Suitcase }
import ./plane { direction, point }
import ./stroke { Stroke }

fn rib_on_arc(radius: F64, start: F64, sweep: F64) -> Rib {
  line = List.filled_by(
    100,
    i => point(1200.0, 800.0) + direction(start + sweep * F64(i) / 99.0) * radius,
  )
  rib.pack([rib.builds_for(Stroke(line))], Suitcase { width: 550, depth: 350 }).ribs[0]
}

test "a wide arc that's pulled to its far stop can be led back into the suitcase" {
  arc = rib_on_arc(500.0, 0.0, 4.0)
  track = Track(arc)
  var pull = arc.travel.most_pull()
  for place in track.points.reversed() { pull = track.pull_toward(place, pull) }
  expect pull == 0.0
}
