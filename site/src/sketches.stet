// Ready-made drawings, to start from.
import ./board_area { mark }
import ./plane { Point, direction, point }
import ./stroke { Stroke, Strokes }

pub table Sketch | label: Str {
  lily           | "Lily"
  moth           | "Moth"
  comet          | "Comet"
  fern           | "Fern"
}

pub fn Sketch.strokes(self) -> Strokes {
  lines: List<List<Point>> = match self {
    :lily => with_mirror_images(
      [
        curve([(930, 1200), (640, 1130), (520, 660), (150, 800)]),
        curve([(1060, 1100), (880, 860), (960, 400), (560, 250)]),
      ],
      middle: [curve([(1200, 1060), (1200, 800), (1200, 400), (1200, 130)])],
    )
    :moth => with_mirror_images([
      curve([(860, 1200), (620, 1120), (400, 1200), (280, 1420)]),
      curve([(980, 1100), (760, 820), (420, 720), (150, 830)]),
      curve([(1110, 1040), (1080, 560), (760, 220), (330, 190)]),
    ])
    :comet => [
      curve([(760, 1120), (260, 800), (520, 60), (1500, 170)]),
      curve([(930, 1080), (800, 520), (1500, 380), (2130, 480)]),
      curve([(1100, 1100), (1350, 720), (1750, 1220), (2230, 1000)]),
    ]
    :fern => [
      List.filled_by(121, i => {
        share = F64(i) / 120.0
        point(1270.0, 730.0) + direction(2.5 + 8.0 * share) * (720.0 - 560.0 * share)
      }),
    ]
  }

  lines.map(line => Stroke(line))
}

fn curve(controls: [(Int, Int); 4]) -> List<Point> {
  p = controls.map(((x, y)) => point(F64(x), F64(y)))
  plane.curve([p[0], p[1], p[2], p[3]])
}

fn with_mirror_images(left: [List<Point>], middle: [List<Point>] = []) -> List<List<Point>> {
  left + middle + left.reversed().map(line => line.map(p => point(2.0 * mark.x - p.x, p.y)))
}
