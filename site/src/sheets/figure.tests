const room = point(205.0, 155.0)

fn box(width: F64, height: F64) -> List<Point> {
  [point(0.0, 0.0), point(width, 0.0), point(width, height), point(0.0, height), point(0.0, 0.0)]
}

fn scale_of(width: F64, height: F64) -> Int {
  Figure([box(width, height)], point(0.0, 0.0), [], room).scale
}

// The border leaves 200 × 150 mm.
test scale_of {
  10.0, 10.0     => 1
  2000.0, 1500.0 => 10
  2001.0, 1500.0 => 11
  2000.0, 1501.0 => 11
  100.0, 1600.0  => 11
}

fn expect_legible(lines: [List<Point>], mark: Point, targets: [Target]) -> Figure {
  figure = Figure(lines, mark, targets, room)
  on_paper = lines.map(line => line.map(p => figure.on_paper(p)))
  (low, high) = plane.bounds(on_paper.flat_map(line => line) + [figure.on_paper(mark)])
  expect low.x >= 2.0 and low.y >= 2.0 and high.x <= 203.0 and high.y <= 153.0
  expect figure.labels.map(label => (label.number, label.target))
    == targets.map(target => (target.number, figure.on_paper(target.at)))
  for i, label in figure.labels {
    others = figure.labels[..i] + figure.labels[i + 1..]
    expect 4.0 <= label.at.x <= 201.0 and 4.0 <= label.at.y <= 151.0
    expect label.at.distance_to(figure.on_paper(mark)) >= 6.0
    expect others.all(other => other.at.distance_to(label.at) >= 8.0)
    expect (on_paper + others.map(other => other.leader())).all(
      line => label.at.distance_from(line) >= 4.0
    )
  }

  figure
}

type Scribbles = List<[(u8, u8); 4]> where it.size <= 9

test "labels are clear of the lines, the mark and each other" (
  scribbles: Scribbles,
  mark: (u8, u8),
) {
  lines: List<List<Point>> =
    scribbles.map(line => line.map(((x, y)) => point(F64(x), F64(y)) * 9.0))
  targets = List.filled_by(lines.size, i => Target { number: i + 1, at: lines[i][3] })
  _ = expect_legible(lines, point(F64(mark.0), F64(mark.1)) * 9.0, targets)
}

test "nine labels can point to one place" {
  at = each(point(0.0, 0.0), point(1000.0, 0.0), point(1000.0, 750.0))
  targets = List.filled_by(9, i => Target { number: i + 1, at })
  _ = expect_legible([box(2000.0, 1500.0), [point(0.0, 1500.0), at]], at, targets)
}

test "a drawing that would fill its room is made smaller, to leave some for its labels" {
  hatching = List.filled_by(41, i => box(F64(i) * 50.0, 1500.0))
  target = Target { number: 1, at: point(1000.0, 750.0) }
  expect expect_legible(hatching, point(0.0, 0.0), [target]).scale == 11
}
