// Fits a drawing of the model onto a sheet, and finds a clear place for each of its labels.
import ../plane { Point, direction, point }

// These are in millimeters on the paper. A label has up to three digits.
pub const mark_radius = 2.0
pub const label_radius = 4.0
const border = mark_radius + 0.5
const ring_step = 2.0

// A label stays this far from what the others point to, so it takes up under 40° of the view from
// there. Eight labels then leave a gap for one of the directions, and no target is walled in.
const elbow_room = 3.0 * label_radius
const directions = List.filled_by(64, i => direction((F64(i) * 360.0 / 64.0).to_radians()))

// A number, and the place in the model that it names.
pub data Target { number: Int, at: Point }

// A number on the paper, and the place there that its leader line points to.
pub data Label { number: Int, at: Point, target: Point }

// The paper has 1 mm for `scale` in the model. `offset` is where the model's origin falls.
pub data Figure { scale: Int, offset: Point, labels: List<Label> }

pub fn Figure.on_paper(self, p: Point) -> Point { @offset + p / F64(@scale) }

// The leader line stops short of its number.
pub fn Label.leader(self) -> List<Point> { [@target, @at + (@target - @at).unit() * label_radius] }

// Draws the lines and the mark as large as they fit in `room`, along with their labels.
pub fn Figure.new(lines: [List<Point>], mark: Point, targets: [Target], room: Point) -> Figure {
  require targets.size <= 9

  (low, high) = plane.bounds([mark] + lines.flat_map(line => line))
  (size, within) = (high - low, room - 2.0 * border)
  var scale = max(plane.round_up(max(size.x / within.x, size.y / within.y)), 1)
  loop {
    bare = Figure { scale, offset: (room - (low + high) / F64(scale)) / 2.0, labels: [] }
    if labels_for(bare, lines, mark, targets, room) is some(labels) {
      return Figure { ..bare, labels }
    }

    scale += 1
  }
}

// Returns none if the drawing leaves no room for one of them.
fn labels_for(
  figure: Figure,
  lines: [List<Point>],
  mark: Point,
  targets: [Target],
  room: Point,
) -> List<Label>? {
  var inked = lines.map(line => line.map(p => figure.on_paper(p)))
  spots = targets.map(target => figure.on_paper(target.at)) + [figure.on_paper(mark)]
  var labels = List<Label>()
  for index, target in targets {
    others = spots[..index] + spots[index + 1..]
    at = try nearest_clearing(spots[index], others, inked, labels, room)
    labels.push(Label { number: target.number, at, target: spots[index] })
    inked.push([spots[index], at])
  }

  labels
}

// Searches in rings round the target, and takes the roomiest place on the first ring that has one.
fn nearest_clearing(
  target: Point,
  others: [Point],
  inked: [List<Point>],
  labels: [Label],
  room: Point,
) -> Point? {
  var radius = label_radius + ring_step
  while radius < room.x + room.y {
    places = directions.map(way => target + way * radius).filter(at => {
      label_radius <= min(min(at.x, room.x - at.x), min(at.y, room.y - at.y))
        and others.all(other => at.distance_to(other) >= elbow_room)
        and labels.all(label => is_clear_of(label, at, target))
        and inked.all(line => at.distance_from(line) >= label_radius)
    })

    if places.max_by(at => at.distance_from_any(inked)) is some(at) { return at }
    radius += ring_step
  }

  none
}

// Whether a new label and its leader would leave an earlier one alone.
fn is_clear_of(earlier: Label, at: Point, target: Point) -> Bool {
  earlier.at.distance_to(at) >= 2.0 * label_radius
    and earlier.at.distance_from([target, at]) >= label_radius
}
