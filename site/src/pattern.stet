// The pattern for a piece of foil, which joins one rib to the next.
import ./edge { GridPoint }
import ./numbering { Joint, Side }
import ./outline
import ./overlap { Start, at_roots }
import ./plane { Point, nearest_whole, point, round_up }
import ./rib { Rib }
import ./survey { Hole }

const spare = 20.0

// The piece is cut from an upright rectangle, whose bottom left corner is at `origin` on the board.
// Its outline runs `out` along the right side of `rib`, and `back` along the next one's left, and
// leaves out the holes that come before `start`.
pub data Pattern {
  rib: Int,
  start: Start,
  origin: Point,
  width: Int,
  height: Int,
  out: List<Hole>,
  back: List<Hole>,
}

pub fn Pattern.holes(self) -> List<Hole> { @out + @back }

// The outline on the board, as a line that ends where it starts.
pub fn Pattern.line(self) -> List<Point> {
  (@holes() + [@out[0]]).map(hole => hole.at.on_board(@origin))
}

// What the sheet says of a piece that leaves out holes at the roots.
pub fn Pattern.notes(self) -> List<Text> {
  if @start == at_roots { return [] }
  (first, next) = (@out[0].number, @back[@back.size - 1].number)
  ["Starts at holes {first} and {next}, where the ribs part."]
}

// A pattern for each gap between ribs, or none where its outline crosses itself.
pub fn patterns_for(ribs: [Rib]) -> List<Pattern?> {
  claim result.size == max(ribs.size - 1, 0)
  claim every i, found in result { identical(found, pattern_for(ribs[i], ribs[i + 1])) }

  List.filled_by(max(ribs.size - 1, 0), i => pattern_for(ribs[i], ribs[i + 1]))
}

// The whole piece is tried first, since sides that only share their root holes can be cut as they
// are.
fn pattern_for(first: Rib, next: Rib) -> Pattern? {
  // A piece that can be cut whole is. Any other starts beyond the overlap, or has no pattern.
  spec all_of_it = between(first, next, at_roots)
  claim if all_of_it.can_be_cut() {
    result is some(piece) and identical(piece, all_of_it) and piece.joins(first, next, at_roots)
  } else if start_for(first, next) is some(start) {
    (result is not none) == between(first, next, start).can_be_cut()
      and if result is some(piece) { piece.joins(first, next, start) }
  } else {
    result is none
  }

  // Nobody is given a piece that can't be cut, or that lacks a hole beyond a side's halfway point.
  claim if result is some(piece) {
    piece.can_be_cut()
      and piece.out.size - 1 >= first.pairs() / 2
      and piece.back.size - 1 >= next.pairs() / 2
  }

  whole = between(first, next, at_roots)
  if whole.can_be_cut() { return whole }
  shorter = between(first, next, try start_for(first, next))
  if shorter.can_be_cut() { shorter } else { none }
}

fn Pattern.can_be_cut(self) -> Bool { not outline.crosses_itself(@holes().map(hole => hole.at)) }

fn start_for(first: Rib, next: Rib) -> Start? {
  overlap.start_beyond(line_along(first, :right), line_along(next, :left))
}

// The holes on one side of a rib, from root to tip, on a grid of hundredths of a millimeter. Whole
// millimeters could put a hole on the wrong side of a crossing, and floats would miss one that's
// right on it.
fn line_along(of: Rib, side: Side) -> List<GridPoint> {
  spec root_joint = if side == :left { 0 } else { 1 }
  claim result.size == of.pairs() + 1
  claim every rung, found in result {
    is_in_hundredths(found, of.open_joints()[3 * rung + root_joint])
  }

  joints = of.open_joints()
  List.filled_by(of.pairs() + 1, rung => {
    at = joints[Joint.on_rung(rung, side).index()]
    GridPoint { right: nearest_whole(at.x * 100.0), above: nearest_whole(at.y * -100.0) }
  })
}

spec fn is_in_hundredths(found: GridPoint, joint: Point) -> Bool {
  (F64(found.right) - joint.x * 100.0).abs() <= 0.501
    and (F64(found.above) - joint.y * -100.0).abs() <= 0.501
}

fn between(first: Rib, next: Rib, start: Start) -> Pattern {
  require start.first <= first.pairs(), start.next <= next.pairs()
  claim result.joins(first, next, start)

  (near, far) = (first.open_joints(), next.open_joints())
  rights =
    List.filled_by(first.pairs() + 1 - start.first, i => Joint.on_rung(start.first + i, :right))
  lefts = List.filled_by(next.pairs() + 1 - start.next, i => Joint.on_rung(next.pairs() - i, :left))
  (low, high) =
    plane.bounds(rights.map(joint => near[joint.index()]) + lefts.map(joint => far[joint.index()]))
  origin = point(low.x - spare, high.y + spare)
  Pattern {
    rib: first.number,
    start,
    origin,
    width: round_up(high.x - low.x + 2.0 * spare),
    height: round_up(high.y - low.y + 2.0 * spare),
    out: rights.map(joint => survey.locate(first.number, near, joint, origin)),
    back: lefts.map(joint => survey.locate(next.number, far, joint, origin)),
  }
}

// It has every hole on the one rib's right from its start to its tip, and on the other's left from
// its tip to its start.
spec fn Pattern.joins(self, first: Rib, next: Rib, start: Start) -> Bool {
  @rib == first.number
    and @start == start
    and @out.size == first.pairs() + 1 - start.first
    and @back.size == next.pairs() + 1 - start.next
    and (every i, hole in @out {
      hole.number == 100 * first.number + 3 * (start.first + i) + 2
        and hole.is_true_to(first, @origin)
    })
    and every i, hole in @back {
      hole.number == 100 * next.number + 3 * (next.pairs() - i) + 1
        and hole.is_true_to(next, @origin)
    }
}

// What to say of the foil that has no pattern.
pub fn notes_on(patterns: [Pattern?]) -> List<Text> {
  if patterns.is_empty() { return ["A lone rib has no foil pattern."] }

  var notes = List<Text>()
  for i, piece in patterns {
    if piece is none {
      notes.push("No foil pattern between ribs {i + 1} and {i + 2}: its outline crosses itself.")
    }
  }

  notes
}
