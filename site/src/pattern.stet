// The pattern for a piece of foil, which joins one rib to the next.
import ./outline
import ./plane { Point, point, round_up }
import ./rib { Rib }
import ./survey { Hole }

const spare = 20.0

// The piece is cut from an upright rectangle, whose bottom left corner is at `origin` on the board.
// Its outline runs `out` along the right side of `rib`, and `back` along the next one's left.
pub data Pattern {
  rib: Int,
  origin: Point,
  width: Int,
  height: Int,
  out: List<Hole>,
  back: List<Hole>,
}

pub fn Pattern.holes(self) -> List<Hole> { @out + @back }

// The outline on the board, as a line that ends where it starts.
pub fn Pattern.line(self) -> List<Point> {
  (@holes() + [@out[0]]).map(hole => hole.at.on_board(@origin))
}

// A pattern for each gap between ribs, or none where its outline crosses itself.
pub fn patterns_for(ribs: [Rib]) -> List<Pattern?> {
  claim result.size == max(ribs.size - 1, 0)
  claim every i, found in result {
    if found is some(piece) { piece.joins(ribs[i], ribs[i + 1]) }
  }

  List.filled_by(max(ribs.size - 1, 0), i => {
    piece = between(ribs[i], ribs[i + 1])
    if outline.crosses_itself(piece.holes().map(hole => hole.at)) { none } else { piece }
  })
}

// A rib's joints come in threes: left, right and pivot.
fn between(first: Rib, next: Rib) -> Pattern {
  claim result.joins(first, next)

  (near, far) = (first.open_joints(), next.open_joints())
  rights = List.filled_by(first.pairs() + 1, rung => 3 * rung + 1)
  lefts = List.filled_by(next.pairs() + 1, rung => 3 * (next.pairs() - rung))
  (low, high) = plane.bounds(rights.map(i => near[i]) + lefts.map(i => far[i]))
  origin = point(low.x - spare, high.y + spare)
  Pattern {
    rib: first.number,
    origin,
    width: round_up(high.x - low.x + 2.0 * spare),
    height: round_up(high.y - low.y + 2.0 * spare),
    out: rights.map(i => survey.locate(first.number, near, i, origin)),
    back: lefts.map(i => survey.locate(next.number, far, i, origin)),
  }
}

// It has every hole on the one rib's right from the root, and on the other's left from the tip.
spec fn Pattern.joins(self, first: Rib, next: Rib) -> Bool {
  @rib == first.number
    and @out.size == first.pairs() + 1
    and @back.size == next.pairs() + 1
    and (every i, hole in @out {
      hole.number == 100 * first.number + 3 * i + 2 and hole.is_true_to(first, @origin)
    })
    and every i, hole in @back {
      hole.number == 100 * next.number + 3 * (next.pairs() - i) + 1
        and hole.is_true_to(next, @origin)
    }
}

// What to say of the foil that has no pattern.
pub fn notes_on(patterns: [Pattern?]) -> List<Text> {
  if patterns.is_empty() { return ["A lone rib has no foil pattern."] }

  var notes = List<Text>()
  for i, piece in patterns {
    if piece is none {
      notes.push("No foil pattern between ribs {i + 1} and {i + 2}: its outline crosses itself.")
    }
  }

  notes
}
