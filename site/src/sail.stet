// Makes a sail of some strokes: it gives each the build that packing chooses, a place in the
// suitcase, and a way to swing out of it.
import ./board_area { mark }
import ./packing { Choices, Row, Suitcase }
import ./plane { point }
import ./rib { Build, Placement, Rib }

pub data Sail { ribs: List<Rib>, row: Row }

// `strokes` has each stroke's builds. If no choice of them fits, the ribs are folded as tightly as
// they can be, and stick out.
pub fn pack(strokes: [List<Build>], suitcase: Suitcase) -> Sail {
  // All that's proved of a row is about this suitcase, and every build of these strokes.
  claim result.row == packing.arrange(choices_of(strokes), suitcase)

  // Each stroke has a rib, numbered as its sheets are, and built as the row was measured.
  claim result.ribs.size == strokes.size
  claim every i, one in result.ribs {
    one.number == i + 1
      and one.bundle == result.row.bundles[i]
      and one.bundle == strokes[i][result.row.picks[i]].bundle
      and one.travel == strokes[i][result.row.picks[i]].travel
  }

  row = packing.arrange(choices_of(strokes), suitcase)
  chosen = List.filled_by(strokes.size, i => strokes[i][row.picks[i]])
  stowed = stow(chosen, row, suitcase)
  ribs = List.filled_by(chosen.size, i => Rib {
    number: i + 1,
    travel: chosen[i].travel,
    bundle: chosen[i].bundle,
    open: chosen[i].open,
    stowed: stowed[i],
    swing: swing_of(chosen[i], row),
  })

  Sail { ribs, row }
}

fn choices_of(strokes: [List<Build>]) -> List<Choices> {
  claim result.size == strokes.size
  claim every i, builds in strokes { result[i] == builds.map(one => one.bundle) }

  var choices = List<Choices>()
  for builds in strokes { choices.push(builds.map(one => one.bundle)) }
  choices
}

// Spreads the folded ribs evenly along one side of the suitcase. The row is laid out around the
// suitcase's middle, and turned about it as one piece.
fn stow(chosen: [Build], row: Row, suitcase: Suitcase) -> List<Placement> {
  (room, turn) = (suitcase.room(row.is_turned), turn_of(row))
  middle = mark - point(0.0, F64(suitcase.depth) / 2.0)
  filled = F64(packing.total_width(row.bundles))
  spare = max(F64(room.width) - filled, 0.0)
  var stowed = List<Placement>(), left = -(filled + spare) / 2.0
  for one in chosen {
    left += spare / F64(chosen.size + 1)
    depth = F64(one.bundle.depth)
    top = min(F64(room.depth) / 2.0 - depth, -depth / 2.0)
    stowed.push(Placement {
      root: middle + (point(left, top) + one.folded.root).turned(plane.direction(turn)),
      heading: one.folded.heading + turn,
    })

    left += F64(one.bundle.width)
  }

  stowed
}

// From an unturned row, the short way round is through the sky. From a turned row it may not be, so
// the row's turn is undone separately.
fn swing_of(one: Build, row: Row) -> F64 {
  plane.direction(one.open.heading - one.folded.heading).angle() - turn_of(row)
}

fn turn_of(row: Row) -> F64 {
  if row.is_turned { 90.0.to_radians() } else { 0.0 }
}
