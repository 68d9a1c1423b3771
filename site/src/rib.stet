// The ways to build a stroke as a chain, and the rib that one of them becomes on the board.
import ./chain { millimeters }
import ./fit { Bars }
import ./packing { Bundle }
import ./plane { Point, point, round_up }
import ./pose { Crossing }
import ./stroke { Stroke }
import ./travel { Travel }

// Where a chain's root is, and the angle at which it sets out.
pub data Placement { root: Point, heading: F64 }

// `open` is on the board, along the stroke. `folded` is measured from the top left corner of the
// bundle.
pub data Build { travel: Travel, open: Placement, folded: Placement, bundle: Bundle }

// `swing` is the angle that the rib turns through, from `stowed` to `open`.
pub data Rib {
  key number: Int,
  travel: Travel,
  bundle: Bundle,
  open: Placement,
  stowed: Placement,
  swing: F64,
}

// One build for each number of pairs, leaving out those whose bars would be too long or too short.
pub fn builds_for(stroke: Stroke) -> List<Build> {
  // Packing relies on this order, and on these counts, to find the fewest pairs.
  claim result.size > 0
  claim every i, one in result {
    one.travel.chain.pairs.size == result[0].travel.chain.pairs.size + i
      and one.bundle.strips == 2 * one.travel.chain.pairs.size
  }

  length = plane.length_of(stroke.line())
  fewest = pairs_to_cover(length, chain.longest_bar).ceil().to_int_clamped(2, chain.most_pairs)
  most = pairs_to_cover(length, chain.shortest_bar).to_int_clamped(fewest, chain.most_pairs)
  var builds = List.filled_by(most - fewest + 1, i => build(stroke, fewest + i, :fitted))

  // The shortest bars fold narrowest, so those are tried with one more pair, which runs past the
  // line.
  if most < chain.most_pairs { builds.push(build(stroke, most + 1, :shortest)) }
  builds
}

fn pairs_to_cover(length: F64, bar: chain.BarLength) -> F64 {
  length / millimeters(chain.drawn_reach(bar))
}

// A folded chain still curves a little, so it's turned until its tip is straight above its root.
fn build(stroke: Stroke, pairs: Size, bars: Bars) -> Build {
  claim result.travel.chain.pairs.size == pairs and result.bundle.strips == 2 * pairs

  found = fit.fit(stroke.line(), stroke.as_drawn(), pairs, bars)
  travel = Travel(found.chain)
  folded = pose.crossings(travel.chain, travel.folded.reach)
  heading = point(0.0, -1.0).angle() - pose.spine(folded)[pairs].angle()
  (low, high) = plane.bounds(pose.joints(pose.carried(folded, point(0.0, 0.0), heading)))
  rim = millimeters(chain.strip_width) / 2.0
  size = high - low + 2.0 * rim
  Build {
    travel,
    open: Placement { root: found.root, heading: found.heading },
    folded: Placement { root: -low + rim, heading },
    bundle: Bundle {
      width: u16(round_up(size.x)),
      depth: u16(round_up(size.y)),
      stray: u16(round_up(found.stray)),
      strips: u16(2 * pairs),
    },
  }
}

// As a rib opens, it's also lifted out of the suitcase and over to its line.
pub fn Rib.crossings(self, pull: F64) -> List<Crossing> {
  // This is what the board draws. However it's pulled, no bar changes length or comes loose.
  claim pose.is_pose_of(result, @travel.chain, pose.board_slack)

  share = pull.clamp(0.0, 1.0)
  placed = pose.crossings(@travel.chain, @travel.reach_at(pull))
  pose.carried(placed, @stowed.root.toward(@open.root, share), @stowed.heading + @swing * share)
}

// Where the board has each joint at 100%.
pub fn Rib.open_joints(self) -> List<Point> {
  claim identical(result, pose.joints(@crossings(1.0))) and result.size == 3 * @pairs() + 2

  pose.joints(@crossings(1.0))
}

pub fn Rib.pairs(self) -> Size { @travel.chain.pairs.size }
