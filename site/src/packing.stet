// Chooses how many pairs each rib gets, so that the folded ribs lie side by side in a suitcase,
// and which way their row runs. Sizes are whole millimeters.
import json { Json }

part proofs/packing

pub const smallest_side = 100
pub const widest = 900
pub const deepest = 500

pub type Width = Int where smallest_side <= it <= widest
pub type Depth = Int where smallest_side <= it <= deepest

// The inside of a suitcase's floor.
pub data Suitcase { width: Width, depth: Depth }
pub Suitcase is Json

// A chain that stays this near its line is good enough, and more pairs would only be more cutting.
pub const close_enough = 12

// One way to build a rib: the room that it takes when it's folded, how far it strays when open, and
// how many strips there are to cut.
pub data Bundle { width: u16, depth: u16, stray: u16, strips: u16 }

// The ways to build one rib, from the fewest pairs to the most.
pub type Choices = List<Bundle> where it.size > 0

// A rectangle as a row of ribs sees it: the width runs along the row, and the depth along each rib.
pub data Room { width: Int, depth: Int }

pub fn Suitcase.room(self, is_turned: Bool) -> Room {
  if is_turned {
    Room { width: @depth, depth: @width }
  } else {
    Room { width: @width, depth: @depth }
  }
}

// What each rib of a row is offered: its share of the room, and how far it may stray to stay there.
data Lane { width: Int, depth: Int, leeway: Int }

const most_leeway = 65_535  // No bundle strays further.

// The folded ribs, side by side. `picks` has each bundle's place among its rib's choices. A turned
// row runs along the suitcase's depth.
pub data Row { picks: List<Int>, bundles: List<Bundle>, is_turned: Bool }

// The floor that the row covers, first along the suitcase's width and then along its depth.
pub fn Row.size(self) -> (Int, Int) {
  (width, depth) = (total_width(@bundles), @bundles.map(bundle => Int(bundle.depth)).max() else 0)
  if @is_turned { (depth, width) } else { (width, depth) }
}

pub fn Row.fits_in(self, suitcase: Suitcase) -> Bool {
  // The verdict agrees with the size that's given beside it.
  claim result == (@size().0 <= suitcase.width and @size().1 <= suitcase.depth)
  claim result
    == if @is_turned {
      can_lie_along(@bundles, suitcase.depth, suitcase.width)
    } else {
      can_lie_along(@bundles, suitcase.width, suitcase.depth)
    }

  fits(@bundles, suitcase.room(@is_turned))
}

// How far the worst rib strays matters first, and then how many strips there are to cut.
fn Row.cost(self) -> (Int, Int) {
  worst = @bundles.map(bundle => Int(bundle.stray)).max() else 0
  (max(worst, close_enough), @bundles.sum(bundle => Int(bundle.strips)))
}

// The row is only turned if it fits that way, and gains something by it.
pub fn arrange(ribs: [Choices], suitcase: Suitcase) -> Row {
  // No rib is left out of the row, and each is measured as it will be built.
  claim result.bundles.size == ribs.size and result.picks.size == ribs.size
  claim every i in 0..ribs.size { ribs[i].get(result.picks[i]) == result.bundles[i] }
  claim if result.is_turned { result.fits_in(suitcase) }

  // Whichever way the row runs, each rib does the best that it can in the widest lane.
  claim every i, choices in ribs {
    is_best_in_lane(choices, result.picks[i], widest_lane(ribs, suitcase.room(result.is_turned)))
  }

  spec by_width = lay_row(ribs, suitcase, false)
  spec by_depth = lay_row(ribs, suitcase, true)
  claim result.is_turned
    == (by_depth.fits_in(suitcase)
      and (not by_width.fits_in(suitcase) or is_better(by_depth.bundles, by_width.bundles)))

  unturned = lay_row(ribs, suitcase, false)
  turned = lay_row(ribs, suitcase, true)
  if not turned.fits_in(suitcase) { return unturned }
  if unturned.fits_in(suitcase) and unturned.cost() <= turned.cost() { unturned } else { turned }
}

// If the ribs don't fit, they're folded as tightly as they can be.
fn lay_row(ribs: [Choices], suitcase: Suitcase, is_turned: Bool) -> Row {
  lane = widest_lane(ribs, suitcase.room(is_turned))
  Row {
    picks: ribs.map(choices => choose(choices, lane)),
    bundles: in_lanes(ribs, lane),
    is_turned,
  }
}

fn fits(bundles: [Bundle], room: Room) -> Bool {
  bundles.all(bundle => bundle.depth <= room.depth) and total_width(bundles) <= room.width
}

pub fn total_width(bundles: [Bundle]) -> Int { bundles.sum(bundle => Int(bundle.width)) }

// Returns the widest lane that every rib can be offered with all of them still fitting, and with
// the least leeway. Offering each the same keeps a symmetrical sail symmetrical. If nothing fits,
// it has no width and any leeway, which is the tightest fold.
fn widest_lane(ribs: [Choices], room: Room) -> Lane {
  claim result.depth == room.depth
    and 0 <= result.width
    and is_least_leeway(result.leeway, ribs, room)
  claim result.width == 0 or (result.width <= room.width and fits(in_lanes(ribs, result), room))
  claim every width in result.width + 1..=room.width {
    not can_lie_along(in_lanes(ribs, Lane { ..result, width }), room.width, room.depth)
  }

  narrowest = tightest(room, least_leeway(ribs, room))
  for width in reverse 1..=room.width {
    lane = Lane { ..narrowest, width }
    if fits(in_lanes(ribs, lane), room) { return lane }
  }

  narrowest
}

// The least that ribs must be allowed to stray for their row to fit.
fn least_leeway(ribs: [Choices], room: Room) -> Int {
  claim is_least_leeway(result, ribs, room)

  if not fits(in_lanes(ribs, tightest(room, most_leeway)), room) { return most_leeway }
  for leeway in close_enough..most_leeway {
    if fits(in_lanes(ribs, tightest(room, leeway)), room) { return leeway }
  }

  most_leeway
}

fn tightest(room: Room, leeway: Int) -> Lane { Lane { width: 0, depth: room.depth, leeway } }

fn in_lanes(ribs: [Choices], lane: Lane) -> List<Bundle> {
  ribs.map(choices => choices[choose(choices, lane)])
}

// Staying inside the suitcase comes first, then within the leeway, then inside the lane, then
// following the line, and then having few pairs.
fn choose(choices: Choices, lane: Lane) -> Int {
  claim 0 <= result < choices.size
  claim every bundle in choices { excess(choices[result], lane) <= excess(bundle, lane) }

  // Of equal choices it takes the first, which has the fewest pairs.
  claim every bundle in choices[..result] { excess(choices[result], lane) < excess(bundle, lane) }

  claim is_best_in_lane(choices, result, lane)

  var best = 0, least = excess(choices[0], lane)
  for index, bundle in choices {
    over = excess(bundle, lane)
    if over < least { (best, least) = (index, over) }
  }

  best
}

fn excess(bundle: Bundle, lane: Lane) -> (Int, Int, Int, Int) {
  (
    max(Int(bundle.depth) - lane.depth, 0),
    max(Int(bundle.stray) - lane.leeway, 0),
    max(Int(bundle.width) - lane.width, 0),
    max(Int(bundle.stray) - close_enough, 0),
  )
}
