// Chooses how many pairs each rib gets, so that the folded ribs lie side by side in a suitcase,
// and which way their row runs. Sizes are whole millimeters.
import json { Json }

pub const smallest_side = 100
pub const widest = 900
pub const deepest = 500

pub type Width = Int where smallest_side <= it <= widest
pub type Depth = Int where smallest_side <= it <= deepest

// The inside of a suitcase's floor.
pub data Suitcase { width: Width, depth: Depth }
pub Suitcase is Json

// A chain that stays this near its line is good enough, and more pairs would only be more cutting.
pub const close_enough = 12

// One way to build a rib: the room that it takes when it's folded, how far it strays when open, and
// how many strips there are to cut.
pub data Bundle { width: u16, depth: u16, stray: u16, strips: u16 }

// The ways to build one rib, from the fewest pairs to the most.
pub type Choices = List<Bundle> where it.size > 0

// A rectangle as a row of ribs sees it: the width runs along the row, and the depth along each rib.
pub data Room { width: Int, depth: Int }

pub fn Suitcase.room(self, is_turned: Bool) -> Room {
  if is_turned {
    Room { width: @depth, depth: @width }
  } else {
    Room { width: @width, depth: @depth }
  }
}

// The folded ribs, side by side. `picks` has each bundle's place among its rib's choices. A turned
// row runs along the suitcase's depth.
pub data Row { picks: List<Int>, bundles: List<Bundle>, is_turned: Bool }

// The floor that the row covers, first along the suitcase's width and then along its depth.
pub fn Row.size(self) -> (Int, Int) {
  (width, depth) = (total_width(@bundles), @bundles.map(bundle => Int(bundle.depth)).max() else 0)
  if @is_turned { (depth, width) } else { (width, depth) }
}

pub fn Row.fits_in(self, suitcase: Suitcase) -> Bool {
  // The verdict agrees with the size that's given beside it.
  claim result == (@size().0 <= suitcase.width and @size().1 <= suitcase.depth)
  claim result
    == if @is_turned {
      can_lie_along(@bundles, suitcase.depth, suitcase.width)
    } else {
      can_lie_along(@bundles, suitcase.width, suitcase.depth)
    }

  fits(@bundles, suitcase.room(@is_turned))
}

// How far the worst rib strays matters first, and then how many strips there are to cut.
fn Row.cost(self) -> (Int, Int) {
  worst = @bundles.map(bundle => Int(bundle.stray)).max() else 0
  (max(worst, close_enough), @bundles.sum(bundle => Int(bundle.strips)))
}

// The row is only turned if it fits that way, and gains something by it.
pub fn arrange(ribs: [Choices], suitcase: Suitcase) -> Row {
  // No rib is left out of the row, and each is measured as it will be built.
  claim result.bundles.size == ribs.size and result.picks.size == ribs.size
  claim every i in 0..ribs.size { ribs[i].get(result.picks[i]) == result.bundles[i] }
  claim if result.is_turned { result.fits_in(suitcase) }

  unturned = lay_row(ribs, suitcase, false)
  turned = lay_row(ribs, suitcase, true)
  if not turned.fits_in(suitcase) { return unturned }
  if unturned.fits_in(suitcase) and unturned.cost() <= turned.cost() { unturned } else { turned }
}

// If the ribs don't fit, they're folded as tightly as they can be.
fn lay_row(ribs: [Choices], suitcase: Suitcase, is_turned: Bool) -> Row {
  room = suitcase.room(is_turned)
  lane = lane_width(ribs, room)
  Row {
    picks: ribs.map(choices => choose(choices, lane, room.depth)),
    bundles: in_lanes(ribs, lane, room.depth),
    is_turned,
  }
}

fn fits(bundles: [Bundle], room: Room) -> Bool {
  bundles.all(bundle => bundle.depth <= room.depth) and total_width(bundles) <= room.width
}

pub fn total_width(bundles: [Bundle]) -> Int { bundles.sum(bundle => Int(bundle.width)) }

// Returns the widest lane that every rib can be offered with all of them still fitting. Offering
// each the same keeps a symmetrical sail symmetrical. If nothing fits it's 0, the tightest fold.
fn lane_width(ribs: [Choices], room: Room) -> Int {
  claim result == 0 or fits(in_lanes(ribs, result, room.depth), room)

  for lane in reverse 1..=room.width {
    if fits(in_lanes(ribs, lane, room.depth), room) { return lane }
  }

  0
}

fn in_lanes(ribs: [Choices], lane: Int, depth: Int) -> List<Bundle> {
  ribs.map(choices => choices[choose(choices, lane, depth)])
}

// Staying inside the suitcase comes first, then inside the lane, then following the line, and then
// having few pairs.
fn choose(choices: Choices, lane: Int, depth: Int) -> Int {
  claim 0 <= result < choices.size
  claim every bundle in choices {
    excess(choices[result], lane, depth) <= excess(bundle, lane, depth)
  }

  var best = 0, least = excess(choices[0], lane, depth)
  for index, bundle in choices {
    over = excess(bundle, lane, depth)
    if over < least { (best, least) = (index, over) }
  }

  best
}

fn excess(bundle: Bundle, lane: Int, depth: Int) -> (Int, Int, Int) {
  (
    max(Int(bundle.depth) - depth, 0),
    max(Int(bundle.width) - lane, 0),
    max(Int(bundle.stray) - close_enough, 0),
  )
}

// The bundles can lie side by side along one side of a floor, and none is longer than the other.
spec fn can_lie_along(bundles: [Bundle], side: Int, other_side: Int) -> Bool {
  bundles.sum(bundle => Int(bundle.width)) <= side
    and every bundle in bundles { bundle.depth <= other_side }
}

// Nobody is told that ribs won't fit when some way of building them would, along either side.
pub proof fn fits_if_any_mix_would(ribs: [Choices], suitcase: Suitcase, mix: [Bundle]) {
  require mix.size == ribs.size, every i in 0..ribs.size { ribs[i].has(mix[i]) }
  require can_lie_along(mix, suitcase.width, suitcase.depth)
    or can_lie_along(mix, suitcase.depth, suitcase.width)
  claim arrange(ribs, suitcase).fits_in(suitcase)

  is_turned = not can_lie_along(mix, suitcase.width, suitcase.depth)
  tightest_is_no_larger(ribs, mix, suitcase.room(is_turned).depth)
}

// With no lane at all, each rib gets the narrowest of its choices that are short enough.
proof fn tightest_is_no_larger(ribs: [Choices], mix: [Bundle], depth: Int) {
  require mix.size == ribs.size, every i in 0..ribs.size { ribs[i].has(mix[i]) }
  require every bundle in mix { bundle.depth <= depth }
  claim can_lie_along(in_lanes(ribs, 0, depth), mix.sum(bundle => Int(bundle.width)), depth)

  if ribs.size > 0 {
    tightest_is_no_larger(ribs[..ribs.size - 1], mix[..mix.size - 1], depth)
  }
}

// It doesn't matter which side of a suitcase is called its width.
pub proof fn sides_can_be_swapped(ribs: [Choices], suitcase: Suitcase, swapped: Suitcase) {
  require swapped.width == suitcase.depth, swapped.depth == suitcase.width

  spec (row, other) = (arrange(ribs, suitcase), arrange(ribs, swapped))
  claim row.fits_in(suitcase) == other.fits_in(swapped)
  claim if row.fits_in(suitcase) {
    row.bundles.sum(bundle => Int(bundle.strips)) == other.bundles.sum(bundle => Int(bundle.strips))
  }
}
