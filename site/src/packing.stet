// Chooses how many pairs each rib gets, so that the folded ribs lie side by side in a suitcase,
// and which way their row runs. Sizes are whole millimeters.
import json { Json }

pub const smallest_side = 100
pub const widest = 900
pub const deepest = 500

pub type Width = Int where smallest_side <= it <= widest
pub type Depth = Int where smallest_side <= it <= deepest

// The inside of a suitcase's floor.
pub data Suitcase { width: Width, depth: Depth }
pub Suitcase is Json

// A chain that stays this near its line is good enough, and more pairs would only be more cutting.
pub const close_enough = 12

// One way to build a rib: the room that it takes when it's folded, how far it strays when open, and
// how many strips there are to cut.
pub data Bundle { width: u16, depth: u16, stray: u16, strips: u16 }

// The ways to build one rib, from the fewest pairs to the most.
pub type Choices = List<Bundle> where it.size > 0

// A rectangle as a row of ribs sees it: the width runs along the row, and the depth along each rib.
pub data Room { width: Int, depth: Int }

pub fn Suitcase.room(self, is_turned: Bool) -> Room {
  if is_turned {
    Room { width: @depth, depth: @width }
  } else {
    Room { width: @width, depth: @depth }
  }
}

// What each rib of a row is offered: its share of the room, and how far it may stray to stay there.
data Lane { width: Int, depth: Int, leeway: Int }

const most_leeway = 65_535  // No bundle strays further.

// The folded ribs, side by side. `picks` has each bundle's place among its rib's choices. A turned
// row runs along the suitcase's depth.
pub data Row { picks: List<Int>, bundles: List<Bundle>, is_turned: Bool }

// The floor that the row covers, first along the suitcase's width and then along its depth.
pub fn Row.size(self) -> (Int, Int) {
  (width, depth) = (total_width(@bundles), @bundles.map(bundle => Int(bundle.depth)).max() else 0)
  if @is_turned { (depth, width) } else { (width, depth) }
}

pub fn Row.fits_in(self, suitcase: Suitcase) -> Bool {
  // The verdict agrees with the size that's given beside it.
  claim result == (@size().0 <= suitcase.width and @size().1 <= suitcase.depth)
  claim result
    == if @is_turned {
      can_lie_along(@bundles, suitcase.depth, suitcase.width)
    } else {
      can_lie_along(@bundles, suitcase.width, suitcase.depth)
    }

  fits(@bundles, suitcase.room(@is_turned))
}

// How far the worst rib strays matters first, and then how many strips there are to cut.
fn Row.cost(self) -> (Int, Int) {
  worst = @bundles.map(bundle => Int(bundle.stray)).max() else 0
  (max(worst, close_enough), @bundles.sum(bundle => Int(bundle.strips)))
}

// The row is only turned if it fits that way, and gains something by it.
pub fn arrange(ribs: [Choices], suitcase: Suitcase) -> Row {
  // No rib is left out of the row, and each is measured as it will be built.
  claim result.bundles.size == ribs.size and result.picks.size == ribs.size
  claim every i in 0..ribs.size { ribs[i].get(result.picks[i]) == result.bundles[i] }
  claim if result.is_turned { result.fits_in(suitcase) }

  // Whichever way the row runs, each rib does the best that it can in the widest lane.
  claim every i, choices in ribs {
    is_best_in_lane(choices, result.picks[i], widest_lane(ribs, suitcase.room(result.is_turned)))
  }

  spec by_width = lay_row(ribs, suitcase, false)
  spec by_depth = lay_row(ribs, suitcase, true)
  claim result.is_turned
    == (by_depth.fits_in(suitcase)
      and (not by_width.fits_in(suitcase) or is_better(by_depth.bundles, by_width.bundles)))

  unturned = lay_row(ribs, suitcase, false)
  turned = lay_row(ribs, suitcase, true)
  if not turned.fits_in(suitcase) { return unturned }
  if unturned.fits_in(suitcase) and unturned.cost() <= turned.cost() { unturned } else { turned }
}

// If the ribs don't fit, they're folded as tightly as they can be.
fn lay_row(ribs: [Choices], suitcase: Suitcase, is_turned: Bool) -> Row {
  lane = widest_lane(ribs, suitcase.room(is_turned))
  Row {
    picks: ribs.map(choices => choose(choices, lane)),
    bundles: in_lanes(ribs, lane),
    is_turned,
  }
}

fn fits(bundles: [Bundle], room: Room) -> Bool {
  bundles.all(bundle => bundle.depth <= room.depth) and total_width(bundles) <= room.width
}

pub fn total_width(bundles: [Bundle]) -> Int { bundles.sum(bundle => Int(bundle.width)) }

// Returns the widest lane that every rib can be offered with all of them still fitting, and with
// the least leeway. Offering each the same keeps a symmetrical sail symmetrical. If nothing fits,
// it has no width and any leeway, which is the tightest fold.
fn widest_lane(ribs: [Choices], room: Room) -> Lane {
  claim result.depth == room.depth
    and 0 <= result.width
    and is_least_leeway(result.leeway, ribs, room)
  claim result.width == 0 or (result.width <= room.width and fits(in_lanes(ribs, result), room))
  claim every width in result.width + 1..=room.width {
    not can_lie_along(in_lanes(ribs, Lane { ..result, width }), room.width, room.depth)
  }

  narrowest = tightest(room, least_leeway(ribs, room))
  for width in reverse 1..=room.width {
    lane = Lane { ..narrowest, width }
    if fits(in_lanes(ribs, lane), room) { return lane }
  }

  narrowest
}

// The least that ribs must be allowed to stray for their row to fit.
fn least_leeway(ribs: [Choices], room: Room) -> Int {
  claim is_least_leeway(result, ribs, room)

  if not fits(in_lanes(ribs, tightest(room, most_leeway)), room) { return most_leeway }
  for leeway in close_enough..most_leeway {
    if fits(in_lanes(ribs, tightest(room, leeway)), room) { return leeway }
  }

  most_leeway
}

spec fn is_least_leeway(leeway: Int, ribs: [Choices], room: Room) -> Bool {
  if not is_enough_leeway(most_leeway, ribs, room) { return leeway == most_leeway }
  12 <= leeway <= most_leeway
    and is_enough_leeway(leeway, ribs, room)
    and every less in 12..leeway { not is_enough_leeway(less, ribs, room) }
}

spec fn is_enough_leeway(leeway: Int, ribs: [Choices], room: Room) -> Bool {
  can_lie_along(in_lanes(ribs, tightest(room, leeway)), room.width, room.depth)
}

fn tightest(room: Room, leeway: Int) -> Lane { Lane { width: 0, depth: room.depth, leeway } }

fn in_lanes(ribs: [Choices], lane: Lane) -> List<Bundle> {
  ribs.map(choices => choices[choose(choices, lane)])
}

// Staying inside the suitcase comes first, then within the leeway, then inside the lane, then
// following the line, and then having few pairs.
fn choose(choices: Choices, lane: Lane) -> Int {
  claim 0 <= result < choices.size
  claim every bundle in choices { excess(choices[result], lane) <= excess(bundle, lane) }

  // Of equal choices it takes the first, which has the fewest pairs.
  claim every bundle in choices[..result] { excess(choices[result], lane) < excess(bundle, lane) }

  claim is_best_in_lane(choices, result, lane)

  var best = 0, least = excess(choices[0], lane)
  for index, bundle in choices {
    over = excess(bundle, lane)
    if over < least { (best, least) = (index, over) }
  }

  best
}

fn excess(bundle: Bundle, lane: Lane) -> (Int, Int, Int, Int) {
  (
    max(Int(bundle.depth) - lane.depth, 0),
    max(Int(bundle.stray) - lane.leeway, 0),
    max(Int(bundle.width) - lane.width, 0),
    max(Int(bundle.stray) - close_enough, 0),
  )
}

// If a rib can stay in its lane within the leeway, it does. It then has the fewest pairs that keep
// it within 12 mm of its line, or failing that, the fewest that bring it as near as it can be.
spec fn is_best_in_lane(choices: Choices, pick: Int, lane: Lane) -> Bool {
  chosen = choices[pick]
  every i, other in choices {
    if other.width <= lane.width and other.depth <= lane.depth and other.stray <= lane.leeway {
      chosen.width <= lane.width
        and chosen.depth <= lane.depth
        and (chosen.stray <= 12 or chosen.stray <= other.stray)
        and if i < pick { other.stray > 12 and other.stray > chosen.stray }
    }
  }
}

// One row is better if its worst rib strays less, counting anything within 12 mm as 12. If that
// ties, it's better if it has fewer strips.
spec fn is_better(row: [Bundle], other: [Bundle]) -> Bool {
  strays_less(row, other) or (not strays_less(other, row) and strips_in(row) < strips_in(other))
}

spec fn strays_less(row: [Bundle], other: [Bundle]) -> Bool {
  any worst in other {
    worst.stray > 12 and every bundle in row { bundle.stray < worst.stray }
  }
}

spec fn strips_in(row: [Bundle]) -> Int { row.sum(bundle => Int(bundle.strips)) }

// The bundles can lie side by side along one side of a floor, and none is longer than the other.
spec fn can_lie_along(bundles: [Bundle], side: Int, other_side: Int) -> Bool {
  bundles.sum(bundle => Int(bundle.width)) <= side
    and every bundle in bundles { bundle.depth <= other_side }
}

// Nobody is told that ribs won't fit when some way of building them would, along either side.
pub proof fn fits_if_any_mix_would(ribs: [Choices], suitcase: Suitcase, mix: [Bundle]) {
  require mix.size == ribs.size, every i in 0..ribs.size { ribs[i].has(mix[i]) }
  require can_lie_along(mix, suitcase.width, suitcase.depth)
    or can_lie_along(mix, suitcase.depth, suitcase.width)
  claim arrange(ribs, suitcase).fits_in(suitcase)

  is_turned = not can_lie_along(mix, suitcase.width, suitcase.depth)
  tightest_is_no_larger(ribs, mix, tightest(suitcase.room(is_turned), most_leeway))
}

// Nobody's sail strays further from its lines than the suitcase makes it. If some way of building
// the ribs would fit with none past `worst`, then none is.
pub proof fn strays_no_more_than_any_mix(
  ribs: [Choices],
  suitcase: Suitcase,
  mix: [Bundle],
  worst: u16,
) {
  require mix.size == ribs.size, every i in 0..ribs.size { ribs[i].has(mix[i]) }
  require can_lie_along(mix, suitcase.width, suitcase.depth)
    or can_lie_along(mix, suitcase.depth, suitcase.width)
  require worst >= 12, every bundle in mix { bundle.stray <= worst }
  claim every bundle in arrange(ribs, suitcase).bundles { bundle.stray <= worst }

  // The mix shows that `worst` is leeway enough one way round, and the row that's used is no worse.
  is_turned = not can_lie_along(mix, suitcase.width, suitcase.depth)
  room = suitcase.room(is_turned)
  tightest_is_no_larger(ribs, mix, tightest(room, most_leeway))
  tightest_is_no_larger(ribs, mix, tightest(room, worst))
  prove lay_row(ribs, suitcase, is_turned).fits_in(suitcase)
  prove every bundle in lay_row(ribs, suitcase, is_turned).bundles { bundle.stray <= worst }
}

// In a lane of no width, each rib gets the narrowest of its choices that are short and near enough.
proof fn tightest_is_no_larger(ribs: [Choices], mix: [Bundle], lane: Lane) {
  require mix.size == ribs.size, every i in 0..ribs.size { ribs[i].has(mix[i]) }
  require lane.width == 0,
    every bundle in mix { bundle.depth <= lane.depth and bundle.stray <= lane.leeway }
  claim can_lie_along(in_lanes(ribs, lane), mix.sum(bundle => Int(bundle.width)), lane.depth)

  if ribs.size > 0 {
    tightest_is_no_larger(ribs[..ribs.size - 1], mix[..mix.size - 1], lane)
  }
}

// Nobody cuts more strips than they need to. If the ribs would fit along either side, each with the
// fewest pairs that keep it within 12 mm of its line, then that's what they get.
pub proof fn fewest_pairs_if_they_fit(ribs: [Choices], suitcase: Suitcase, wanted: Row) {
  require is_row_of(wanted, ribs), wanted.fits_in(suitcase)
  require every i, choices in ribs {
    is_in_order(choices) and is_first_close(choices, wanted.picks[i])
  }

  claim arrange(ribs, suitcase).picks == wanted.picks

  spec row = arrange(ribs, suitcase)
  all_get_their_first(ribs, wanted, suitcase.room(wanted.is_turned))
  prove lay_row(ribs, suitcase, wanted.is_turned) == wanted

  // A row that runs the other way is no worse, so it's as close, and can't have more pairs.
  if row.is_turned != wanted.is_turned {
    prove not is_better(wanted.bundles, row.bundles)
    prove every bundle in wanted.bundles { bundle.stray <= 12 }
    prove every bundle in row.bundles { bundle.stray <= 12 }
    prove every i in 0..ribs.size { wanted.picks[i] <= row.picks[i] }
    more_strips_add_up(wanted.bundles, row.bundles)
  }
}

proof fn all_get_their_first(ribs: [Choices], wanted: Row, room: Room) {
  require is_row_of(wanted, ribs),
    can_lie_along(wanted.bundles, room.width, room.depth),
    room.width > 0
  require every i, choices in ribs { is_first_close(choices, wanted.picks[i]) }
  claim widest_lane(ribs, room).width == room.width
  claim every i, choices in ribs { choose(choices, widest_lane(ribs, room)) == wanted.picks[i] }
  claim in_lanes(ribs, widest_lane(ribs, room)) == wanted.bundles
}

proof fn more_strips_add_up(fewer: [Bundle], more: [Bundle]) {
  require fewer.size == more.size, every i in 0..more.size { fewer[i].strips <= more[i].strips }
  claim strips_in(fewer) <= strips_in(more)
  claim every i in 0..more.size {
    fewer[i].strips == more[i].strips or strips_in(fewer) < strips_in(more)
  }

  if more.size > 0 {
    more_strips_add_up(fewer[..more.size - 1], more[..more.size - 1])
  }
}

spec fn is_row_of(row: Row, ribs: [Choices]) -> Bool {
  row.picks.size == ribs.size
    and row.bundles.size == ribs.size
    and every i in 0..ribs.size { ribs[i].get(row.picks[i]) == row.bundles[i] }
}

spec fn is_in_order(choices: [Bundle]) -> Bool {
  every i, later in choices {
    every earlier in choices[..i] { earlier.strips < later.strips }
  }
}

spec fn is_first_close(choices: Choices, pick: Int) -> Bool {
  0 <= pick < choices.size
    and choices[pick].stray <= 12
    and every earlier in choices[..pick] { earlier.stray > 12 }
}

// It doesn't matter which side of a suitcase is called its width.
pub proof fn sides_can_be_swapped(ribs: [Choices], suitcase: Suitcase, swapped: Suitcase) {
  require swapped.width == suitcase.depth, swapped.depth == suitcase.width

  spec (row, other) = (arrange(ribs, suitcase), arrange(ribs, swapped))
  claim row.fits_in(suitcase) == other.fits_in(swapped)
  claim if row.fits_in(suitcase) {
    row.bundles.sum(bundle => Int(bundle.strips)) == other.bundles.sum(bundle => Int(bundle.strips))
  }
}
