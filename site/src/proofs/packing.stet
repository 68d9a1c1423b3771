// The specs behind packing.stet's claims, and the rules that compare its row with any other. Each
// of those is a `pub proof fn`. The specs are worded apart from the code on purpose, so that one
// slip can't change both.
part of packing

// What the claims in packing.stet mean

spec fn is_least_leeway(leeway: Int, ribs: [Choices], room: Room) -> Bool {
  if not is_enough_leeway(most_leeway, ribs, room) { return leeway == most_leeway }
  12 <= leeway <= most_leeway
    and is_enough_leeway(leeway, ribs, room)
    and every less in 12..leeway { not is_enough_leeway(less, ribs, room) }
}

spec fn is_enough_leeway(leeway: Int, ribs: [Choices], room: Room) -> Bool {
  can_lie_along(in_lanes(ribs, tightest(room, leeway)), room.width, room.depth)
}

// If a rib can stay in its lane within the leeway, it does. It then has the fewest pairs that keep
// it within 12 mm of its line, or failing that, the fewest that bring it as near as it can be.
spec fn is_best_in_lane(choices: Choices, pick: Int, lane: Lane) -> Bool {
  chosen = choices[pick]
  every i, other in choices {
    if other.width <= lane.width and other.depth <= lane.depth and other.stray <= lane.leeway {
      chosen.width <= lane.width
        and chosen.depth <= lane.depth
        and (chosen.stray <= 12 or chosen.stray <= other.stray)
        and if i < pick { other.stray > 12 and other.stray > chosen.stray }
    }
  }
}

// One row is better if its worst rib strays less, counting anything within 12 mm as 12. If that
// ties, it's better if it has fewer strips.
spec fn is_better(row: [Bundle], other: [Bundle]) -> Bool {
  strays_less(row, other) or (not strays_less(other, row) and strips_in(row) < strips_in(other))
}

spec fn strays_less(row: [Bundle], other: [Bundle]) -> Bool {
  any worst in other {
    worst.stray > 12 and every bundle in row { bundle.stray < worst.stray }
  }
}

spec fn strips_in(row: [Bundle]) -> Int { row.sum(bundle => Int(bundle.strips)) }

// The bundles can lie side by side along one side of a floor, and none is longer than the other.
spec fn can_lie_along(bundles: [Bundle], side: Int, other_side: Int) -> Bool {
  bundles.sum(bundle => Int(bundle.width)) <= side
    and every bundle in bundles { bundle.depth <= other_side }
}

// The rules, and their lemmas

// Nobody is told that ribs won't fit when some way of building them would, along either side.
pub proof fn fits_if_any_mix_would(ribs: [Choices], suitcase: Suitcase, mix: [Bundle]) {
  require mix.size == ribs.size, every i in 0..ribs.size { ribs[i].has(mix[i]) }
  require can_lie_along(mix, suitcase.width, suitcase.depth)
    or can_lie_along(mix, suitcase.depth, suitcase.width)
  claim arrange(ribs, suitcase).fits_in(suitcase)

  is_turned = not can_lie_along(mix, suitcase.width, suitcase.depth)
  tightest_is_no_larger(ribs, mix, tightest(suitcase.room(is_turned), most_leeway))
}

// Nobody's sail strays further from its lines than the suitcase makes it. If some way of building
// the ribs would fit with none past `worst`, then none is.
pub proof fn strays_no_more_than_any_mix(
  ribs: [Choices],
  suitcase: Suitcase,
  mix: [Bundle],
  worst: u16,
) {
  require mix.size == ribs.size, every i in 0..ribs.size { ribs[i].has(mix[i]) }
  require can_lie_along(mix, suitcase.width, suitcase.depth)
    or can_lie_along(mix, suitcase.depth, suitcase.width)
  require worst >= 12, every bundle in mix { bundle.stray <= worst }
  claim every bundle in arrange(ribs, suitcase).bundles { bundle.stray <= worst }

  // The mix shows that `worst` is leeway enough one way round, and the row that's used is no worse.
  is_turned = not can_lie_along(mix, suitcase.width, suitcase.depth)
  room = suitcase.room(is_turned)
  tightest_is_no_larger(ribs, mix, tightest(room, most_leeway))
  tightest_is_no_larger(ribs, mix, tightest(room, worst))
  prove lay_row(ribs, suitcase, is_turned).fits_in(suitcase)
  prove every bundle in lay_row(ribs, suitcase, is_turned).bundles { bundle.stray <= worst }
}

// In a lane of no width, each rib gets the narrowest of its choices that are short and near enough.
proof fn tightest_is_no_larger(ribs: [Choices], mix: [Bundle], lane: Lane) {
  require mix.size == ribs.size, every i in 0..ribs.size { ribs[i].has(mix[i]) }
  require lane.width == 0,
    every bundle in mix { bundle.depth <= lane.depth and bundle.stray <= lane.leeway }
  claim can_lie_along(in_lanes(ribs, lane), mix.sum(bundle => Int(bundle.width)), lane.depth)

  if ribs.size > 0 {
    tightest_is_no_larger(ribs[..ribs.size - 1], mix[..mix.size - 1], lane)
  }
}

// Nobody cuts more strips than they need to. If the ribs would fit along either side, each with the
// fewest pairs that keep it within 12 mm of its line, then that's what they get.
pub proof fn fewest_pairs_if_they_fit(ribs: [Choices], suitcase: Suitcase, wanted: Row) {
  require is_row_of(wanted, ribs), wanted.fits_in(suitcase)
  require every i, choices in ribs {
    is_in_order(choices) and is_first_close(choices, wanted.picks[i])
  }

  claim arrange(ribs, suitcase).picks == wanted.picks

  spec row = arrange(ribs, suitcase)
  all_get_their_first(ribs, wanted, suitcase.room(wanted.is_turned))
  prove lay_row(ribs, suitcase, wanted.is_turned) == wanted

  // A row that runs the other way is no worse, so it's as close, and can't have more pairs.
  if row.is_turned != wanted.is_turned {
    prove not is_better(wanted.bundles, row.bundles)
    prove every bundle in wanted.bundles { bundle.stray <= 12 }
    prove every bundle in row.bundles { bundle.stray <= 12 }
    prove every i in 0..ribs.size { wanted.picks[i] <= row.picks[i] }
    more_strips_add_up(wanted.bundles, row.bundles)
  }
}

proof fn all_get_their_first(ribs: [Choices], wanted: Row, room: Room) {
  require is_row_of(wanted, ribs),
    can_lie_along(wanted.bundles, room.width, room.depth),
    room.width > 0
  require every i, choices in ribs { is_first_close(choices, wanted.picks[i]) }
  claim widest_lane(ribs, room).width == room.width
  claim every i, choices in ribs { choose(choices, widest_lane(ribs, room)) == wanted.picks[i] }
  claim in_lanes(ribs, widest_lane(ribs, room)) == wanted.bundles
}

proof fn more_strips_add_up(fewer: [Bundle], more: [Bundle]) {
  require fewer.size == more.size, every i in 0..more.size { fewer[i].strips <= more[i].strips }
  claim strips_in(fewer) <= strips_in(more)
  claim every i in 0..more.size {
    fewer[i].strips == more[i].strips or strips_in(fewer) < strips_in(more)
  }

  if more.size > 0 {
    more_strips_add_up(fewer[..more.size - 1], more[..more.size - 1])
  }
}

spec fn is_row_of(row: Row, ribs: [Choices]) -> Bool {
  row.picks.size == ribs.size
    and row.bundles.size == ribs.size
    and every i in 0..ribs.size { ribs[i].get(row.picks[i]) == row.bundles[i] }
}

spec fn is_in_order(choices: [Bundle]) -> Bool {
  every i, later in choices {
    every earlier in choices[..i] { earlier.strips < later.strips }
  }
}

spec fn is_first_close(choices: Choices, pick: Int) -> Bool {
  0 <= pick < choices.size
    and choices[pick].stray <= 12
    and every earlier in choices[..pick] { earlier.stray > 12 }
}

// It doesn't matter which side of a suitcase is called its width.
pub proof fn sides_can_be_swapped(ribs: [Choices], suitcase: Suitcase, swapped: Suitcase) {
  require swapped.width == suitcase.depth, swapped.depth == suitcase.width

  spec (row, other) = (arrange(ribs, suitcase), arrange(ribs, swapped))
  claim row.fits_in(suitcase) == other.fits_in(swapped)
  claim if row.fits_in(suitcase) {
    row.bundles.sum(bundle => Int(bundle.strips)) == other.bundles.sum(bundle => Int(bundle.strips))
  }
}
