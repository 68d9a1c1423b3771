const rib: Choices = [
  Bundle { width: 250, depth: 60, stray: 40, strips: 8 },
  Bundle { width: 200, depth: 90, stray: 12, strips: 10 },
  Bundle { width: 150, depth: 140, stray: 5, strips: 12 },
  Bundle { width: 100, depth: 220, stray: 2, strips: 14 },
]

fn chosen_for_two(width: Width, depth: Depth) -> Int {
  choose(rib, lane_width([rib, rib], Room { width, depth }), depth)
}

// With room to spare, a rib has the fewest pairs that follow its line. Less room takes more pairs.
expect chosen_for_two(900, 500) == 1 and chosen_for_two(400, 500) == 1
expect chosen_for_two(399, 500) == 2 and chosen_for_two(299, 220) == 3
expect chosen_for_two(299, 219) == 2

// Three ribs with three choices each. Any three add up to about as much as a suitcase's side.
type Sizes = [[(u8, u8, u8, u8); 3]; 3]

fn ribs_from(sizes: Sizes) -> List<Choices> {
  var ribs = List<Choices>()
  for row in sizes {
    ribs.push(row.map(size => Bundle {
      width: size.0,
      depth: size.1,
      stray: size.2,
      strips: size.3,
    }))
  }

  ribs
}

test "the ribs fit just when some mix of choices would, along either side" (
  sizes: Sizes,
  width: u8,
  depth: u8,
) {
  suitcase = Suitcase { width: 100 + Int(width), depth: 100 + Int(depth) }
  ribs = ribs_from(sizes)
  var can_fit = false
  for mix in 0..27 {
    bundles = [ribs[0][mix % 3], ribs[1][mix / 3 % 3], ribs[2][mix / 9]]
    for (side, other_side) in [(suitcase.width, suitcase.depth), (suitcase.depth, suitcase.width)] {
      is_short_enough = bundles.all(bundle => bundle.depth <= other_side)
      if is_short_enough and bundles.sum(bundle => Int(bundle.width)) <= side { can_fit = true }
    }
  }

  expect arrange(ribs, suitcase).fits_in(suitcase) == can_fit
}
