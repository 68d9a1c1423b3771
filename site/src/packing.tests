const rib: Choices = [
  Bundle { width: 250, depth: 60, stray: 40, strips: 8 },
  Bundle { width: 200, depth: 90, stray: 12, strips: 10 },
  Bundle { width: 150, depth: 140, stray: 5, strips: 12 },
  Bundle { width: 100, depth: 220, stray: 2, strips: 14 },
]

fn chosen_for_two(width: Width, depth: Depth) -> Int {
  choose(rib, widest_lane([rib, rib], Room { width, depth }))
}

// With room to spare, a rib has the fewest pairs that follow its line. Less room takes more pairs.
expect chosen_for_two(900, 500) == 1 and chosen_for_two(400, 500) == 1
expect chosen_for_two(399, 500) == 2 and chosen_for_two(299, 220) == 3
expect chosen_for_two(299, 219) == 2

test "the widest rib gives way first, unless it would stray and another can make room" {
  wide: Choices = [
    Bundle { width: 200, depth: 90, stray: 10, strips: 10 },
    Bundle { width: 190, depth: 95, stray: 20, strips: 12 },
  ]

  narrow: Choices = [
    Bundle { width: 150, depth: 90, stray: 5, strips: 10 },
    Bundle { width: 100, depth: 95, stray: 5, strips: 12 },
  ]

  expect widest_lane([wide, narrow], Room { width: 340, depth: 100 }).width == 149
  for (width, picks) in [(350, [0, 0]), (340, [0, 1]), (299, [1, 1])] {
    expect arrange([wide, narrow], Suitcase { width, depth: 100 }).picks == picks
  }

  close: Choices = [wide[0], Bundle { ..wide[1], stray: 12 }]
  expect arrange([close, narrow], Suitcase { width: 340, depth: 100 }).picks == [1, 0]
}

// Three ribs with three choices each. Any three add up to about as much as a suitcase's side.
type Sizes = [[(u8, u8, u8, u8); 3]; 3]

fn ribs_from(sizes: Sizes) -> List<Choices> {
  var ribs = List<Choices>()
  for row in sizes {
    ribs.push(row.map(size => Bundle {
      width: size.0,
      depth: size.1,
      stray: size.2,
      strips: size.3,
    }))
  }

  ribs
}

test "the ribs fit just when some mix of choices would, along either side" (
  sizes: Sizes,
  width: u8,
  depth: u8,
) {
  suitcase = Suitcase { width: 100 + Int(width), depth: 100 + Int(depth) }
  ribs = ribs_from(sizes)
  var can_fit = false
  for mix in 0..27 {
    bundles = [ribs[0][mix % 3], ribs[1][mix / 3 % 3], ribs[2][mix / 9]]
    for (side, other_side) in [(suitcase.width, suitcase.depth), (suitcase.depth, suitcase.width)] {
      is_short_enough = bundles.all(bundle => bundle.depth <= other_side)
      if is_short_enough and bundles.sum(bundle => Int(bundle.width)) <= side { can_fit = true }
    }
  }

  expect arrange(ribs, suitcase).fits_in(suitcase) == can_fit
}

// In 300 × 200, a rib can only be built as `wide` in an unturned row, and as `long` in a turned
// one. Each is given as its stray and its strips.
fn is_turned_for(wide: (u16, u16), long: (u16, u16)) -> Bool {
  choices: Choices = [
    Bundle { width: 250, depth: 100, stray: wide.0, strips: wide.1 },
    Bundle { width: 100, depth: 250, stray: long.0, strips: long.1 },
  ]

  arrange([choices], Suitcase { width: 300, depth: 200 }).is_turned
}

test is_turned_for {
  (13, 10), (12, 20) => true
  (12, 20), (13, 10) => false
  (12, 10), (0, 20)  => false
  (0, 20), (12, 10)  => true
  (30, 20), (30, 10) => true
  (30, 10), (30, 10) => false
}

expect not arrange([], Suitcase { width: 300, depth: 200 }).is_turned

test "a turned rib may be longer than any suitcase is deep" {
  long: Choices = [Bundle { width: 100, depth: 900, stray: 0, strips: 64 }]
  suitcase = Suitcase { width: 900, depth: 100 }
  row = arrange([long], suitcase)
  expect row.fits_in(suitcase) and row.size() == (900, 100)
}

test "the row is the better of the unturned ones for the suitcase and its swap" (
  sizes: Sizes,
  width: u8,
  depth: u8,
) {
  suitcase = Suitcase { width: 100 + Int(width), depth: 100 + Int(depth) }
  swapped = Suitcase { width: suitcase.depth, depth: suitcase.width }
  ribs = ribs_from(sizes)
  rows = [lay_row(ribs, suitcase, false), lay_row(ribs, swapped, false)]
  var worst = [12, 12], strips = [0, 0]
  for way, row in rows {
    for bundle in row.bundles {
      worst[way] = max(worst[way], Int(bundle.stray))
      strips[way] += bundle.strips
    }
  }

  is_turned = match (rows[0].fits_in(suitcase), rows[1].fits_in(swapped)) {
    (true, true) => if worst[0] == worst[1] { strips[1] < strips[0] } else { worst[1] < worst[0] }
    (false, true) => true
    (_, false) => false
  }

  expect arrange(ribs, suitcase) == Row { ..rows[if is_turned { 1 } else { 0 }], is_turned }
}
