const rib: Choices = [
  Bundle { width: 250, depth: 60, stray: 40, strips: 8 },
  Bundle { width: 200, depth: 90, stray: 12, strips: 10 },
  Bundle { width: 150, depth: 140, stray: 5, strips: 12 },
  Bundle { width: 100, depth: 220, stray: 2, strips: 14 },
]

fn chosen_for_two(width: Width, depth: Depth) -> Int {
  choose(rib, lane_width([rib, rib], Room { width, depth }), depth)
}

// With room to spare, a rib has the fewest pairs that follow its line. Less room takes more pairs.
expect chosen_for_two(900, 500) == 1 and chosen_for_two(400, 500) == 1
expect chosen_for_two(399, 500) == 2 and chosen_for_two(299, 220) == 3
expect chosen_for_two(299, 219) == 2

test "if any mix of choices would fit, the chosen one does" (
  sizes: [[(u8, u8, u8, u8); 3]; 3],
  width: u8,
  depth: u8,
) {
  suitcase = Suitcase { width: 100 + Int(width), depth: 100 + Int(depth) }
  var ribs = List<Choices>()
  for row in sizes {
    ribs.push(row.map(size => Bundle {
      width: size.0,
      depth: size.1,
      stray: size.2,
      strips: size.3,
    }))
  }

  var can_fit = false
  for mix in 0..27 {
    bundles = [ribs[0][mix % 3], ribs[1][mix / 3 % 3], ribs[2][mix / 9]]
    can_fit = can_fit or fits(bundles, Room { width: suitcase.width, depth: suitcase.depth })
  }

  expect arrange(ribs, suitcase).fits_in(suitcase) == can_fit
}
