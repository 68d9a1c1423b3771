// Chooses how many pairs each rib gets, so that the folded ribs lie side by side in a suitcase.
// Sizes are whole millimeters.
import json { Json }

pub const smallest_side = 100
pub const widest = 900
pub const deepest = 500

pub type Width = Int where smallest_side <= it <= widest
pub type Depth = Int where smallest_side <= it <= deepest

// The inside of a suitcase's floor.
pub data Suitcase { width: Width, depth: Depth }
pub Suitcase is Json

// A chain that stays this near its line is good enough, and more pairs would only be more cutting.
pub const close_enough = 12

// One way to build a rib: the room that it takes when it's folded, and how far it strays when open.
pub data Bundle { width: u16, depth: u16, stray: u16 }

// The ways to build one rib, from the fewest pairs to the most.
pub type Choices = List<Bundle> where it.size > 0

pub fn fits(bundles: [Bundle], suitcase: Suitcase) -> Bool {
  bundles.all(bundle => bundle.depth <= suitcase.depth) and total_width(bundles) <= suitcase.width
}

pub fn total_width(bundles: [Bundle]) -> Int { bundles.sum(bundle => Int(bundle.width)) }

// Returns the widest lane that every rib can be offered with all of them still fitting. Offering
// each the same keeps a symmetrical sail symmetrical. If nothing fits it's 0, the tightest fold.
pub fn lane_width(ribs: [Choices], suitcase: Suitcase) -> Int {
  claim result == 0 or fits_in_lanes(ribs, result, suitcase)

  for lane in reverse 1..=suitcase.width {
    if fits_in_lanes(ribs, lane, suitcase) { return lane }
  }

  0
}

fn fits_in_lanes(ribs: [Choices], lane: Int, suitcase: Suitcase) -> Bool {
  fits(ribs.map(choices => choices[choose(choices, lane, suitcase.depth)]), suitcase)
}

// Staying inside the suitcase comes first, then inside the lane, then following the line, and then
// having few pairs.
pub fn choose(choices: Choices, lane: Int, depth: Int) -> Int {
  claim 0 <= result < choices.size

  var best = 0, least = excess(choices[0], lane, depth)
  for index, bundle in choices {
    over = excess(bundle, lane, depth)
    if over < least { (best, least) = (index, over) }
  }

  best
}

fn excess(bundle: Bundle, lane: Int, depth: Int) -> (Int, Int, Int) {
  (
    max(Int(bundle.depth) - depth, 0),
    max(Int(bundle.width) - lane, 0),
    max(Int(bundle.stray) - close_enough, 0),
  )
}
