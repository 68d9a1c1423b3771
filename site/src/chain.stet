// A chain is a row of pairs of crossed bars. All of its bars are equally long, which lets it fold
// flat, and each pair's pivot is set off center by its own amount, which makes it curve.
//
// Lengths here are whole tenths of a millimeter, so the model and its printed strips agree exactly.
// How far a chain is open is its *reach*: the length that a pair with a central pivot adds to it.

pub const strip_width = 100
pub const shortest_bar = 500  // A shorter strip has no room for its numbers.
pub const longest_bar = 2400  // A longer strip wouldn't fit on the paper.
pub const most_pairs = 32     // A rib's joints have to be numbered with two digits.

// How far off center a pivot may be, as a percentage of its bar.
pub const most_offset_percent = 21

pub type BarLength = Int where shortest_bar <= it <= longest_bar
pub type Arm = Int where 140 <= it <= longest_bar  // Two holes are never closer than this.
pub type Tenths = Int where 0 <= it <= longest_bar

// Each of the two bars has one arm from the pivot to the chain's left edge, and one to its right.
pub data Pair { left_arm: Arm, right_arm: Arm }

// Why a joint can't go to some reach.
pub type Trouble = lock | flip

pub fn millimeters(tenths: Int) -> F64 { F64(tenths) / 10.0 }

// The reach at which a chain takes the shape that was drawn.
pub fn drawn_reach(bar: BarLength) -> Tenths { bar * 4 / 5 }

// If the bars cross at an angle t, then cos²(t/2) is reach² / (4 × left arm × right arm). Both
// tests follow from that, and are multiplied out so that nothing is rounded.
pub fn Pair.trouble_at(self, reach: Tenths) -> Trouble? {
  claim if result is none { 0 < reach < @left_arm + @right_arm }

  in_line = 4 * @left_arm * @right_arm
  spread = reach * reach

  // Within 30° of lying in line, bars on loose fasteners can snap through to the other side.
  if 1000 * spread > 933 * in_line { return :flip }

  // The next strip is pinned to the short arm's end, so that must clear the other bar by a width.
  clearance = 2 * max(@left_arm, @right_arm) * strip_width
  if spread * (in_line - spread) < clearance * clearance { return :lock }

  none
}

// Those tests are the rule, as it's seen in the triangle of two arms and the rung between their
// ends. The numbers here are written out, so that a slip in a constant shows too.
pub proof fn trouble_follows_the_triangle(pair: Pair, reach: Tenths) {
  spec (left, right) = (pair.left_arm, pair.right_arm)
  spec rung_squared = (left + right) * (left + right) - reach * reach

  // By the law of cosines, the bars' angle has the cosine `adjacent / hypotenuse`.
  spec (adjacent, hypotenuse) = (left * left + right * right - rung_squared, 2 * left * right)
  spec opposite_squared = hypotenuse * hypotenuse - adjacent * adjacent
  spec short = min(left, right)

  // cos 30° is 0.866. The short arm's end is its length times the angle's sine from the other bar.
  spec is_nearly_in_line = 1000 * adjacent > 866 * hypotenuse
  spec is_too_close = short * short * opposite_squared < 100 * 100 * hypotenuse * hypotenuse
  claim (pair.trouble_at(reach) == :flip) == is_nearly_in_line
  claim (pair.trouble_at(reach) == :lock) == (is_too_close and not is_nearly_in_line)

  // The test for a lock is this one, with the short arm's square divided out of both sides.
  spec (spread, long) = (reach * reach, max(left, right))
  spec room = spread * (4 * left * right - spread)
  prove opposite_squared == room
  prove hypotenuse * hypotenuse == short * short * (4 * long * long)
  scaling_keeps_order(room, 40_000 * long * long, short * short)
}

proof fn scaling_keeps_order(a: Int, b: Int, factor: Int) {
  require factor > 0
  claim (factor * a < factor * b) == (a < b)
}

pub fn Pair.is_free_at(self, reach: Tenths) -> Bool { @trouble_at(reach) is none }

pub type Chain { pub readonly bar: BarLength, pub readonly pairs: List<Pair> }
  claim 1 <= @pairs.size <= most_pairs
  claim every pair in @pairs { is_sound(pair, @bar) }

// The pair is made of such bars, and it can take the drawn shape.
pub spec fn is_sound(pair: Pair, bar: BarLength) -> Bool {
  pair.left_arm + pair.right_arm == bar and pair.is_free_at(drawn_reach(bar))
}

// A positive offset lengthens the left arms, so the chain turns right there. One that's too large
// is brought back to the limit.
pub fn Chain.new(bar: BarLength, offsets: [Int]) -> Chain {
  require 1 <= offsets.size <= most_pairs
  claim result.bar == bar and result.pairs.size == offsets.size

  Chain { bar, pairs: offsets.map(offset => offset_pair(bar, offset)) }
}

fn offset_pair(bar: BarLength, offset: Int) -> Pair {
  claim is_sound(result, bar)

  limit = bar * most_offset_percent / 100
  left_arm = bar / 2 + offset.clamp(-limit, limit)
  pair = Pair { left_arm, right_arm: bar - left_arm }
  proof takes_the_drawn_shape(pair, bar)
  pair
}

pub fn Chain.is_free_at(self, reach: Tenths) -> Bool { @pairs.all(pair => pair.is_free_at(reach)) }

// However its pivot is set within the limit, a pair neither locks nor flips at the drawn reach.
proof fn takes_the_drawn_shape(pair: Pair, bar: BarLength) {
  require pair.left_arm + pair.right_arm == bar
  require 1000 * max(pair.left_arm, pair.right_arm) <= 711 * bar
  claim pair.is_free_at(drawn_reach(bar))

  in_line = 4 * pair.left_arm * pair.right_arm
  spread = drawn_reach(bar) * drawn_reach(bar)
  clearance = 2 * max(pair.left_arm, pair.right_arm) * strip_width

  // Each part of the two tests is bounded by a share of the bar's square, which shows their margin.
  prove 100 * in_line >= 82 * bar * bar
  prove 63 * bar * bar <= 100 * spread <= 64 * bar * bar
  prove clearance * clearance <= 21_000 * bar * bar
  prove in_line - spread >= 45_000
  mul_monotonic(45_000, in_line - spread, spread)
}
