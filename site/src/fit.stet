// Finds the chain of a given number of pairs that best follows a line. This only proposes numbers.
// Whatever they are, `Chain` makes a working linkage of them.
import ./chain { BarLength, Chain, drawn_reach, millimeters }
import ./least_squares { minimize }
import ./plane { Point, direction, point }
import ./pose

// The drawn reach, and the gap across a rung there, as shares of a bar's length.
const reach_share = 0.8
const rung_share = 0.6

// A pair's *skew* is the difference between its arms, as a share of the bar.
const most_skew = F64(chain.most_offset_percent) / 50.0

// Sliding along the line matters less than leaving it. Skew costs a little, so that a straight
// stretch isn't made of pairs that turn left and right by turns.
const slide_weight = 0.4
const skew_weight = 0.12

// In radians. A pair whose pivot is at the limit turns by about 1.3.
const sharp_bend = 1.0
const smoothing_rounds = 40

const stray_precision = 0.25  // In millimeters.

// The chain starts at `root`, toward the angle `heading`. `stray` is the furthest that the middle
// of the chain and the drawn line get from each other, in millimeters.
pub data Fit { chain: Chain, root: Point, heading: F64, stray: F64 }

// Whether the bars' length is fitted to the line too, or is the shortest that a strip can have.
pub type Bars = fitted | shortest

// The chain follows `line`, which is `as_drawn` with its trembling taken out.
pub fn fit(line: [Point], as_drawn: [Point], pairs: Size, bars: Bars) -> Fit {
  require line.size >= 2, 1 <= pairs <= chain.most_pairs
  claim result.chain.pairs.size == pairs

  // The search only finds what's near its start. Where the line turns more sharply than a pair can,
  // a chain that copies its turns goes off the wrong way, so one that cuts the corners is tried
  // too.
  targets = plane.divide(line, pairs)
  direct = tune(first_guess(targets), as_drawn, targets, bars)
  if not has_sharp_bend(targets) { return direct }
  rounded = tune(first_guess(rounded_off(targets)), as_drawn, targets, bars)
  if rounded.stray < direct.stray { rounded } else { direct }
}

fn tune(guess: [F64], as_drawn: [Point], targets: [Point], bars: Bars) -> Fit {
  claim result.chain.pairs.size == guess.size - 2

  pairs = targets.size - 1
  tangents =
    List.filled_by(pairs, i => direction((targets[min(i + 2, pairs)] - targets[i]).angle()))
  rough = minimize(guess, v => errors(v, bars.length(v[1]), targets, tangents))

  // The bar is rounded to a whole millimeter, and then the rest is tuned again to suit it.
  bar = bars.length(rough[1]).round()
  values = minimize(rough, v => errors(v, bar, targets, tangents))
  found = to_chain(bar.to_int_clamped() * 10, values[2..].map(skew_of))
  (root, heading) = (targets[0], values[0])
  spine = pose.spine(pose.crossings(found, drawn_reach(found.bar)))
  stray = furthest_apart(as_drawn, spine.map(p => root + p.turned(direction(heading))))
  Fit { chain: found, root, heading, stray }
}

// The values being tuned are the heading, the bar's length, and then one for each pair's skew.
fn first_guess(targets: [Point]) -> List<F64> {
  chords = chords_of(targets)
  turns = List.filled_by(chords.size, i => (bend(chords, i) + bend(chords, i + 1)) / 2.0)
  bar = plane.length_of(targets) / F64(chords.size) / reach_share
  slope = rung_share / reach_share / most_skew / 2.0
  [chords[0].angle() - turns[0] / 2.0, bar] + turns.map(turn => turn * slope)
}

// As many points, between the same ends, on a line whose sharp bends are smoothed away. A tight
// scribble may still have some.
fn rounded_off(targets: [Point]) -> List<Point> {
  claim result.size == targets.size

  last = targets.size - 1
  var points: List<Point> = copy targets
  for _ in 0..smoothing_rounds {
    if not has_sharp_bend(points) { break }
    inner =
      List.filled_by(last - 1, i => points[i + 1].toward(points[i].toward(points[i + 2], 0.5), 0.5))
    points = plane.divide([points[0]] + inner + [points[last]], last)
  }

  points
}

fn has_sharp_bend(points: [Point]) -> Bool {
  chords = chords_of(points)
  List.filled_by(chords.size, i => bend(chords, i)).any(turn => turn.abs() > sharp_bend)
}

fn chords_of(points: [Point]) -> List<Point> {
  List.filled_by(points.size - 1, i => points[i + 1] - points[i])
}

// The angle by which a chord turns from the one before it.
fn bend(chords: [Point], index: Int) -> F64 {
  if not (0 < index < chords.size) { return 0.0 }
  chords[index - 1].cross(chords[index]).atan2(chords[index - 1].dot(chords[index]))
}

// Any value gives a skew within the limit, so the search needs no walls.
fn skew_of(value: F64) -> F64 {
  most_skew * value / (1.0 + value * value * value * value).sqrt().sqrt()
}

// A pair's outer joints make an isosceles trapezoid, so the chain's middle turns by half of the
// pair's angle, goes straight to the next rung, and turns by the other half.
fn errors(values: [F64], bar: F64, targets: [Point], tangents: [Point]) -> List<F64> {
  var found = List<F64>(), at = targets[0], heading = direction(values[0])
  for i, tangent in tangents {
    skew = skew_of(values[i + 2])
    advance = reach_share / (1.0 - skew * skew).sqrt()
    sine = skew * advance / rung_share
    half_turn = point((1.0 - sine * sine).sqrt(), sine)
    heading = heading.turned(half_turn)
    at += heading * (advance * bar)
    heading = heading.turned(half_turn)

    miss = at - targets[i + 1]
    found.push(miss.cross(tangent))
    found.push(miss.dot(tangent) * (if i == tangents.size - 1 { 1.0 } else { slide_weight }))
    found.push(skew * bar * skew_weight)
  }

  found
}

// What's lost in rounding one pivot's place is carried to the next, or an arc would drift.
fn to_chain(bar: BarLength, skews: [F64]) -> Chain {
  var offsets = List<Int>(), carried = 0.0
  for skew in skews {
    wanted = skew * F64(bar) / 2.0 + carried
    offsets.push(wanted.round().to_int_clamped())
    carried = wanted - wanted.round()
  }

  Chain(bar, offsets)
}

// The length that the bars get, in millimeters, when the search wants this one.
fn Bars.length(self, wanted: F64) -> F64 {
  match self {
    :fitted => wanted.clamp(millimeters(chain.shortest_bar), millimeters(chain.longest_bar))
    :shortest => millimeters(chain.shortest_bar)
  }
}

fn furthest_apart(a: [Point], b: [Point]) -> F64 {
  var furthest = 0.0
  for p in a { furthest = max(furthest, p.distance_from(b)) }
  for p in b { furthest = max(furthest, p.distance_from(a)) }
  further_between_corners(a, b, further_between_corners(b, a, furthest))
}

// A path may be furthest from a line between two of its corners. It can't leave the line faster
// than it's walked, so from a place that's near the line, a long step misses nothing.
fn further_between_corners(path: [Point], line: [Point], known: F64) -> F64 {
  var furthest = known
  for i in 1..path.size {
    length = path[i - 1].distance_to(path[i])
    var walked = 0.0
    while walked < length {
      distance = path[i - 1].toward(path[i], walked / length).distance_from(line)
      furthest = max(furthest, distance)
      walked += furthest - distance + stray_precision
    }
  }

  furthest
}
