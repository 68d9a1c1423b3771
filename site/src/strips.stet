// The cardboard strips for a rib. Lengths are in tenths of a millimeter.
import ./chain { BarLength, Chain, millimeters }
import ./numbering { Joint, pivot_number }
import ./pose { Crossing, are_apart_by, board_slack }

pub type Layer = front | back

// `length` and `to_pivot` are measured from the first hole. `holes` has the three holes' numbers.
pub data Strip { pair: Int, layer: Layer, length: BarLength, to_pivot: Int, holes: [Int; 3] }

pub fn strips_for(rib: Int, of: Chain) -> List<Strip> {
  // There's exactly one strip for each bar, and it has that bar's measurements.
  claim result.size == 2 * of.pairs.size
  claim every i, strip in result {
    strip.pair == i / 2
      and (strip.layer == :front) == (i % 2 == 0)
      and strip.length == of.bar
      and strip.to_pivot
        == (if i % 2 == 0 { of.pairs[i / 2].left_arm } else { of.pairs[i / 2].right_arm })
  }

  // Two holes have the same number if they join, and only then.
  claim every i in 0..result.size {
    every j in 0..result.size { is_numbered_to_match(result[i], result[j]) }
  }

  // The joint that's named when a rib stops is its pair's middle hole.
  claim every strip in result { strip.holes[1] == pivot_number(rib, strip.pair) }

  // No hole can be taken for one of another rib's.
  claim every strip in result {
    every number in strip.holes { 100 * rib < number < 100 * (rib + 1) }
  }

  List.filled_by(
    2 * of.pairs.size,
    bar => strip_for(rib, of, bar / 2, if bar % 2 == 0 { :front } else { :back }),
  )
}

fn strip_for(rib: Int, of: Chain, pair: Int, layer: Layer) -> Strip {
  (to_pivot, first, last) = match layer {
    :front => (of.pairs[pair].left_arm, Joint.on_rung(pair, :left), Joint.on_rung(pair + 1, :right))
    :back => (of.pairs[pair].right_arm, Joint.on_rung(pair, :right), Joint.on_rung(pair + 1, :left))
  }

  holes = [first.number(rib), pivot_number(rib, pair), last.number(rib)]
  Strip { pair, layer, length: of.bar, to_pivot, holes }
}

spec fn is_numbered_to_match(a: Strip, b: Strip) -> Bool {
  every h in 0..3 {
    every k in 0..3 { (a.holes[h] == b.holes[k]) == share_a_fastener(a, h, b, k) }
  }
}

// A pair's bars share their middle holes. A bar's last hole joins the first of the next pair's bar
// in the other layer.
spec fn share_a_fastener(a: Strip, hole_a: Int, b: Strip, hole_b: Int) -> Bool {
  if hole_a == hole_b {
    return a.pair == b.pair and (hole_a == 1 or a.layer == b.layer)
  }

  a.layer != b.layer and hole_a - hole_b == 2 * (b.pair - a.pair)
}

// Someone who joins the holes by their numbers gets the model that's on the board. In any pose,
// each strip can be laid with its three holes on the joints that have their numbers.
pub proof fn strips_fit_the_board(rib: Int, of: Chain, placed: [Crossing], index: Size) {
  require pose.is_pose_of(placed, of, board_slack), index < 2 * of.pairs.size
  require strips_for(rib, of) returns _, pose.joints(placed) returns _

  spec strip = strips_for(rib, of)[index]
  spec joints = pose.joints(placed)
  spec first = joints[strip.holes[0] - 100 * rib - 1]
  spec middle = joints[strip.holes[1] - 100 * rib - 1]
  spec last = joints[strip.holes[2] - 100 * rib - 1]
  claim identical(middle, placed[strip.pair].pivot)
  claim are_apart_by(first, last, millimeters(strip.length), board_slack)
  claim are_apart_by(first, middle, millimeters(strip.to_pivot), board_slack)
  claim are_apart_by(middle, last, millimeters(strip.length - strip.to_pivot), board_slack)

  spec crossing = placed[index / 2]
  prove pose.is_made_as(crossing, of.pairs[index / 2], board_slack)
  prove identical(first, if index % 2 == 0 { crossing.near.left } else { crossing.near.right })
  prove identical(middle, crossing.pivot)
  prove identical(last, if index % 2 == 0 { crossing.far.right } else { crossing.far.left })
  unfold pose.is_made_as(crossing, of.pairs[index / 2], board_slack)
}
