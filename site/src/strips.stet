// The cardboard strips for a rib, and their places on sheets of paper. Lengths are in tenths of a
// millimeter.
import ./chain { BarLength, Chain, millimeters, strip_width }
import ./numbering { Joint, pivot_number }
import ./pose { Crossing, are_apart_by, board_slack }

pub type Layer = front | back

// `length` and `to_pivot` are measured from the first hole. `holes` has the three holes' numbers.
pub data Strip { pair: Int, layer: Layer, length: BarLength, to_pivot: Int, holes: [Int; 3] }

pub fn strips_for(rib: Int, of: Chain) -> List<Strip> {
  // There's exactly one strip for each bar, and it has that bar's measurements.
  claim result.size == 2 * of.pairs.size
  claim every i, strip in result {
    strip.pair == i / 2
      and (strip.layer == :front) == (i % 2 == 0)
      and strip.length == of.bar
      and strip.to_pivot
        == (if i % 2 == 0 { of.pairs[i / 2].left_arm } else { of.pairs[i / 2].right_arm })
  }

  // Two holes have the same number if they join, and only then.
  claim every i in 0..result.size {
    every j in 0..result.size { is_numbered_to_match(result[i], result[j]) }
  }

  // The joint that's named when a rib stops is its pair's middle hole.
  claim every strip in result { strip.holes[1] == pivot_number(rib, strip.pair) }

  // No hole can be taken for one of another rib's.
  claim every strip in result {
    every number in strip.holes { 100 * rib < number < 100 * (rib + 1) }
  }

  List.filled_by(
    2 * of.pairs.size,
    bar => strip_for(rib, of, bar / 2, if bar % 2 == 0 { :front } else { :back }),
  )
}

fn strip_for(rib: Int, of: Chain, pair: Int, layer: Layer) -> Strip {
  (to_pivot, first, last) = match layer {
    :front => (of.pairs[pair].left_arm, Joint.on_rung(pair, :left), Joint.on_rung(pair + 1, :right))
    :back => (of.pairs[pair].right_arm, Joint.on_rung(pair, :right), Joint.on_rung(pair + 1, :left))
  }

  holes = [first.number(rib), pivot_number(rib, pair), last.number(rib)]
  Strip { pair, layer, length: of.bar, to_pivot, holes }
}

spec fn is_numbered_to_match(a: Strip, b: Strip) -> Bool {
  every h in 0..3 {
    every k in 0..3 { (a.holes[h] == b.holes[k]) == share_a_fastener(a, h, b, k) }
  }
}

// A pair's bars share their middle holes. A bar's last hole joins the first of the next pair's bar
// in the other layer.
spec fn share_a_fastener(a: Strip, hole_a: Int, b: Strip, hole_b: Int) -> Bool {
  if hole_a == hole_b {
    return a.pair == b.pair and (hole_a == 1 or a.layer == b.layer)
  }

  a.layer != b.layer and hole_a - hole_b == 2 * (b.pair - a.pair)
}

// Someone who joins the holes by their numbers gets the model that's on the board. In any pose,
// each strip can be laid with its three holes on the joints that have their numbers.
pub proof fn strips_fit_the_board(rib: Int, of: Chain, placed: [Crossing], index: Size) {
  require pose.is_pose_of(placed, of, board_slack), index < 2 * of.pairs.size
  require strips_for(rib, of) returns _, pose.joints(placed) returns _

  spec strip = strips_for(rib, of)[index]
  spec joints = pose.joints(placed)
  spec first = joints[strip.holes[0] - 100 * rib - 1]
  spec middle = joints[strip.holes[1] - 100 * rib - 1]
  spec last = joints[strip.holes[2] - 100 * rib - 1]
  claim identical(middle, placed[strip.pair].pivot)
  claim are_apart_by(first, last, millimeters(strip.length), board_slack)
  claim are_apart_by(first, middle, millimeters(strip.to_pivot), board_slack)
  claim are_apart_by(middle, last, millimeters(strip.length - strip.to_pivot), board_slack)

  spec crossing = placed[index / 2]
  prove pose.is_made_as(crossing, of.pairs[index / 2], board_slack)
  prove identical(first, if index % 2 == 0 { crossing.near.left } else { crossing.near.right })
  prove identical(middle, crossing.pivot)
  prove identical(last, if index % 2 == 0 { crossing.far.right } else { crossing.far.left })
  unfold pose.is_made_as(crossing, of.pairs[index / 2], board_slack)
}

// The room for strips on a sheet, which fits sideways on both A4 and Letter.
pub const room_width = 2550
pub const room_height = 1680
const gap = 20
pub const rows = 14
pub const row_height = strip_width + gap

fn columns(bar: BarLength) -> Int { (room_width + gap) / (bar + strip_width + gap) }

// A strip, and where its top left corner is on its sheet.
pub data Cutout { strip: Strip, left: Int, top: Int }

pub data Sheet { rib: Int, cutouts: List<Cutout> }

// Everything that's printed for a sail. Its ribs are numbered from 1, and each has sheets of its
// own.
pub fn sheets_for(chains: [Chain]) -> List<Sheet> {
  claim strips_on(result) == range_list(0, chains.size).flat_map(i => strips_for(i + 1, chains[i]))
  claim every sheet in result { can_be_cut(sheet) }

  var sheets = List<Sheet>()
  for index, of in chains {
    invariant strips_on(sheets) == range_list(0, index).flat_map(i => strips_for(i + 1, chains[i]))

    sheets.append(sheets_for_rib(index + 1, of))
  }

  sheets
}

spec fn strips_on(sheets: [Sheet]) -> [Strip] {
  sheets.flat_map(sheet => sheet.cutouts.map(cutout => cutout.strip))
}

// The sheet isn't blank, and each of its strips is whole and clear of the others.
spec fn can_be_cut(sheet: Sheet) -> Bool {
  sheet.cutouts.size > 0 and every i, cutout in sheet.cutouts {
    0 <= cutout.left
      and cutout.right() <= room_width
      and 0 <= cutout.top
      and cutout.bottom() <= room_height
      and every earlier in sheet.cutouts[..i] {
        earlier.right() < cutout.left or earlier.bottom() < cutout.top
      }
  }
}

// A strip runs on for half its width beyond each end hole.
spec fn Cutout.right(self) -> Int { @left + @strip.length + strip_width }
spec fn Cutout.bottom(self) -> Int { @top + strip_width }

fn sheets_for_rib(rib: Int, of: Chain) -> List<Sheet> {
  claim strips_on(result) == strips_for(rib, of)
  claim every sheet in result { can_be_cut(sheet) }

  all = strips_for(rib, of)
  var sheets = List<Sheet>(), dealt = 0
  while dealt < all.size {
    end = min(dealt + rows * columns(of.bar), all.size)
    sheets.push(lay_out(rib, of.bar, all[dealt..end]))
    dealt = end
  }

  sheets
}

fn lay_out(rib: Int, bar: BarLength, held: [Strip]) -> Sheet {
  proved require 0 < held.size <= rows * columns(bar), every strip in held { strip.length == bar }
  claim result.cutouts.map(cutout => cutout.strip) == held
  claim can_be_cut(result)

  cutouts = List.filled_by(held.size, place => {
    (left, top) = corner(bar, place)
    Cutout { strip: held[place], left, top }
  })

  Sheet { rib, cutouts }
}

// The top left corner of a sheet's strip, by its place on the sheet.
fn corner(bar: BarLength, place: Size) -> (Int, Int) {
  (place / rows * (bar + strip_width + gap), place % rows * row_height)
}
