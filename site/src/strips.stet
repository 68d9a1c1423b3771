// The cardboard strips for a rib, and their places on sheets of paper. Lengths are in tenths of a
// millimeter.
import ./chain { BarLength, Chain, strip_width }
import ./numbering { joint_number, pivot_number }

pub type Layer = front | back

// `length` and `to_pivot` are measured from the first hole. `holes` has the three holes' numbers.
pub data Strip { pair: Int, layer: Layer, length: BarLength, to_pivot: Int, holes: [Int; 3] }

pub fn strips_for(rib: Int, of: Chain) -> List<Strip> {
  // There's exactly one strip for each bar, and it has that bar's measurements.
  claim result.size == 2 * of.pairs.size
  claim every i, strip in result {
    strip.pair == i / 2
      and (strip.layer == :front) == (i % 2 == 0)
      and strip.length == of.bar
      and strip.to_pivot
        == (if i % 2 == 0 { of.pairs[i / 2].left_arm } else { of.pairs[i / 2].right_arm })
  }

  // Two holes have the same number if they join, and only then.
  claim every i in 0..result.size {
    every j in 0..result.size { is_numbered_to_match(result[i], result[j]) }
  }

  // No hole can be taken for one of another rib's.
  claim every strip in result {
    every number in strip.holes { 100 * rib < number < 100 * (rib + 1) }
  }

  List.filled_by(
    2 * of.pairs.size,
    bar => strip_for(rib, of, bar / 2, if bar % 2 == 0 { :front } else { :back }),
  )
}

fn strip_for(rib: Int, of: Chain, pair: Int, layer: Layer) -> Strip {
  (to_pivot, first, last) = match layer {
    :front => (of.pairs[pair].left_arm, 3 * pair, 3 * pair + 4)
    :back => (of.pairs[pair].right_arm, 3 * pair + 1, 3 * pair + 3)
  }

  holes = [joint_number(rib, first), pivot_number(rib, pair), joint_number(rib, last)]
  Strip { pair, layer, length: of.bar, to_pivot, holes }
}

spec fn is_numbered_to_match(a: Strip, b: Strip) -> Bool {
  every h in 0..3 {
    every k in 0..3 { (a.holes[h] == b.holes[k]) == share_a_fastener(a, h, b, k) }
  }
}

// A pair's bars share their middle holes. A bar's last hole joins the first of the next pair's bar
// in the other layer.
spec fn share_a_fastener(a: Strip, hole_a: Int, b: Strip, hole_b: Int) -> Bool {
  if hole_a == hole_b {
    return a.pair == b.pair and (hole_a == 1 or a.layer == b.layer)
  }

  a.layer != b.layer and hole_a - hole_b == 2 * (b.pair - a.pair)
}

// The room for strips on a sheet, which fits sideways on both A4 and Letter.
pub const room_width = 2550
pub const room_height = 1680
const gap = 20
const rows = 14

fn columns(bar: BarLength) -> Int { (room_width + gap) / (bar + strip_width + gap) }

// Each rib has sheets of its own.
pub fn sheets_for(rib: Int, of: Chain) -> List<List<Strip>> {
  claim result.flat_map(sheet => sheet) == strips_for(rib, of)
  claim every sheet in result { 0 < sheet.size <= rows * columns(of.bar) }

  deal(strips_for(rib, of), rows * columns(of.bar))
}

fn deal(all: [Strip], each_holds: Int) -> List<List<Strip>> {
  require each_holds > 0
  claim result.flat_map(sheet => sheet) == all
  claim every sheet in result { 0 < sheet.size <= each_holds }

  var sheets = List<List<Strip>>(), dealt = 0
  while dealt < all.size {
    end = min(dealt + each_holds, all.size)
    sheets.push(all[dealt..end])
    dealt = end
  }

  sheets
}

// The top left corner of a sheet's strip, by its place on the sheet.
pub fn corner(bar: BarLength, place: Size) -> (Int, Int) {
  (place / rows * (bar + strip_width + gap), place % rows * (strip_width + gap))
}

pub proof fn strips_are_whole_and_apart(bar: BarLength, earlier: Size, later: Size) {
  require earlier < later < rows * columns(bar)

  spec a = corner(bar, earlier)
  spec b = corner(bar, later)
  claim every at in [a, b] {
    0 <= at.0 <= room_width - bar - strip_width and 0 <= at.1 <= room_height - strip_width
  }

  claim a.0 + bar + strip_width < b.0 or a.1 + strip_width < b.1
}
