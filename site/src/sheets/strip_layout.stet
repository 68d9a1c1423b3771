// Where each strip goes on the sheets of paper. Lengths are in tenths of a millimeter.
import ../chain { BarLength, Chain, strip_width }
import ../strips { Strip, strips_for }
import ./paper_size { room_height, room_width }

const gap = 20

// Stays are as wide as strips, so their sheets have these rows too.
pub const rows = 14
pub const row_height = strip_width + gap

fn columns(bar: BarLength) -> Int { (room_width + gap) / (bar + strip_width + gap) }

// A strip, and where its top left corner is on its sheet.
pub data Cutout { strip: Strip, left: Int, top: Int }

// One sheet of strips.
pub data StripLayout { rib: Int, cutouts: List<Cutout> }

// Every strip of a sail. Its ribs are numbered from 1, and each has sheets of its own.
pub fn sheets_for(chains: [Chain]) -> List<StripLayout> {
  claim strips_on(result) == range_list(0, chains.size).flat_map(i => strips_for(i + 1, chains[i]))
  claim every sheet in result { can_be_cut(sheet) }

  var sheets = List<StripLayout>()
  for index, of in chains {
    invariant strips_on(sheets) == range_list(0, index).flat_map(i => strips_for(i + 1, chains[i]))

    sheets.append(sheets_for_rib(index + 1, of))
  }

  sheets
}

spec fn strips_on(sheets: [StripLayout]) -> [Strip] {
  sheets.flat_map(sheet => sheet.cutouts.map(cutout => cutout.strip))
}

// The sheet isn't blank, and each of its strips is whole and clear of the others.
spec fn can_be_cut(sheet: StripLayout) -> Bool {
  sheet.cutouts.size > 0 and every i, cutout in sheet.cutouts {
    0 <= cutout.left
      and cutout.right() <= room_width
      and 0 <= cutout.top
      and cutout.bottom() <= room_height
      and every earlier in sheet.cutouts[..i] {
        earlier.right() < cutout.left or earlier.bottom() < cutout.top
      }
  }
}

// A strip runs on for half its width beyond each end hole.
spec fn Cutout.right(self) -> Int { @left + @strip.length + strip_width }
spec fn Cutout.bottom(self) -> Int { @top + strip_width }

fn sheets_for_rib(rib: Int, of: Chain) -> List<StripLayout> {
  claim strips_on(result) == strips_for(rib, of)
  claim every sheet in result { can_be_cut(sheet) }

  all = strips_for(rib, of)
  var sheets = List<StripLayout>(), dealt = 0
  while dealt < all.size {
    end = min(dealt + rows * columns(of.bar), all.size)
    sheets.push(lay_out(rib, of.bar, all[dealt..end]))
    dealt = end
  }

  sheets
}

fn lay_out(rib: Int, bar: BarLength, held: [Strip]) -> StripLayout {
  proved require 0 < held.size <= rows * columns(bar), every strip in held { strip.length == bar }
  claim result.cutouts.map(cutout => cutout.strip) == held
  claim can_be_cut(result)

  cutouts = List.filled_by(held.size, place => {
    (left, top) = corner(bar, place)
    Cutout { strip: held[place], left, top }
  })

  StripLayout { rib, cutouts }
}

// The top left corner of a sheet's strip, by its place on the sheet.
fn corner(bar: BarLength, place: Size) -> (Int, Int) {
  (place / rows * (bar + strip_width + gap), place % rows * row_height)
}
