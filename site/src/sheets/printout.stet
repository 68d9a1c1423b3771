// Everything that's printed for a sail, sheet by sheet.
import ../packing { Suitcase }
import ../pattern { Pattern }
import ../rib { Rib }
import ../stays { Stay }
import ./sail_map { SailMap }
import ./strip_layout { StripLayout }

pub type Sheet = strips(StripLayout) | stays(List<Stay>) | map(SailMap) | foil(Pattern) | steps

pub fn sheets_for(ribs: [Rib], suitcase: Suitcase) -> List<Sheet> {
  claim result.is_empty() == ribs.is_empty()

  // The strips' sheets come first, unchanged, and no later sheet has a strip.
  spec first = strip_layout.sheets_for(ribs.map(one => one.travel.chain))
  claim if not ribs.is_empty() {
    first.size < result.size and every i, sheet in result {
      if i < first.size {
        sheet is :strips(held) and held == first[i]
      } else {
        sheet is not :strips(_)
      }
    }
  }

  if ribs.is_empty() { return [] }

  cut = strip_layout.sheets_for(ribs.map(one => one.travel.chain))
  cut.map(sheet => Sheet.strips(sheet)) + plan_for(ribs, suitcase)
}

fn plan_for(ribs: [Rib], suitcase: Suitcase) -> List<Sheet> {
  claim result.size > 0 and every sheet in result { sheet is not :strips(_) }

  // The longest stays are too long to go side by side, so a sheet has one column.
  var sheets = List<Sheet>()
  for held in ribs.flat_map(stays.stays_for).chunks(strip_layout.rows) { sheets.push(:stays(held)) }

  patterns = pattern.patterns_for(ribs)
  sheets.push(:map(SailMap(ribs, suitcase, patterns)))
  for found in patterns {
    if found is some(piece) { sheets.push(:foil(piece)) }
  }

  sheets.push(:steps)
  sheets
}

pub fn Sheet.strip_count(self) -> Size {
  if self is :strips(sheet) { sheet.cutouts.size } else { 0 }
}

pub fn Sheet.stay_count(self) -> Size {
  if self is :stays(held) { held.size } else { 0 }
}

pub fn Sheet.notes(self) -> List<Text> {
  if self is :map(map) { map.notes } else { [] }
}
