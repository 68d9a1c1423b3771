// Everything that's printed for a sail, sheet by sheet.
import ./packing { Suitcase }
import ./pattern { Pattern }
import ./rib { Rib }
import ./sail_map { SailMap }
import ./stays { Stay }
import ./strips

pub type Sheet = strips(strips.Sheet) | stays(List<Stay>) | map(SailMap) | foil(Pattern) | steps

pub fn sheets_for(ribs: [Rib], suitcase: Suitcase) -> List<Sheet> {
  if ribs.is_empty() { return [] }

  var sheets = List<Sheet>()
  for sheet in strips.sheets_for(ribs.map(one => one.travel.chain)) { sheets.push(:strips(sheet)) }

  // The longest stays are too long to go side by side, so a sheet has one column.
  for held in ribs.flat_map(stays.stays_for).chunks(strips.rows) { sheets.push(:stays(held)) }

  patterns = pattern.patterns_for(ribs)
  sheets.push(:map(SailMap(ribs, suitcase, patterns)))
  for found in patterns {
    if found is some(piece) { sheets.push(:foil(piece)) }
  }

  sheets.push(:steps)
  sheets
}

pub fn Sheet.strip_count(self) -> Size {
  if self is :strips(sheet) { sheet.cutouts.size } else { 0 }
}

pub fn Sheet.stay_count(self) -> Size {
  if self is :stays(held) { held.size } else { 0 }
}

pub fn Sheet.notes(self) -> List<Text> {
  if self is :map(map) { map.notes } else { [] }
}
