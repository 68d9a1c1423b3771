// Everything that's printed for a sail, sheet by sheet.
import ./rib { Rib }
import ./stays { Stay }
import ./strips

pub type Sheet = strips(strips.Sheet) | stays(List<Stay>)

pub fn sheets_for(ribs: [Rib]) -> List<Sheet> {
  var sheets = List<Sheet>()
  for sheet in strips.sheets_for(ribs.map(one => one.travel.chain)) { sheets.push(:strips(sheet)) }

  // The longest stays are too long to go side by side, so a sheet has one column.
  for held in ribs.flat_map(stays.stays_for).chunks(strips.rows) { sheets.push(:stays(held)) }

  sheets
}

pub fn Sheet.strip_count(self) -> Size {
  if self is :strips(sheet) { sheet.cutouts.size } else { 0 }
}

pub fn Sheet.stay_count(self) -> Size {
  if self is :stays(held) { held.size } else { 0 }
}
