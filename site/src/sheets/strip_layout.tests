expect sheets_for([Chain(2400, [0; 8])]).map(sheet => sheet.cutouts.size) == [14, 2]
expect sheets_for([Chain(500, [0; 32])]).map(sheet => sheet.cutouts.size) == [56, 8]
expect sheets_for([]) == []

test "each rib starts a sheet, and fills it a column at a time" {
  sheets = sheets_for([Chain(1000, [0; 15]), Chain(500, [0])])
  expect sheets.map(sheet => (sheet.rib, sheet.cutouts.size)) == [(1, 28), (1, 2), (2, 2)]
  corners = sheets[0].cutouts.map(cutout => (cutout.left, cutout.top))
  expect [0, 1, 13, 14, 27].map(i => corners[i])
    == [(0, 0), (0, 120), (0, 1560), (1120, 0), (1120, 1560)]
  expect sheets[2].cutouts[0].strip.holes == [201, 203, 205]
}
