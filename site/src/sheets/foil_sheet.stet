// The sheet with the pattern for one piece of foil.
import ../pattern { Pattern }
import ../plane { point }
import ./figure { Figure, Target }
import ./paper { Paper, heading_height }
import ./plan_parts { HoleTable, Notes, Spots, line_height, path_of, room, table_gap, table_width }

const legend: Text =
  "The outline runs down one table, then the other. Holes are in mm from the bottom left corner."

// Each of the two ribs has a table, and the drawing numbers the holes at their ends.
pub view FoilSheet(piece: Pattern, place: Str) {
  column = table_width + table_gap
  blank = plane.rectangle(piece.origin, F64(piece.width), F64(piece.height))
  ends = [piece.out, piece.back].flat_map(side => [side[0], side[side.size - 1]])
  targets = ends.map(hole => Target { number: hole.number, at: hole.at.on_board(piece.origin) })
  notes = [legend] + piece.notes()
  space = room - point(2.0 * column, line_height * F64(notes.size))
  figure = Figure([blank, piece.line()], piece.origin, targets, space)

  <Paper
    subject="Foil between ribs {piece.rib} and {piece.rib + 1}"
    place={place}
    caption="start from {piece.width} × {piece.height} mm of foil · scale 1:{figure.scale}"
    role="group"
  >
    <g transform="translate(0 {heading_height})">
      <g class="figure" role="img" aria-label="The piece in its rectangle">
        <path class="piece" d={path_of(figure, piece.line())}/>
        <path class="blank" d={path_of(figure, blank)}/>
        <Spots holes={piece.holes()} origin={piece.origin} figure={figure}/>
      </g>
      <Notes notes={notes} top={space.y}/>
      <HoleTable holes={piece.out} left={room.x - table_width - column} label="Rib {piece.rib}"/>
      <HoleTable holes={piece.back} left={room.x - table_width} label="Rib {piece.rib + 1}"/>
    </g>
  </Paper>
}
