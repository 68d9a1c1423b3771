// The rigging plan's drawings and tables. A unit here is a millimeter of paper.
import ../board_area { mark }
import ../chain { millimeters }
import ../paths
import ../pattern { Pattern }
import ../plane { Point, point }
import ../survey { Hole }
import ./figure { Figure, Target, mark_radius }
import ./paper { Paper, heading_height }
import ./paper_size { room_height, room_width }
import ./sail_map { SailMap }

const room = point(millimeters(room_width), millimeters(room_height))

// The room has 38 lines, and nine ribs' free holes take 37 with their heading.
const line_height = 4.4
const table_width = 37.0
const table_gap = 5.0

const map_legend: Text =
  "The ringed cross is the mark, at the middle of the suitcase's bottom edge. Foil is gray."

const foil_legend: Text =
  "The outline runs down one table, then the other. Holes are in mm from the bottom left corner."

pub view MapSheet(map: SailMap, place: Str) {
  notes = [map_legend] + map.notes
  space = room - point(table_width + table_gap, line_height * F64(notes.size))
  figure = Figure(map.bars + map.foil + [map.suitcase], mark, map.numbers, space)

  <Paper
    subject="Map"
    place={place}
    caption="scale 1:{figure.scale} · holes are in mm from the mark, negative for left and below"
    role="group"
  >
    <g transform="translate(0 {heading_height})">
      <g class="figure" role="img" aria-label="The open sail">
        for index, line in map.foil key index { <path class="piece" d={path_of(figure, line)}/> }
        <path class="case" d={path_of(figure, map.suitcase)}/>
        <path class="bars" d={map.bars.map(bar => path_of(figure, bar)).join("")}/>
        <Spots holes={map.free_holes} origin={mark} figure={figure}/>
      </g>
      <Notes notes={notes} top={space.y}/>
      <HoleTable holes={map.free_holes} left={room.x - table_width} label="Free holes"/>
    </g>
  </Paper>
}

// Each of the two ribs has a table, and the drawing numbers the holes at their ends.
pub view FoilSheet(piece: Pattern, place: Str) {
  column = table_width + table_gap
  blank = plane.rectangle(piece.origin, F64(piece.width), F64(piece.height))
  ends = [piece.out, piece.back].flat_map(side => [side[0], side[side.size - 1]])
  targets = ends.map(hole => Target { number: hole.number, at: hole.at.on_board(piece.origin) })
  notes = [foil_legend] + piece.notes()
  space = room - point(2.0 * column, line_height * F64(notes.size))
  figure = Figure([blank, piece.line()], piece.origin, targets, space)

  <Paper
    subject="Foil between ribs {piece.rib} and {piece.rib + 1}"
    place={place}
    caption="start from {piece.width} × {piece.height} mm of foil · scale 1:{figure.scale}"
    role="group"
  >
    <g transform="translate(0 {heading_height})">
      <g class="figure" role="img" aria-label="The piece in its rectangle">
        <path class="piece" d={path_of(figure, piece.line())}/>
        <path class="blank" d={path_of(figure, blank)}/>
        <Spots holes={piece.holes()} origin={piece.origin} figure={figure}/>
      </g>
      <Notes notes={notes} top={space.y}/>
      <HoleTable holes={piece.out} left={room.x - table_width - column} label="Rib {piece.rib}"/>
      <HoleTable holes={piece.back} left={room.x - table_width} label="Rib {piece.rib + 1}"/>
    </g>
  </Paper>
}

fn path_of(figure: Figure, line: [Point]) -> Text { paths.line(line.map(p => figure.on_paper(p))) }

fn baseline(row: Int) -> F64 { line_height * F64(row) + 3.3 }

view Notes(notes: [Text], top: F64) {
  for row, note in notes key row { <text class="note" y={top + baseline(row)}>{note}</text> }
}

// A dot for each hole, the mark that they're measured from, and the figure's labels.
view Spots(holes: [Hole], origin: Point, figure: Figure) {
  (center, r) = (figure.on_paper(origin), mark_radius)

  <path class="dots" d={paths.dots(holes.map(hole => figure.on_paper(hole.at.on_board(origin))))}/>
  <g class="mark" transform="translate({center.x} {center.y})">
    <circle r={r * 0.6}/>
    <path d="M{-r} 0H{r}M0 {-r}V{r}"/>
  </g>
  for label in figure.labels key label.number {
    <path class="leader" d={paths.line(label.leader())}/>
    <text class="label" x={label.at.x} y={label.at.y + 1.1}>{label.number}</text>
  }
}

// A rule goes above every fourth row, which on the map is where a rib begins.
view HoleTable(holes: [Hole], left: F64, label: Str) {
  <g class="hole-table" transform="translate({left} 0)" role="table" aria-label={label}>
    <g role="row">
      for column, heading in ["hole", "right", "above"] key column {
        <text role="columnheader" x={column_end(column)} y={baseline(0)}>{heading}</text>
      }
    </g>
    for index, hole in holes key index {
      if index % 4 == 0 { <path d="M0 {line_height * F64(index + 1)}h{table_width}"/> }
      <g class="entry" role="row">
        for column, value in [hole.number, hole.at.right, hole.at.above] key column {
          <text role="cell" x={column_end(column)} y={baseline(index + 1)}>{value}</text>
        }
      </g>
    }
  </g>
}

fn column_end(column: Int) -> F64 { table_width - 1.0 - 13.5 * F64(2 - column) }
