// The parts that the map and the foil patterns share. A unit here is a millimeter of paper.
import ../chain { millimeters }
import ../paths
import ../plane { Point, point }
import ../survey { Hole }
import ./figure { Figure, mark_radius }
import ./paper_size { room_height, room_width }

pub const room = point(millimeters(room_width), millimeters(room_height))

// The room has 38 lines, and nine ribs' free holes take 37 with their heading.
pub const line_height = 4.4
pub const table_width = 37.0
pub const table_gap = 5.0

pub fn path_of(figure: Figure, line: [Point]) -> Text {
  paths.line(line.map(p => figure.on_paper(p)))
}

fn baseline(row: Int) -> F64 { line_height * F64(row) + 3.3 }

pub view Notes(notes: [Text], top: F64) {
  for row, note in notes key row { <text class="note" y={top + baseline(row)}>{note}</text> }
}

// A dot for each hole, the mark that they're measured from, and the figure's labels.
pub view Spots(holes: [Hole], origin: Point, figure: Figure) {
  (center, r) = (figure.on_paper(origin), mark_radius)

  <path class="dots" d={paths.dots(holes.map(hole => figure.on_paper(hole.at.on_board(origin))))}/>
  <g class="mark" transform="translate({center.x} {center.y})">
    <circle r={r * 0.6}/>
    <path d="M{-r} 0H{r}M0 {-r}V{r}"/>
  </g>
  for label in figure.labels key label.number {
    <path class="leader" d={paths.line(label.leader())}/>
    <text class="label" x={label.at.x} y={label.at.y + 1.1}>{label.number}</text>
  }
}

// A rule goes above every fourth row, which on the map is where a rib begins.
pub view HoleTable(holes: [Hole], left: F64, label: Str) {
  <g class="hole-table" transform="translate({left} 0)" role="table" aria-label={label}>
    <g role="row">
      for column, heading in ["hole", "right", "above"] key column {
        <text role="columnheader" x={column_end(column)} y={baseline(0)}>{heading}</text>
      }
    </g>
    for index, hole in holes key index {
      if index % 4 == 0 { <path d="M0 {line_height * F64(index + 1)}h{table_width}"/> }
      <g class="entry" role="row">
        for column, value in [hole.number, hole.at.right, hole.at.above] key column {
          <text role="cell" x={column_end(column)} y={baseline(index + 1)}>{value}</text>
        }
      </g>
    }
  </g>
}

fn column_end(column: Int) -> F64 { table_width - 1.0 - 13.5 * F64(2 - column) }
