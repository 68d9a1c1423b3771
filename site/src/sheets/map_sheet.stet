// The sheet with the map of the open sail, and its table of free holes.
import ../board_area { mark }
import ../plane { point }
import ./figure { Figure }
import ./paper { Paper, heading_height }
import ./plan_parts { HoleTable, Notes, Spots, line_height, path_of, room, table_gap, table_width }
import ./sail_map { SailMap }

const legend: Text =
  "The ringed cross is the mark, at the middle of the suitcase's bottom edge. Foil is gray."

pub view MapSheet(map: SailMap, place: Str) {
  notes = [legend] + map.notes
  space = room - point(table_width + table_gap, line_height * F64(notes.size))
  figure = Figure(map.bars + map.foil + [map.suitcase], mark, map.numbers, space)

  <Paper
    subject="Map"
    place={place}
    caption="scale 1:{figure.scale} · holes are in mm from the mark, negative for left and below"
    role="group"
  >
    <g transform="translate(0 {heading_height})">
      <g class="figure" role="img" aria-label="The open sail">
        for index, line in map.foil key index { <path class="piece" d={path_of(figure, line)}/> }
        <path class="case" d={path_of(figure, map.suitcase)}/>
        <path class="bars" d={map.bars.map(bar => path_of(figure, bar)).join("")}/>
        <Spots holes={map.free_holes} origin={mark} figure={figure}/>
      </g>
      <Notes notes={notes} top={space.y}/>
      <HoleTable holes={map.free_holes} left={room.x - table_width} label="Free holes"/>
    </g>
  </Paper>
}
