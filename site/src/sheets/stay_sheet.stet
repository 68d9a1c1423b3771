// A sheet of stays, at their true size.
import ../chain { millimeters }
import ../stays { Stay }
import ./card { Card, Punch }
import ./paper { Paper, heading_height }
import ./strip_layout { row_height }

pub view StaySheet(held: [Stay], place: Str) {
  <Paper
    subject="Stays"
    place={place}
    caption="{held.size} stays, which hold the ribs open"
    role="img"
  >
    for row, stay in held key row {
      y = millimeters(row * row_height) + heading_height
      <g transform="translate(0 {y})"><StayCard stay={stay}/></g>
    }
  </Paper>
}

// The shortest stay has no room between its numbers, so its words go above and below them.
view StayCard(stay: Stay) {
  span = millimeters(stay.span)

  <Card class="stay" span={span}>
    <Punch x={0.0} number={stay.holes[0]} side={1.0}/>
    <Punch x={span} number={stay.holes[1]} side={-1.0}/>
    <text class="name" x={span / 2.0} y="-2.5">
      "rib {stay.rib} {stay.end.name} · {span.to_fixed(1)} mm"
    </text>
    <text class="reminder" x={span / 2.0} y="4.1">"stay: take off to fold"</text>
  </Card>
}
