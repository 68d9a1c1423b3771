// A sheet of one rib's strips, at their true size.
import ../chain { millimeters }
import ../strips { Strip }
import ./card { Card, Punch }
import ./paper { Paper, heading_height }
import ./strip_layout { StripLayout }

pub view StripSheet(sheet: StripLayout, place: Str) {
  length = millimeters(sheet.cutouts[0].strip.length)

  <Paper
    subject="Rib {sheet.rib}"
    place={place}
    caption="{sheet.cutouts.size} strips · {length.to_fixed(0)} mm between end holes"
    role="img"
  >
    for index, cutout in sheet.cutouts key index {
      (x, y) = (millimeters(cutout.left), millimeters(cutout.top) + heading_height)
      <g transform="translate({x} {y})"><StripCard strip={cutout.strip}/></g>
    }
  </Paper>
}

// The pivot's number and the strip's name go on the longer arm.
view StripCard(strip: Strip) {
  (length, pivot) = (millimeters(strip.length), millimeters(strip.to_pivot))
  (side, name_x) = if pivot > length / 2.0 {
    (-1.0, pivot / 2.0)
  } else {
    (1.0, (pivot + length) / 2.0)
  }

  <Card class="strip {strip.layer.name}" span={length}>
    <Punch x={0.0} number={strip.holes[0]} side={1.0}/>
    <Punch x={pivot} number={strip.holes[1]} side={side}/>
    <Punch x={length} number={strip.holes[2]} side={-1.0}/>
    <text class="name" x={name_x} y="-0.5">"pair {strip.pair + 1}"</text>
    <text class="name" x={name_x} y="2.2">{strip.layer.name}</text>
  </Card>
}
