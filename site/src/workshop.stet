// The part of the page that's for building the model: how to do it, and the sheets to print.
import icons { Icon }
import ./chain { millimeters, strip_width }
import ./design
import ./numbering
import ./sheets/paper { Paper, heading_height }
import ./sheets/plan_sheets { FoilSheet, MapSheet }
import ./sheets/printout
import ./sheets/steps { StepList, StepSheet }
import ./sheets/strip_layout { StripLayout, row_height }
import ./stays { Stay }
import ./strips { Strip }

live sheets = printout.sheets_for(design.ribs, design.suitcase)
live strip_count = @sheets.sum(sheet => sheet.strip_count())
live stay_count = @sheets.sum(sheet => sheet.stay_count())
live fastener_count = design.ribs.sum(rib => numbering.joint_count(rib.pairs()))

pub view PrintButton() {
  <button disabled={@sheets.is_empty()} on.click={Window.print()}>
    <Icon name={icons.printer}/>"Print everything"
  </button>
}

pub view Totals() {
  <p class="totals">
    "{@strip_count} strips · {@stay_count} stays · {@fastener_count} fasteners · {@sheets.size} sheets"
  </p>
}

pub view Workshop() {
  <section class="workshop light" id="build">
    <header>
      <hgroup><h2>"Build it from cardboard"</h2><Totals/></hgroup>
      <PrintButton/>
    </header>
    <StepList has_plan={not @sheets.is_empty()}/>
    if @sheets.is_empty() {
      <p class="empty">"Draw a rib, and its strips will appear here."</p>
    }
    for note in @sheets.flat_map(sheet => sheet.notes()) { <p class="no-foil">{note}</p> }
    <div class="sheets">
      for index, sheet in @sheets key index {
        place = "sheet {index + 1} of {@sheets.size}"
        match sheet {
          :strips(held) => <StripSheet sheet={held} place={place}/>
          :stays(held) => <StaySheet held={held} place={place}/>
          :map(map) => <MapSheet map={map} place={place}/>
          :foil(piece) => <FoilSheet piece={piece} place={place}/>
          :steps => <StepSheet place={place}/>
        }
      }
    </div>
  </section>
}

view StripSheet(sheet: StripLayout, place: Str) {
  length = millimeters(sheet.cutouts[0].strip.length)

  <Paper
    subject="Rib {sheet.rib}"
    place={place}
    caption="{sheet.cutouts.size} strips · {length.to_fixed(0)} mm between end holes"
    role="img"
  >
    for index, cutout in sheet.cutouts key index {
      (x, y) = (millimeters(cutout.left), millimeters(cutout.top) + heading_height)
      <g transform="translate({x} {y})"><Outline strip={cutout.strip}/></g>
    }
  </Paper>
}

view StaySheet(held: [Stay], place: Str) {
  <Paper
    subject="Stays"
    place={place}
    caption="{held.size} stays, which hold the ribs open"
    role="img"
  >
    for row, stay in held key row {
      y = millimeters(row * row_height) + heading_height
      <g transform="translate(0 {y})"><StayOutline stay={stay}/></g>
    }
  </Paper>
}

// The first hole is at x = 0. The pivot's number and the strip's name go on the longer arm.
view Outline(strip: Strip) {
  (length, pivot, rim) =
    (millimeters(strip.length), millimeters(strip.to_pivot), millimeters(strip_width) / 2.0)
  (side, name_x) = if pivot > length / 2.0 {
    (-1.0, pivot / 2.0)
  } else {
    (1.0, (pivot + length) / 2.0)
  }

  <g class="strip {strip.layer.name}" transform="translate({rim} {rim})">
    <rect x={-rim} y={-rim} width={length + 2.0 * rim} height={2.0 * rim} rx={rim}/>
    <Hole x={0.0} number={strip.holes[0]} side={1.0}/>
    <Hole x={pivot} number={strip.holes[1]} side={side}/>
    <Hole x={length} number={strip.holes[2]} side={-1.0}/>
    <text class="name" x={name_x} y="-0.5">"pair {strip.pair + 1}"</text>
    <text class="name" x={name_x} y="2.2">{strip.layer.name}</text>
  </g>
}

// The shortest stay has no room between its numbers, so its words go above and below them.
view StayOutline(stay: Stay) {
  (span, rim) = (millimeters(stay.span), millimeters(strip_width) / 2.0)

  <g class="stay" transform="translate({rim} {rim})">
    <rect x={-rim} y={-rim} width={span + 2.0 * rim} height={2.0 * rim} rx={rim}/>
    <Hole x={0.0} number={stay.holes[0]} side={1.0}/>
    <Hole x={span} number={stay.holes[1]} side={-1.0}/>
    <text class="name" x={span / 2.0} y="-2.5">
      "rib {stay.rib} {stay.end.name} · {span.to_fixed(1)} mm"
    </text>
    <text class="reminder" x={span / 2.0} y="4.1">"stay: take off to fold"</text>
  </g>
}

view Hole(x: F64, number: Int, side: F64) {
  <circle cx={x} r="1.5"/>
  <path d="M{x} -1.5v3m-1.5 -1.5h3"/>
  <text class="hole-number" x={x + side * 5.2} y="1.1">{number}</text>
}
