// The board, where lines are drawn and the model moves.
import widgets/toasts
import ./design
import ./paths
import ./plane { Point, point }
import ./scenery { Lattice, OpenSuitcase, Sky }
import ./stroke { Refusal, board_height, board_width }

// One pointer works at a time. A second finger, or a palm, is ignored.
data Pen { pointer: Int, line: List<Point> }

var pen: Pen? = none

table explain(refusal: Refusal) -> Str {
  :too_short => "Press and drag to draw a rib. It has to be at least 15 cm long."
  :too_long  => "That line is over 5 meters long. Draw it as two ribs."
  :too_many  => "A sail has at most nine ribs. Remove one to draw another."
}

fn on_board(event: PointerEvent) -> Point {
  stroke.nearest_dot(point(event.x, event.y) * (F64(board_width) / event.width)).point()
}

fn press(event: PointerEvent) {
  if event.button == 0 and @pen is none {
    @pen = Pen { pointer: event.id, line: [on_board(event)] }
  }
}

fn move(event: PointerEvent) {
  if edit @pen is some(pen) and pen.pointer == event.id { pen.line.push(on_board(event)) }
}

fn release(event: PointerEvent) {
  if @pen is some(pen) and pen.pointer == event.id { add_rib(pen.line) }
  interrupt(event)
}

fn interrupt(event: PointerEvent) {
  if @pen?.pointer == event.id { let_go() }
}

// Ends the gesture, and drops any line that's half drawn.
pub fn let_go() { @pen = none }

fn add_rib(line: [Point]) {
  _ = design.add_stroke(line) catch refusal {
    toasts.show(explain(refusal))
    return
  }
}

pub view Board() {
  <svg
    class="board"
    viewBox="0 0 {board_width} {board_height}"
    role="group"
    aria-label="Drawing board"
    on.pointerdown={press(event)}
    on.pointermove={move(event)}
    on.pointerup={release(event)}
    on.pointercancel={interrupt(event)}
  >
    <Sky/>
    <OpenSuitcase suitcase={design.suitcase} is_too_small={not design.fits}/>
    for index, drawn in design.strokes key index {
      <path class="sketch" d={paths.line(drawn.line())}/>
    }
    for rib in design.ribs { <Lattice placed={rib.crossings(1.0)}/> }
    if @pen is some(pen) {
      <path class="ink" d={paths.line(pen.line)}/>
    } else if design.strokes.is_empty() {
      <text class="invitation" x="1200" y="640">"Draw a curve anywhere in the sky"</text>
    }
  </svg>
}
