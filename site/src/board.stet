// The board, where lines are drawn and the model moves.
import browser
import widgets/toasts
import ./board_area { board_height, board_width, keep_on_board }
import ./design
import ./motion
import ./new_stroke { Refusal }
import ./numbering { pivot_number }
import ./paths
import ./pen { Pen }
import ./plane { Point, point }
import ./pose { Crossing }
import ./rib { Rib }
import ./scenery { Foil, Lattice, OpenSuitcase, Sky }
import ./track { Track }

// A handle can be grabbed from 50 mm away, or on a small screen from 17 pixels.
const knob_radius = 28.0
const grab_radius = 50.0
const grab_pixels = 17.0

type Gesture = idle | drawing(moves: List<Point>) | pulling(index: Int, track: Track)

var gesture = Gesture.idle

// One pointer works at a time. A second finger, or a palm, is ignored.
var pointer = 0

live poses = design.ribs.map(one => one.crossings(motion.pull_of(one.number - 1)))

table explain(refusal: Refusal) -> Str {
  :too_short => "Press and drag to draw a rib. It has to be at least 15 cm long."
  :too_long  => "That line is over 5 meters long. Draw it as two ribs."
  :too_many  => "A sail has at most nine ribs. Remove one to draw another."
}

fn in_millimeters(event: PointerEvent) -> Point {
  point(event.x, event.y) * (F64(board_width) / event.width)
}

fn on_board(event: PointerEvent) -> Point { keep_on_board(in_millimeters(event)) }

// The browser merges the moves that come within a frame, and a corner may be among them.
fn moves_in(event: PointerEvent) -> List<Point> {
  latest = browser.event_of(event.handle)?.as<browser.PointerEvent>() else panic("it isn't a move")

  // Only a page from a secure address can ask for them.
  merged = latest.get_coalesced_events() catch _ { [] }
  if merged.is_empty() { return [on_board(event)] }
  (left, top) = (event.client_x - event.x, event.client_y - event.y)
  merged.map(one => on_board(PointerEvent {
    ..event,
    x: one.client_x - left,
    y: one.client_y - top,
  }))
}

fn begin(event: PointerEvent) {
  if event.button != 0 or @gesture is not :idle { return }
  @pointer = event.id
  @gesture = if handle_at(event) is some(index) {
    :pulling(index, Track(design.ribs[index]))
  } else {
    :drawing([on_board(event)])
  }
}

// Handles crowd together in the suitcase. This is the top knob under the pointer, or else the
// nearest.
fn handle_at(event: PointerEvent) -> Int? {
  var found: Int? = none
  var nearest = max(grab_radius, grab_pixels * F64(board_width) / event.width)
  for index, placed in @poses {
    distance = max(pose.tip(placed).distance_to(in_millimeters(event)), knob_radius)
    if distance <= nearest { (found, nearest) = (index, distance) }
  }

  found
}

fn move(event: PointerEvent) {
  if event.id != @pointer { return }
  if edit @gesture is :drawing(moves) { moves.append(moves_in(event)) }

  // Another tab may have removed the rib.
  if @gesture is :pulling(index, path) and index < design.ribs.size {
    motion.pull_one(index, path.pull_toward(in_millimeters(event), motion.pull_of(index)))
  }
}

fn release(event: PointerEvent) {
  if event.id != @pointer { return }
  if @gesture is :drawing(moves) { _ = add_rib(moves) }
  if @gesture is :pulling(index, _) { Window.focus("handle-{index + 1}") }
  let_go()
}

fn interrupt(event: PointerEvent) {
  if event.id == @pointer { let_go() }
}

// Ends the gesture, and drops any line that's half drawn.
pub fn let_go() { @gesture = :idle }

fn nudge(index: Int, event: KeyEvent) {
  pull = match event.key {
    "ArrowUp" | "ArrowRight" => motion.pull_of(index) + 0.05
    "ArrowDown" | "ArrowLeft" => motion.pull_of(index) - 0.05
    "Home" => 0.0
    "End" => 1.0
    else => return
  }

  event.prevent_default()
  motion.pull_one(index, pull)
}

// Returns false if the line is refused.
fn add_rib(moves: [Point]) -> Bool {
  place = design.add_stroke(moves) catch refusal {
    toasts.show(explain(refusal))
    return false
  }

  motion.unpack_new_rib(place)
  true
}

pub view Board() {
  <svg
    class="board"
    viewBox="0 0 {board_width} {board_height}"
    role="group"
    aria-label="Drawing board"
    on.pointerdown={begin(event)}
    on.pointermove={move(event)}
    on.pointerup={release(event)}
    on.pointercancel={interrupt(event)}
  >
    <Sky/>
    <OpenSuitcase suitcase={design.suitcase} is_too_small={not design.fits}/>
    <Foil ribs={@poses}/>
    for index, stroke in design.strokes key index {
      <path class="sketch" d={paths.line(stroke.line())}/>
    }
    for one in design.ribs { <Lattice placed={@poses[one.number - 1]}/> }
    if @gesture is :pulling(_, path) { <path class="track" d={paths.line(path.points)}/> }
    <Pen on.finish={if add_rib(pen.line) { pen.drop_line() }}/>
    for one in design.ribs { <Handle of={one} placed={@poses[one.number - 1]}/> }
    if @gesture is :drawing(moves) {
      <path class="ink" d={paths.line(moves)}/>
    } else if design.strokes.is_empty() {
      <text class="invitation" x="1200" y="640">"Draw a curve anywhere in the sky"</text>
    }
  </svg>
}

// A rib's handle, and a ring round the joint that has stopped it.
view Handle(of: Rib, placed: [Crossing]) {
  live pull = motion.pull_of(of.number - 1)

  tip = pose.tip(placed)

  <g
    id="handle-{of.number}"
    class="handle"
    transform="translate({tip.x.to_fixed(1)} {tip.y.to_fixed(1)})"
    role="slider"
    tabindex="0"
    aria-label="Handle of rib {of.number}"
    aria-valuenow={(@pull * 100.0).round()}
    aria-valuemax={(of.travel.most_pull() * 100.0).round()}
    on.keydown={nudge(of.number - 1, event)}
  >
    <circle class="reach" r={grab_radius}/>
    <circle class="knob" r={knob_radius}/>
    <text y="12">{of.number}</text>
  </g>
  if of.travel.stop_at(@pull) is some(stop) {
    joint = placed[stop.pair].pivot
    <g class="stop" class.stretched={stop == of.travel.stretched}>
      <circle cx={joint.x.to_fixed(1)} cy={joint.y.to_fixed(1)} r="18"/>
      <text x={joint.x + 34.0} y={joint.y + 12.0}>{pivot_number(of.number, stop.pair)}</text>
    </g>
  }
}
