// The pen draws a line from the keyboard, as a smooth curve through the places that it pins.
import ./board_area { keep_on_board }
import ./paths
import ./plane { Point, point }

const step = 50.0
const fine_step = 10.0
const help = "Arrows move the pen · Space pins a point · Backspace unpins it · Enter makes the rib"

var place = point(1200.0, 1000.0)
var pins = List<Point>()

// The line ends wherever the pen is.
live points = if @pins.last() == @place { @pins } else { @pins + [@place] }
pub live line = plane.curve_through(@points).map(keep_on_board)

pub fn drop_line() { @pins.clear() }

pub view Pen(on.finish) {
  fn press(event: KeyEvent) {
    if event.ctrl or event.alt or event.meta { return }
    match event.key {
      "ArrowLeft" => move(point(-1.0, 0.0), event)
      "ArrowRight" => move(point(1.0, 0.0), event)
      "ArrowUp" => move(point(0.0, -1.0), event)
      "ArrowDown" => move(point(0.0, 1.0), event)
      " " => @pins = @points
      "Backspace" => _ = @pins.pop()
      "Enter" => on.finish()
      else => return
    }

    event.prevent_default()
  }

  if not @pins.is_empty() {
    <path class="ink" d={paths.line(@line)}/>
    <path class="pins" d={paths.dots(@pins)}/>
  }
  <g
    class="pen"
    role="application"
    tabindex="0"
    aria-label="Pen"
    aria-describedby="pen-help"
    on.keydown={press(event)}
  >
    <path d="M{@place.x} {@place.y}m-40 0h80m-40 -40v80"/>
    <text id="pen-help" x="1200" y="60">{help}</text>
  </g>
}

fn move(way: Point, event: KeyEvent) {
  @place = keep_on_board(@place + way * (if event.shift { fine_step } else { step }))
}
