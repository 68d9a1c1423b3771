// The side panel: the suitcase to fit, and what became of each rib.
import icons { Icon }
import ./board
import ./chain { millimeters }
import ./design
import ./packing { Depth, Suitcase, Width }
import ./rib { Rib }
import ./workshop { PrintButton, Totals }

table Luggage | label: Str  | width: Width | depth: Depth {
  lunch_box   | "Lunch box" | 240          | 170
  briefcase   | "Briefcase" | 440          | 320
  cabin_bag   | "Cabin bag" | 550          | 350
  trunk       | "Trunk"     | 850          | 420
}

fn in_centimeters(width: Int, depth: Int) -> Text {
  "{width.ceil_div(10)} × {depth.ceil_div(10)} cm"
}

pub view Panel() {
  <div class="panel">
    <section><h2>"Suitcase"</h2><SuitcaseChooser/><Verdict/></section>
    <section>
      <h2>"Ribs"</h2>
      if design.ribs.is_empty() {
        <p class="muted">"None yet. Each line that you draw becomes one."</p>
      }
      <ul class="ribs" tabindex="-1">
        for one in design.ribs { <RibRow of={one}/> }
      </ul>
      if not design.ribs.is_empty() {
        <small class="muted">"± is the furthest that a rib strays from your line."</small>
      }
    </section>
    <section>
      <Totals/>
      <div class="row"><PrintButton/><a href="#build">"See the sheets"</a></div>
    </section>
  </div>
}

view SuitcaseChooser() {
  <div class="luggage">
    for luggage in Luggage.all {
      size = Suitcase { width: luggage.width, depth: luggage.depth }
      <button
        aria-label={luggage.label}
        aria-pressed={size == design.suitcase}
        on.click={design.set_suitcase(size)}
      >
        {luggage.label}<small>{in_centimeters(size.width, size.depth)}</small>
      </button>
    }
  </div>
  <Side
    label="Width"
    length={design.suitcase.width}
    most={packing.widest}
    on.resize={design.set_suitcase(Suitcase { ..design.suitcase, width: value })}
  />
  <Side
    label="Depth"
    length={design.suitcase.depth}
    most={packing.deepest}
    on.resize={design.set_suitcase(Suitcase { ..design.suitcase, depth: value })}
  />
}

view Side(label: Str, length: Int, most: Int, on.resize: Int) {
  <div class="side-length">
    <span>{label}</span>
    <input
      type="range"
      aria-label={label}
      aria-valuetext="{length / 10} cm"
      min={packing.smallest_side}
      max={most}
      step="10"
      value="{length}"
      on.input={if value.to_int() is some(wanted) { on.resize(wanted) }}
    />
    <span class="number">"{length / 10} cm"</span>
  </div>
}

view Verdict() {
  if design.ribs.is_empty() { return }

  room = in_centimeters(design.folded_size.0, design.folded_size.1)

  <p class="verdict" class.too-small={not design.fits} role="status">
    if design.fits {
      "It fits, folded to {room}."
    } else {
      "It won't fit: it folds to {room}. Try a larger suitcase, or fewer or shorter ribs."
    }
  </p>
}

fn remove_rib(index: Int) {
  board.let_go()
  design.set_strokes(design.strokes[..index] + design.strokes[index + 1..])
}

view RibRow(of: Rib) {
  <li>
    <b>{of.number}</b>
    <span class="make-up">
      "{of.pairs()} pairs of {millimeters(of.travel.chain.bar).to_fixed(0)} mm"
    </span>
    <small class.strays={of.bundle.stray > packing.close_enough}>"±{of.bundle.stray} mm"</small>
    <button
      class="ghost icon small"
      aria-label="Remove rib {of.number}"
      on.click={remove_rib(of.number - 1)}
    >
      <Icon name={icons.x}/>
    </button>
  </li>
}
