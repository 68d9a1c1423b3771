// The controls that move every rib at once, and the words for what has stopped them.
import icons { Icon }
import ./chain { Trouble }
import ./design
import ./motion
import ./numbering { pivot_number }

live most_percent =
  design.ribs.map(one => (one.travel.most_pull() * 100.0).ceil().to_int_clamped()).max() else 100

live percent = (motion.furthest_pull * 100.0 - 1e-6).ceil().to_int_clamped()
live stops = Trouble.all.filter_map(trouble => describe_stops(trouble))

fn describe_stops(trouble: Trouble) -> Text? {
  var joints = List<Text>()
  for index, one in design.ribs {
    stop = one.travel.stop_at(motion.pull_of(index)) else continue
    if stop.trouble == trouble { joints.push("{pivot_number(one.number, stop.pair)}") }
  }

  if joints.is_empty() { return none }
  noun = if joints.size == 1 { "joint" } else { "joints" }
  "{noun} {joints.join(", ")} would {trouble.name}"
}

pub view PullBar() {
  <div class="pull-bar">
    <button class="primary" disabled={design.ribs.is_empty()} on.click={motion.fold_or_unfold()}>
      if motion.is_open {
        <Icon name={icons.briefcase}/>"Fold away"
      } else {
        <Icon name={icons.sun}/>"Unfold"
      }
    </button>
    <input
      type="range"
      aria-label="Pull every handle"
      min="0"
      max={@most_percent}
      disabled={design.ribs.is_empty()}
      value="{@percent}"
      on.input={if value.to_float() is some(wanted) { motion.pull_all(wanted / 100.0) }}
    />
    <span class="percent number">"{@percent}%"</span>
    <p class="stops" role="status">
      if not @stops.is_empty() {
        "Stopped: {@stops.join(", and ")}."
      } else if not design.ribs.is_empty() {
        "Drag a numbered handle to move one rib. 100% is the shape that you drew."
      }
    </p>
  </div>
}
