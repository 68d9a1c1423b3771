// The controls that move every rib at once, and the words for what has stopped them.
import icons { Icon }
import ./design
import ./motion
import ./numbering { pivot_number }
import ./rib { Rib }

live most_percent =
  design.ribs.map(one => (one.travel.most_pull() * 100.0).ceil().to_int_clamped()).max() else 100

live percent = (motion.furthest_pull * 100.0 - 1e-6).ceil().to_int_clamped()
live stops = design.ribs.filter_map(one => describe_stop(one))

fn describe_stop(one: Rib) -> Text? {
  stop = try one.travel.stop_at(motion.pull_of(one.number - 1))
  "{pivot_number(one.number, stop.pair)} would {stop.trouble.name}"
}

pub view PullBar() {
  <div class="pull-bar">
    <button class="primary" disabled={design.ribs.is_empty()} on.click={motion.fold_or_unfold()}>
      if motion.is_open {
        <Icon name={icons.briefcase}/>"Fold away"
      } else {
        <Icon name={icons.sun}/>"Unfold"
      }
    </button>
    <input
      type="range"
      aria-label="Pull every handle"
      min="0"
      max={@most_percent}
      disabled={design.ribs.is_empty()}
      value="{@percent}"
      on.input={if value.to_float() is some(wanted) { motion.pull_all(wanted / 100.0) }}
    />
    <span class="percent number">"{@percent}%"</span>
    <p class="stops" role="status">
      if not @stops.is_empty() {
        "Stopped: joint {@stops.join(", ")}."
      } else if not design.ribs.is_empty() {
        "Drag a numbered handle to move one rib. Your shape is at 100%."
      }
    </p>
  </div>
}
