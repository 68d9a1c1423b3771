// How far each rib's handle is pulled.
import ./design
import ./stroke { Stroke }

const glide_ms = 2400.0

// A rib's number changes as others come and go, so it's known by its stroke. `twin` counts the
// ribs before it that lie on the very same one.
data Name { stroke: Stroke, twin: Int }

live names = List.filled_by(design.strokes.size, index => {
  stroke = design.strokes[index]
  Name { stroke, twin: design.strokes[..index].count(other => other == stroke) }
})

// A rib has the shared pull unless it has been moved by itself.
var shared_pull = 0.0
var own_pulls = Map<Name, F64>()
var goal = 1.0

// A new suitcase can give a rib a chain that doesn't go as far as the old one was pulled.
pub fn pull_of(index: Int) -> F64 {
  min(@own_pulls.get(@names[index]) else @shared_pull, design.ribs[index].travel.most_pull())
}

pub live furthest_pull = design.ribs.map(rib => pull_of(rib.number - 1)).max() else 0.0

// Whether the sail is open, or is on its way there.
pub live is_open = if glide_to.running { @goal > 0.5 } else { @furthest_pull > 0.5 }

pub fn pull_one(index: Int, pull: F64) {
  glide_to.stop()
  @own_pulls[@names[index]] = max(pull, 0.0)
}

pub fn pull_all(pull: F64) {
  glide_to.stop()
  share_pull(pull)
}

fn share_pull(pull: F64) {
  @shared_pull = pull
  @own_pulls.clear()
}

pub fn fold_or_unfold() {
  glide_to(if @is_open { 0.0 } else { 1.0 })
}

pub fn unpack_all() {
  pull_all(0.0)
  glide_to(1.0)
}

pub fn unpack_new_rib(index: Int) {
  pull_one(index, 0.0)
  glide_to(1.0)
}

action glide_to(pull: F64) {
  restart if running

  @goal = pull
  if not Window.matches_media("(prefers-reduced-motion: reduce)") {
    starts = List.filled_by(@names.size, index => (@names[index], pull_of(index)))
    began = await Window.next_frame()
    loop {
      now = await Window.next_frame()
      time = (now - began) / glide_ms
      if time >= 1.0 { break }
      eased = time * time * (3.0 - 2.0 * time)
      for (name, start) in starts { @own_pulls[name] = start + (pull - start) * eased }
    }
  }

  share_pull(pull)
}

task open_on_arrival { unpack_all() }
