// How far each rib's handle is pulled.
import ./design
import ./stroke { most_strokes }

const glide_ms = 2400.0

var pulls = List.filled(most_strokes, 0.0)
var goal = 1.0

// A new suitcase can give a rib a chain that doesn't go as far as the old one was pulled.
pub fn pull_of(index: Int) -> F64 {
  min(@pulls[index], design.ribs.get(index)?.travel.most_pull() else 1.0)
}

pub live furthest_pull = design.ribs.map(rib => pull_of(rib.number - 1)).max() else 0.0

// Whether the sail is open, or is on its way there.
pub live is_open = if glide_to.running { @goal > 0.5 } else { @furthest_pull > 0.5 }

pub fn pull_one(index: Int, pull: F64) {
  glide_to.stop()
  @pulls[index] = max(pull, 0.0)
}

pub fn pull_all(pull: F64) {
  glide_to.stop()
  @pulls.fill(pull)
}

pub fn fold_or_unfold() {
  glide_to(if @is_open { 0.0 } else { 1.0 })
}

pub fn unpack_all() {
  pull_all(0.0)
  glide_to(1.0)
}

pub fn unpack_new_rib(index: Int) {
  @pulls.insert(index, 0.0)
  @pulls.truncate(most_strokes)
  glide_to(1.0)
}

pub fn forget(index: Int) {
  _ = @pulls.remove(index)
  @pulls.push(@goal)
}

action glide_to(pull: F64) {
  restart if running

  @goal = pull
  if not Window.matches_media("(prefers-reduced-motion: reduce)") {
    starts = List.filled_by(most_strokes, index => pull_of(index))
    began = await Window.next_frame()
    loop {
      now = await Window.next_frame()
      time = (now - began) / glide_ms
      if time >= 1.0 { break }
      eased = time * time * (3.0 - 2.0 * time)
      @pulls = starts.map(start => start + (pull - start) * eased)
    }
  }

  @pulls.fill(pull)
}

task open_on_arrival { unpack_all() }
