// The strokes on the board, and those that Undo and Redo lead to. They're saved together, so that
// what a sketch or Clear replaced can still be had back after a reload, or in another tab.
import json { Json }
import ./stroke { Strokes }

const most_steps = 100

// `earlier` runs from the oldest, and `later` from the next that Redo brings.
pub type Drawing {
  pub readonly strokes: Strokes,
  earlier: List<Strokes> = [],
  later: List<Strokes> = [],
}

pub Drawing is Json

pub fn Drawing.new(strokes: Strokes) -> Drawing { Drawing { strokes } }

pub fn Drawing.can_undo(self) -> Bool { not @earlier.is_empty() }
pub fn Drawing.can_redo(self) -> Bool { not @later.is_empty() }

pub fn Drawing.replace(edit self, next: Strokes) {
  claim @strokes == next
  claim if next == old @strokes { self == old self }

  // What's replaced is one Undo away, and nothing is forgotten that's fewer than 100 away.
  spec kept = min(old @earlier.size, 99)
  claim if next != old @strokes {
    @earlier == (old @earlier)[old @earlier.size - kept..] + [old @strokes]
  }

  claim if next != old @strokes { @later.is_empty() }

  if next == @strokes { return }
  @earlier = @earlier[max(@earlier.size + 1 - most_steps, 0)..] + [@strokes]
  @strokes = next
  @later.clear()
}

pub fn Drawing.undo(edit self) {
  claim @versions() == (old self).versions()
  claim @earlier.size == max(old @earlier.size - 1, 0)

  previous = @earlier.pop() else return
  @later.insert(0, @strokes)
  @strokes = previous
}

pub fn Drawing.redo(edit self) {
  claim @versions() == (old self).versions()
  claim @later.size == max(old @later.size - 1, 0)

  if @later.is_empty() { return }
  @earlier.push(@strokes)
  @strokes = @later.remove(0)
}

// Undo and Redo only move along this list.
spec fn Drawing.versions(self) -> [Strokes] { @earlier + [@strokes] + @later }
