// What the model maker has drawn and chosen, and the ribs that follow from it.
import storage
import extra/undo
import ./packing { Suitcase }
import ./plane { Point }
import ./rib
import ./sketches { Sketch }
import ./stroke { Strokes }

var history = undo.History<Strokes>.new(max_steps: 100)

live saved_strokes =
  storage.slot<Strokes>("strokes", Sketch.moth.strokes(), on.outside_change: @history.clear())

live saved_suitcase = storage.slot("suitcase", Suitcase { width: 550, depth: 350 })

pub live strokes = @saved_strokes.value
pub live suitcase = @saved_suitcase.value
pub live can_undo = @history.can_undo()
pub live can_redo = @history.can_redo()

// Fitting is the slow part, and doesn't depend on the suitcase.
live builds = @strokes.map(rib.builds_for)
live sail = rib.pack(@builds, @suitcase)
pub live ribs = @sail.ribs
pub live folded_size = @sail.row.size()
pub live fits = @sail.row.fits_in(@suitcase)

// Returns the new rib's place among the others.
pub fn add_stroke(drawn: [Point]) -> Int fails stroke.Refusal {
  var next: Strokes = copy @strokes
  place = stroke.add(edit next, drawn)
  set_strokes(next)
  place
}

pub fn set_strokes(next: Strokes) {
  if next == @strokes { return }
  @history.record(@strokes)
  @saved_strokes.set(next)
}

pub fn step_back() {
  var next: Strokes = copy @strokes
  if @history.undo(edit next) { @saved_strokes.set(next) }
}

pub fn step_forward() {
  var next: Strokes = copy @strokes
  if @history.redo(edit next) { @saved_strokes.set(next) }
}

pub fn set_suitcase(next: Suitcase) { @saved_suitcase.set(next) }
