// What the model maker has drawn and chosen, and the ribs that follow from it.
import storage
import ./drawing { Drawing }
import ./new_stroke
import ./packing { Suitcase }
import ./plane { Point }
import ./rib
import ./sail { pack }
import ./sketches { Sketch }
import ./stroke { Strokes }

// Earlier versions of the page saved just the strokes. They stand in until the first change.
live first_strokes = storage.slot<Strokes>("strokes", Sketch.moth.strokes())

// This area outlasts a browser's crash.
live saved_drawing = storage.slot("drawing", Drawing(@first_strokes.value), area: :unsent)
live saved_suitcase = storage.slot("suitcase", Suitcase { width: 550, depth: 350 })

pub live strokes = @saved_drawing.value.strokes
pub live suitcase = @saved_suitcase.value
pub live can_undo = @saved_drawing.value.can_undo()
pub live can_redo = @saved_drawing.value.can_redo()

// Fitting is the slow part, and doesn't depend on the suitcase.
live builds = @strokes.map(rib.builds_for)
live sail = pack(@builds, @suitcase)
pub live ribs = @sail.ribs
pub live folded_size = @sail.row.size()
pub live fits = @sail.row.fits_in(@suitcase)

// Returns the new rib's place among the others.
pub fn add_stroke(moves: [Point]) -> Int fails new_stroke.Refusal {
  var next: Strokes = copy @strokes
  place = new_stroke.add(edit next, moves)
  set_strokes(next)
  place
}

pub fn set_strokes(next: Strokes) { @saved_drawing.change(it => it.replace(next)) }
pub fn step_back() { @saved_drawing.change(it => it.undo()) }
pub fn step_forward() { @saved_drawing.change(it => it.redo()) }
pub fn set_suitcase(next: Suitcase) { @saved_suitcase.set(next) }
