import random
import test_tabs { css, open_tab, role }
import ./helpers/page { drag, open_lines, open_short_uprights, open_straight_rib }
import ./helpers/reading { dashed_paths }
import ./plane { point }

with test_tabs

test "a drawing that a sketch or Clear replaced can be had back after a reload" {
  tab = open_straight_rib()
  own = dashed_paths(tab)
  tab.click(each("Fern", "Clear"))
  tab.reload()
  tab.press("ctrl+z")
  expect dashed_paths(tab) == own
}

test "a drawing that was replaced can be had back after a change in another tab" {
  tab = open_straight_rib()
  own = dashed_paths(tab)
  tab.click("Fern")
  open_tab("/").click("Clear")
  for _ in 0..2 { tab.press("ctrl+z") }
  expect dashed_paths(tab) == own
}

test "Undo takes back a sketch, and leaves the suitcase that was chosen after it" {
  set_time_limit(120s)
  tab = open_lines([])
  tab.click("Lily")
  lily = dashed_paths(tab)
  for label in ["Comet", "Trunk", "Undo"] { tab.click(label) }
  expect dashed_paths(tab) == lily and tab.attribute("Trunk", "aria-pressed") == "true"
  expect tab.texts(css(".panel .totals")) == ["76 strips · 10 stays · 124 fasteners · 15 sheets"]
}

// A browser that's killed loses up to a minute of saves in any other area.
test "a drawing is saved where it outlasts a crash" {
  tab = open_straight_rib()
  tab.click("Fern")
  expect tab.stored_keys(:unsent).size == 1
}

// A hook from (1200, 1060) up to (1200, 960) and back to (1240, 1020), as the page has saved it.
const hook_dots: Text = `"dots":[{"x":1200,"y":1060},{"x":1200,"y":1038},{"x":1200,"y":1017},`
  + `{"x":1200,"y":995},{"x":1200,"y":974},{"x":1204,"y":966},{"x":1216,"y":984},`
  + `{"x":1228,"y":1002},{"x":1240,"y":1020}]`

// The first version saved just the strokes. The second added Undo's history, and the third trails.
test "a drawing opens as it did, whichever version of the page saved it" {
  (key, saved, figure, has_history) = each(
    ("strokes", `[{` + hook_dots + `}]`, "±19 mm", false),
    ("drawing", `{"strokes":[{` + hook_dots + `}],"earlier":[[]],"later":[]}`, "±19 mm", true),
    (
      "drawing",
      `{"strokes":[{` + hook_dots + `,"trail":"SwQkSwPATYP8"}],"earlier":[[]],"later":[]}`,
      "±22 mm",
      true,
    ),
  )
  tab = open_tab("/")
  tab.store(if key == "strokes" { :local } else { :unsent }, key, saved)
  tab.reload()
  expect tab.texts(css(".make-up, .ribs small")) == ["4 pairs of 50 mm", figure]
  expect tab.is_enabled("Undo") == has_history
}

// The short rib is out of order, and has its root at the outer end.
test "a saved drawing keeps its order and its roots, when it opens and after a new line" {
  tab = open_lines([[(0, 500), (0, 1400)], [(400, 560), (0, 500)], [(0, 500), (700, 1200)]])
  saved: List<Text> = [
    "M1200.00 1060.00L1200.00 160.00",
    "M1600.00 1000.00L1200.00 1060.00",
    "M1200.00 1060.00L1900.00 360.00",
  ]
  expect dashed_paths(tab) == saved
  drag(tab, [point(500.0, 700.0), point(1200.0, 1060.0)])
  expect dashed_paths(tab)[1..] == saved and dashed_paths(tab)[0].starts_with("M1200.00 1060.00L")
}

type Step = remove | clear | undo | redo | reload

test "through reloads and in two tabs, Undo and Redo reach every drawing in a plain list" {
  set_time_limit(240s)
  first = open_short_uprights([-800, -400, 0, 400])
  tabs = [first, open_tab("/")]
  var chance = random.new(each(1, 2)), model: List<List<Text>> = [dashed_paths(first)], at = 0
  for _ in 0..40 {
    (tab, now) = (tabs[chance.below(2)], copy model[at])
    step = Step.all[chance.below(Step.all.size)]
    match step {
      :reload => tab.reload()
      :undo => {
        tab.press("ctrl+z")
        at = max(at - 1, 0)
      }
      :redo => {
        tab.press("ctrl+shift+z")
        at = min(at + 1, model.size - 1)
      }
      :remove | :clear => if not now.is_empty() {
        tab.click(if step == :clear { "Clear" } else { "Remove rib 1" })
        model.truncate(at + 1)
        model.push(if step == :clear { [] } else { now[1..] })
        at += 1
      }
    }

    for either in tabs {
      expect dashed_paths(either) == model[at]
      expect either.is_enabled("Undo") == (at > 0)
        and either.is_enabled("Redo") == (at < model.size - 1)
    }
  }
}

test "changes that can't be saved stay on the board, and the page says so" {
  tab = open_short_uprights([-800, -400, 0])
  own = dashed_paths(tab)
  tab.set_storage_full(true)
  for _ in 0..2 { tab.click("Remove rib 1") }
  expect dashed_paths(tab) == own[2..]
  expect tab.has_text(role(:alert), "couldn't be saved")
  tab.click("Undo")
  expect dashed_paths(tab) == own[1..]
}
