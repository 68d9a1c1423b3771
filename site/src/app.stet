import icons { Icon }
import widgets/shortcuts
import widgets/toasts
import widgets/tooltips
import ./board { Board }
import ./design
import ./motion
import ./panel { Panel }
import ./pen
import ./pull_bar { PullBar }
import ./sketches { Sketch }
import ./workshop { Workshop }

type Command = undo | redo | let_go

const commands = [
  shortcuts.Command { id: Command.undo, label: "Undo", keys: "mod+z" },
  shortcuts.Command { id: Command.redo, label: "Redo", keys: "mod+shift+z" },
  shortcuts.Command { id: Command.let_go, label: "Drop the line", keys: "escape" },
]

fn run(command: Command) {
  board.let_go()
  match command {
    :undo => design.step_back()
    :redo => design.step_forward()
    :let_go => pen.drop_line()
  }
}

fn start_from(sketch: Sketch) {
  design.set_strokes(sketch.strokes())
  motion.unpack_all()
}

view Page() {
  var listener = shortcuts.Listener()

  <main on.keydown={if @listener.press(event, commands) is some(command) { run(command) }}>
    <div class="studio dark">
      <header>
        <h1>"Lines That Fold Away"</h1>
        <p>
          "Draw a curve in the sky. It becomes a chain of scissor joints that packs into a suitcase."
        </p>
      </header>
      <div class="stage">
        <Toolbar/>
        <Board/>
        <PullBar/>
      </div>
      <Panel/>
    </div>
    <Workshop/>
    <toasts.ToastList/>
    <tooltips.Tooltips/>
  </main>
}

view Toolbar() {
  <div class="toolbar">
    <span class="muted wide-only">"Draw your own, or try"</span>
    for sketch in Sketch.all {
      <button class="small" on.click={start_from(sketch)}>{sketch.label}</button>
    }
    <button
      class="ghost icon end"
      aria-label="Undo"
      data-tip="Undo"
      disabled={not design.can_undo}
      on.click={run(:undo)}
    >
      <Icon name={icons.undo_2}/>
    </button>
    <button
      class="ghost icon"
      aria-label="Redo"
      data-tip="Redo"
      disabled={not design.can_redo}
      on.click={run(:redo)}
    >
      <Icon name={icons.redo_2}/>
    </button>
    <button class="small" disabled={design.strokes.is_empty()} on.click={design.set_strokes([])}>
      "Clear"
    </button>
  </div>
}
