// quilt [FILE] [--print]
//
// A drafting table for patchwork blocks. The design is saved in FILE as it changes.
import cli
import io
import screen_io { ScreenIo }
import terminal
import extra/term_ui as ui
import ./design { Design }
import ./design_file { DesignFile }
import ./printout
import ./saved
import ./view { View }

// Drafts a patchwork quilt, and works out how to cut and sew it.
data Options {
  file: cli.File?,  // where the design is kept, which is quilt.json unless you name another
  print: Bool,      // write the cutting list and the sewing order as text, and exit
}

Options is cli.Cli { file as "FILE" }

// The only way to change a file is the one that first looks at what's there.
claim never uses files except [files.read, DesignFile.save]

// How long the program has to finish after a signal such as SIGTERM.
const time_to_stop = 5s
const save_interval = 500ms

// With a save that then fails, this tells her within 5 seconds that her file was changed.
const recheck_interval = 2s

type State { view: View, file: DesignFile }

fn State.is_saved(self) -> Bool { @file.holds(@view.app.design) }

// After a failure she can go on working, and the save is tried again.
fn State.autosave(edit self, path: Path) {
  if ui.every("recheck", recheck_interval) { @file.recheck(path) }
  if not @is_saved() and ui.every("save", save_interval) {
    @view.save_problem.clear()
    @file.save(path, @view.app.design) catch e { @view.save_problem = "Not saved: {e.message}" }
  }
}

// Takes over the terminal, runs the view until it ends, and then puts the terminal back.
fn run_on_screen(edit state: State, path: Path) -> ui.Ending {
  // With the mouse off, the cutting list can be selected and copied.
  options = ui.Options { uses_mouse: false, uses_alt: false }
  (ending, received) = terminal.full_screen(time_to_stop, screen => with ScreenIo = screen.io() {
    ui.run(edit state, options, (edit draft, edit provider) => with ui.View = edit provider {
      draft.view.show()
      draft.autosave(path)
    })
  })

  // If a signal stopped the program, it exits by that signal once main has returned.
  if received is some(signal) { Signals.exit_with_signal(signal) }
  ending
}

fn draft_quilt(path: Path, take file: DesignFile) -> u8 {
  opened = if file.kept is some(kept) { copy kept.value } else { Design.starter() }
  var state = State { view: View.new(opened), file }
  ending = run_on_screen(edit state, path) catch e {
    return io.report(1, "quilt: can't use the terminal: {e}")
  }

  state.file.recheck(path)
  if not state.is_saved() {
    state.file.save(path, state.view.app.design) catch e {
      Console.print(saved.encode(state.view.app.design.value).trim_end())
      return io.report(1, "quilt: couldn't save the design, so it's printed above: {e.message}")
    }
  }

  match ending {
    :quit => 0
    :interrupted => 130  // as a shell reports Ctrl-C
  }
}

pub fn main() -> u8 {
  options = cli.read<Options>("quilt") catch e { return cli.report(e) }
  path: Path = options.file?.path() else "quilt.json"
  file = DesignFile.open(path) catch e { return io.report(1, "quilt: {e.message}") }
  if not options.print { return draft_quilt(path, file) }

  kept = file.kept else return io.report(1, "quilt: there's no design in {path.display()} yet")
  Console.print(printout.text(kept.value))
  0
}
