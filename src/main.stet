// shelves FILE [--print]
import cli
import io
import screen_io { ScreenIo }
import system
import terminal
import extra/term_ui as ui
import ./app
import ./plan { Plan }
import ./report
import ./storage { Problem, Store }
import ./view { State }

// Designs built-in shelves. The design is kept in FILE, which is saved as it changes.
data Options {
  file: cli.File,
  print: Bool,  // print the cut list, the grooves and the assembly order, and exit
}

Options is cli.Cli { file as "FILE" }

// How long the program has to finish after a signal such as SIGTERM.
const time_to_stop = 5s
const save_interval = 250ms

data Editor { state: State, store: Store }

// A new file begins by asking for its alcove.
fn Editor.open(path: Path) -> Editor {
  if storage.open(path) is some(opened) {
    return Editor { state: State(opened.design), store: opened.store }
  }

  design = app.starting_design()
  var editor = Editor { state: State(design), store: Store.for_new_file(design) }
  editor.state.ask(:alcove)
  editor
}

// After a failure the user can go on drawing, and the save is tried again.
fn Editor.autosave(edit self, path: Path) {
  if not @store.has_saved(@state.app.plan.design) and ui.every("save", save_interval) {
    @state.save_problem = none
    @store.save(path, @state.app.plan.design) catch problem {
      @state.save_problem = problem.message
    }
  }
}

// Takes over the terminal, runs the view until it ends, and then puts the terminal back.
fn run_on_screen(path: Path, edit editor: Editor) -> ui.Ending {
  options = ui.Options { uses_mouse: false, uses_alt: false }
  (ending, received) = terminal.full_screen(time_to_stop, screen => with ScreenIo = screen.io() {
    ui.run(edit editor, options, (edit draft, edit provider) => with ui.View = edit provider {
      view.show(edit draft.state)
      draft.autosave(path)
    })
  })

  // If a signal stopped the program, it exits by that signal once main has returned.
  if received is some(signal) { Signals.exit_with_signal(signal) }
  ending
}

fn edit_design(path: Path) -> u8 {
  var editor = Editor.open(path)
  ending = run_on_screen(path, edit editor) catch e {
    fail Problem { message: "can't use the terminal: {e}" }
  }

  editor.store.save(path, editor.state.app.plan.design) catch problem {
    Console.print(storage.encode(editor.state.app.plan.design))
    fail Problem { message: "can't save the design, so it's printed above: {problem.message}" }
  }

  match ending {
    :quit => 0
    :interrupted => 130  // as a shell reports Ctrl-C
  }
}

fn print_report(path: Path) -> u8 {
  opened = storage.open(path) else fail Problem { message: "there's no such file" }
  Console.print(report.text(Plan(opened.design)).trim_end())
  0
}

pub fn main() -> u8 {
  options = cli.read<Options>("shelves") catch e { return cli.report(e) }
  path = options.file.path()
  (if options.print { print_report(path) } else { edit_design(path) }) catch problem {
    io.report(1, "shelves: {system.unquoted_line(problem.message)}")
  }
}
