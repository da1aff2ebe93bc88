// optical-table FILE
//
// Lays out an optical table on the terminal. The layout is saved in FILE as it changes.
import cli
import io
import screen_io { ScreenIo }
import system
import terminal
import extra/term_ui as ui
import ./app { App }
import ./grid { Column, Row, TableSize }
import ./storage { PlanFile }
import ./view

// Lays out mirrors, splitters and detectors on an optical table, and compares two photons' paths.
data Options {
  file: cli.File,
  columns: Column = 24,  // holes from left to right, if FILE is new
  rows: Row = 18,        // holes from front to back, if FILE is new
}

Options is cli.Cli { file as "FILE" }

// How long the program has to finish after a signal such as SIGTERM.
const time_to_stop = 5s

const save_interval = 250ms

type State { app: App, file: PlanFile }

// Work goes on after a failed save, with a warning, and the save is tried again.
fn autosave(path: Path, edit state: State) {
  if state.file.holds(state.app.plan.value) or not ui.every("save", save_interval) { return }
  state.file.save(path, state.app.plan) catch problem {
    state.app.save_problem = problem.reason
    return
  }

  state.app.save_problem = none
}

// Takes over the terminal, runs the view until it ends, and then puts the terminal back.
fn run_on_screen(options: Options, edit state: State) -> ui.Ending {
  (ending, received) = terminal.full_screen(time_to_stop, screen => with ScreenIo = screen.io() {
    ui.run(
      edit state,
      ui.Options { uses_mouse: false },
      (edit draft, edit provider) => with ui.View = edit provider {
        view.show(edit draft.app)
        autosave(options.file.path(), edit draft)
      },
    )
  })

  // If a signal stopped the program, it exits by that signal once main has returned.
  if received is some(signal) { Signals.exit_with_signal(signal) }
  ending
}

fn complain(message: Str) -> u8 {
  io.report(1, "optical-table: {system.unquoted_line(message)}")
}

fn main() -> u8 {
  options = cli.read<Options>("optical-table") catch e { return cli.report(e) }
  new_size = TableSize { columns: options.columns, rows: options.rows }
  (plan, file) = storage.open(options.file.path(), new_size) catch problem {
    return complain(problem.reason)
  }

  var state = State { app: App(plan), file }
  exit_code: u8 = {
    match run_on_screen(options, edit state) {
      :quit => 0
      :interrupted => 130  // as a shell reports Ctrl-C
    }
  } catch e {
    io.report(1, "optical-table: can't use the terminal: {e}")
  }

  // The work is kept however the screen ended.
  state.file.save(options.file.path(), state.app.plan) catch problem {
    Console.print(state.app.plan.value.to_json().trim_end())
    return complain("the layout is printed above, since it can't be saved: {problem.reason}")
  }

  exit_code
}
