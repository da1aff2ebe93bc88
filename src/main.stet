// optical-table FILE
//
// Lays out an optical table on the terminal. The layout is saved in FILE as it changes.
import cli
import io
import screen_io { ScreenIo }
import sockets
import system
import tasks
import terminal
import extra/term_ui as ui
import ./app { App, Notice }
import ./backlog { Backlog, BackloggedScreen, Unsent }
import ./exporting
import ./grid { TableSize }
import ./options { Options }
import ./plan { Plan }
import ./storage { PlanFile }
import ./view

// How long the program has to finish after a signal such as SIGTERM. One edit of a full table
// can take several seconds on a high route, and has to end before the work can be saved.
const time_to_stop = 30s

const save_interval = 250ms

claim never uses files except [
  files.read,
  storage.PlanFile.save,
  storage.save_copy,
  exporting.export_sheet,
]

type State { app: App, file: PlanFile }

// Work goes on after a failure, with a warning, and the save is tried again.
fn save(path: Path, edit state: State) {
  state.file.save(path, state.app.plan) catch problem {
    state.app.save_problem = problem.reason
    return
  }

  state.app.save_problem = none
}

// The view, and the saving and exporting that it leaves to this module because they need files.
fn show(options: Options, edit state: State) {
  // After a signal, keys that have piled up would use the time that the last save needs.
  if not tasks.yield_now() { return }

  view.show(edit state.app)
  if not state.file.holds(state.app.plan.value) and ui.every("save", save_interval) {
    save(options.file.path(), edit state)
  }

  // The layout is saved first, since an export is refused until the layout's file exists.
  if state.app.take_wanted_export() is some(sheet) {
    save(options.file.path(), edit state)
    state.app.notice = exporting.export_sheet(options, state.app, sheet)
  }
}

// Where the work is once the program has left, and why it isn't in its own file.
type Kept =
  | in_file
  | in_copy(name: Path, problem: Text)
  | in_memory(plan: Frozen<Plan>, problem: Text, problem_of_copy: Text)

fn save_on_leaving(path: Path, edit state: State) -> Kept {
  claim (result is :in_file) == state.file.holds(state.app.plan.value)
  claim if result is :in_copy(_, _) {
    any storage.save_copy(_, copied) returned _ { copied == state.app.plan.value }
  }

  claim if result is :in_memory(plan, _, _) { plan == state.app.plan }

  save(path, edit state)
  problem = state.app.save_problem else return :in_file
  name = storage.save_copy(path, state.app.plan.value) catch e {
    return :in_memory(state.app.plan, problem, e.reason)
  }

  :in_copy(name, problem)
}

fn run_view(options: Options, edit state: State) -> ui.Ending {
  ui.run(
    edit state,
    ui.Options { uses_mouse: false },
    (edit draft, edit provider) => with ui.View = edit provider { show(options, edit draft) },
  )
}

// Takes over the terminal, runs the view until it ends, and then puts the terminal back. The work
// is saved before that, since a frozen terminal can't be put back.
fn run_on_screen(options: Options, edit state: State, edit kept: Kept) -> ui.Ending {
  (ending, received) = terminal.full_screen(time_to_stop, screen => {
    with Backlog = Unsent {}, ScreenIo = screen.io() {
      ended = tasks.cancel_when(
        () => with ScreenIo = BackloggedScreen { screen } { run_view(options, edit state) },
        backlog.keep_sending,
      )
      kept = tasks.uncanceled(forever, () => save_on_leaving(options.file.path(), edit state))
      backlog.send_the_rest()
      ended
    }
  })

  // If a signal stopped the program, it exits by that signal once main has returned.
  if received is some(signal) { Signals.exit_with_signal(signal) }
  ending
}

fn complain(message: Str) -> u8 {
  io.report(1, "optical-table: {system.unquoted_line(message)}")
}

// Says where the work is, if that isn't its own file, and prints it if it's in no file.
fn hand_back(kept: Kept) {
  claim if kept is :in_memory(plan, _, _) {
    any Console.print(text) returned _ { text == plan.value.to_json().trim_end() }
  }

  match kept {
    :in_file => {}
    :in_copy(name, problem) => _ = complain(
      "the layout is in {name.display().trim_prefix("./")}, since it can't be saved: {problem}"
    )
    :in_memory(plan, problem, problem_of_copy) => {
      Console.print(plan.value.to_json().trim_end())
      _ = complain("the layout is printed above, since it can't be saved: {problem}")
      _ = complain("a copy can't be saved either: {problem_of_copy}")
    }
  }
}

fn main() -> u8 {
  claim after save_on_leaving(_, _) returned outcome {
    any hand_back(reported) returned _ { identical(reported, outcome) }
  }

  options = cli.read<Options>("optical-table") catch e { return cli.report(e) }
  new_size = TableSize { columns: options.columns, rows: options.rows }
  (plan, file) = storage.open(options.file.path(), new_size) catch problem {
    return complain(problem.reason)
  }

  var state = State { app: App(plan), file }, kept = Kept.in_file
  exit_code: u8 = {
    match run_on_screen(options, edit state, edit kept) {
      :quit => 0
      :interrupted => 130  // as a shell reports Ctrl-C
    }
  } catch e {
    io.report(1, "optical-table: can't use the terminal: {e}")
  }

  // The work is handed back however the screen ended, even if a signal comes meanwhile.
  (_, received) =
    sockets.until_signal([:hup, :int, :quit, :term], time_to_stop, () => hand_back(kept))
  if received is some(signal) { Signals.exit_with_signal(signal) }
  if kept is :in_file { exit_code } else { 1 }
}
