// Runs the view on the terminal, with the saving and exporting that it can't do itself.
import screen_io { ScreenIo }
import tasks
import terminal
import extra/term_ui as ui
import ./backlog { Backlog, BackloggedScreen, Unsent }
import ./exporting
import ./leaving { Kept, save_on_leaving, time_to_stop }
import ./options { Options }
import ./saving { State, save }
import ./view

const save_interval = 250ms

// Takes over the terminal, runs the view until it ends, and then puts the terminal back. The work
// is saved before that, since a frozen terminal can't be put back.
pub fn run(options: Options, edit state: State, edit kept: Kept) -> ui.Ending {
  (ending, received) = terminal.full_screen(time_to_stop, screen => {
    with Backlog = Unsent {}, ScreenIo = screen.io() {
      ended = tasks.cancel_when(
        () => with ScreenIo = BackloggedScreen { screen } { run_view(options, edit state) },
        backlog.keep_sending,
      )
      kept = tasks.uncanceled(forever, () => save_on_leaving(options.file.path(), edit state))
      backlog.send_the_rest()
      ended
    }
  })

  // If a signal stopped the program, it exits by that signal once main has returned.
  if received is some(signal) { Signals.exit_with_signal(signal) }
  ending
}

fn run_view(options: Options, edit state: State) -> ui.Ending {
  ui.run(
    edit state,
    ui.Options { uses_mouse: false },
    (edit draft, edit provider) => with ui.View = edit provider { show(options, edit draft) },
  )
}

fn show(options: Options, edit state: State) {
  // After a signal, keys that have piled up would use the time that the last save needs.
  if not tasks.yield_now() { return }

  view.show(edit state.app)
  if not state.file.holds(state.app.plan.value) and ui.every("save", save_interval) {
    save(options.file.path(), edit state)
  }

  // The layout is saved first, since an export is refused until the layout's file exists.
  if state.app.take_wanted_export() is some(sheet) {
    save(options.file.path(), edit state)
    state.app.notice = exporting.export_sheet(options, state.app, sheet)
  }
}
