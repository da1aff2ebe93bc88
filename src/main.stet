// optical-table FILE
//
// Lays out an optical table on the terminal. The layout is saved in FILE as it changes.
import cli
import io
import sockets
import ./app { App }
import ./exporting
import ./grid { TableSize }
import ./leaving { Kept, complain, hand_back, save_on_leaving, time_to_stop }
import ./options { Options }
import ./saving { State }
import ./session
import ./storage

claim never uses files except [
  files.read,
  storage.PlanFile.save,
  storage.save_copy,
  exporting.export_sheet,
]

fn main() -> u8 {
  claim after save_on_leaving(_, _) returned outcome {
    any hand_back(reported) returned _ { identical(reported, outcome) }
  }

  options = cli.read<Options>("optical-table") catch e { return cli.report(e) }
  new_size = TableSize { columns: options.columns, rows: options.rows }
  (plan, file) = storage.open(options.file.path(), new_size) catch problem {
    return complain(problem.reason)
  }

  var state = State { app: App(plan), file }

  // The last save sets this. It only stays as it is if the screen never opens, and then nothing has
  // been edited, so there's no work to hand back.
  var kept = Kept.in_file
  exit_code: u8 = {
    match session.run(options, edit state, edit kept) {
      :quit => 0
      :interrupted => 130  // as a shell reports Ctrl-C
    }
  } catch e {
    io.report(1, "optical-table: can't use the terminal: {e}")
  }

  // The work is handed back however the screen ended, even if a signal comes meanwhile.
  (_, received) =
    sockets.until_signal([:hup, :int, :quit, :term], time_to_stop, () => hand_back(kept))
  if received is some(signal) { Signals.exit_with_signal(signal) }
  if kept is :in_file { exit_code } else { 1 }
}
