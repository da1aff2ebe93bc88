// Keeps the editor's plan in its file.
import ./app { App }
import ./storage { PlanFile }

pub data State { app: App, file: PlanFile }

// Work goes on after a failure, with a warning, and the save is tried again.
pub fn save(path: Path, edit state: State) {
  state.file.save(path, state.app.plan) catch problem {
    state.app.save_problem = problem.reason
    return
  }

  state.app.save_problem = none
}
