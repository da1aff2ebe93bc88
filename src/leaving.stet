// The last save, and what the user is told if it fails.
import io
import system
import ./plan { Plan }
import ./saving { State }
import ./storage

// How long the program has to finish after a signal such as SIGTERM. One edit of a full table
// can take several seconds on a high route, and has to end before the work can be saved.
pub const time_to_stop = 30s

// Where the work is once the program has left, and why it isn't in its own file.
pub type Kept =
  | in_file
  | in_copy(name: Path, problem: Text)
  | in_memory(plan: Frozen<Plan>, problem: Text, problem_of_copy: Text)

pub fn save_on_leaving(path: Path, edit state: State) -> Kept {
  claim (result is :in_file) == state.file.holds(state.app.plan.value)
  claim if result is :in_copy(_, _) {
    any storage.save_copy(_, copied) returned _ { copied == state.app.plan.value }
  }

  claim if result is :in_memory(plan, _, _) { plan == state.app.plan }

  saving.save(path, edit state)
  problem = state.app.save_problem else return :in_file
  name = storage.save_copy(path, state.app.plan.value) catch e {
    return :in_memory(state.app.plan, problem, e.reason)
  }

  :in_copy(name, problem)
}

pub fn complain(message: Str) -> u8 {
  io.report(1, "optical-table: {system.unquoted_line(message)}")
}

// Says where the work is, if that isn't its own file, and prints it if it's in no file.
pub fn hand_back(kept: Kept) {
  claim if kept is :in_memory(plan, _, _) {
    any Console.print(text) returned _ { text == plan.value.to_json().trim_end() }
  }

  match kept {
    :in_file => {}
    :in_copy(name, problem) => _ = complain(
      "the layout is in {name.display().trim_prefix("./")}, since it can't be saved: {problem}"
    )
    :in_memory(plan, problem, problem_of_copy) => {
      Console.print(plan.value.to_json().trim_end())
      _ = complain("the layout is printed above, since it can't be saved: {problem}")
      _ = complain("a copy can't be saved either: {problem_of_copy}")
    }
  }
}
