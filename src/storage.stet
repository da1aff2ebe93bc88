// The file that a plan is kept in.
import io
import ./grid { TableSize }
import ./layout { Layout }
import ./plan { Plan }

pub data FileProblem { reason: Text }

pub type PlanFile {
  // The plan that the file holds, or none if a failed save has left that in doubt.
  saved: Frozen<Plan>?,
  // What the file may hold if nobody else has changed it. A save that fails may still have got
  // there, so there can be several.
  own_contents: List<Frozen<List<u8>>>,
}

// A file that doesn't exist yet gives an empty table of `new_size`.
pub fn open(path: Path, new_size: TableSize) -> (Plan, PlanFile) {
  bytes = io.read(path) catch e {
    if e.reason is not :missing { fail FileProblem { reason: "{e.unquoted()}" } }
    plan = Plan(Layout(new_size))
    return (plan, PlanFile { saved: Frozen.of(plan), own_contents: [] })
  }

  plan = Plan.from_json(bytes) catch invalid {
    fail FileProblem { reason: "that isn't a valid layout: {invalid.reason}" }
  }

  (plan, PlanFile { saved: Frozen.of(plan), own_contents: [Frozen.of(bytes)] })
}

pub fn PlanFile.holds(self, plan: Plan) -> Bool { @saved is some(saved) and saved.value == plan }

// It never overwrites what a second window, or an editor, has put in the file.
pub fn PlanFile.save(edit self, path: Path, plan: Frozen<Plan>) {
  claim never uses files except [io.update]

  // A plan only counts as saved once it has been written.
  claim @holds(plan.value) == succeeds
  claim if succeeds { (old self).holds(plan.value) or io.update returned _ }

  if @holds(plan.value) { return }
  contents = Frozen.of(plan.value.to_json().into_bytes())
  @saved = none
  @own_contents.push_unique(contents)
  io.update(path, wait: 1s, had => {
    if had is some(bytes) and not @own_contents.any(own => own.value == bytes) {
      fail FileProblem { reason: "something else has changed the file" }
    }

    contents.value
  }) catch io.Error(e) {
    fail FileProblem { reason: "{e.unquoted()}" }
  }

  @saved = plan
  @own_contents = [contents]
}

// Writes the plan beside `path`, under the first name that's free, and returns that name.
pub fn save_copy(path: Path, plan: Plan) -> Path {
  claim never uses files except [io.save_new]
  claim if succeeds {
    last io.save_new(name, contents, _) returned _
      and identical(name, result)
      and contents == plan.to_json().bytes
  }

  contents = plan.to_json()
  var number = 1
  loop {
    name: Path = if number == 1 { "{path}.unsaved" } else { "{path}.unsaved-{number}" }
    io.save_new(name, contents, wait: 2s) catch e {
      if e.reason is not :exists { fail FileProblem { reason: "{e.unquoted()}" } }
      number += 1
      continue
    }

    return name
  }
}
