// The state of the editor, and what the user can do to it. It knows nothing of keys or files.
import ./grid { Heading, Hole }
import ./light { Light }
import ./mounts { Kind, Mount }
import ./placing
import ./plan { Plan }

pub type Notice = done(Text) | refused(Text)

// The large values are Frozen, since the whole App is copied for each key.
pub type App {
  pub readonly plan: Frozen<Plan>,
  pub readonly light: Frozen<Light>,
  pub readonly cursor: Hole,
  pub notice: Notice? = none,
  pub save_problem: Text? = none,
  past: List<Frozen<Plan>> = [],
  undone: List<Frozen<Plan>> = [],
}

pub fn App.new(take plan: Plan) -> App {
  cursor = Hole { column: min(3, plan.layout.size.columns), row: plan.layout.size.rows.ceil_div(2) }
  App { light: Frozen.of(Light(plan.layout)), plan: Frozen.of(plan), cursor }
}

fn App.refuse(edit self, reason: Str) { @notice = :refused(reason) }

// Every change to the plan comes through here, so the beams never lag behind it.
fn App.switch_to(edit self, take plan: Frozen<Plan>) {
  @plan = plan
  @light = Frozen.of(Light(@plan.layout))
}

fn App.commit(edit self, take changed: Plan) {
  if changed == @plan.value { return }
  @past.push(@plan)
  @undone.clear()
  @switch_to(Frozen.of(changed))
}

pub fn App.undo(edit self) {
  earlier = @past.pop() else return @refuse("There's nothing to undo.")
  @undone.push(@plan)
  @switch_to(earlier)
}

pub fn App.redo(edit self) {
  later = @undone.pop() else return @refuse("There's nothing to redo.")
  @past.push(@plan)
  @switch_to(later)
}

pub fn App.move_cursor(edit self, heading: Heading, holes: Size) {
  for _ in 0..holes {
    @cursor = @plan.layout.size.step(@cursor, heading) else break
  }
}

// Goes through the mounts in the order that they were placed.
pub fn App.jump(edit self, is_backward: Bool) {
  mounts = @plan.layout.mounts
  if mounts.is_empty() { return @refuse("The table is empty.") }
  index = @plan.layout.find_at(@cursor).map(at => at + if is_backward { -1 } else { 1 }) else 0
  @cursor = mounts[index.floor_mod(mounts.size)].hole
}

// The mount under the cursor.
pub fn App.selected(self) -> Mount? { @plan.layout.mounts[try @plan.layout.find_at(@cursor)] }

const no_mount: Str = "There's no mount here."

pub fn App.place(edit self, kind: Kind) {
  var changed = copy @plan.value
  changed.add(placing.new_mount(@light.value, kind, @cursor)) catch refusal {
    return @refuse("No {kind.name} fits here: {refusal.reason()}.")
  }

  @commit(changed)
}

pub fn App.remove(edit self) {
  index = @plan.layout.find_at(@cursor) else return @refuse(no_mount)
  var changed = copy @plan.value
  changed.remove(index)
  @commit(changed)
}

// Returns false, and says why, if the mount wouldn't fit.
fn App.replace(edit self, index: Size, mount: Mount) -> Bool {
  var changed = copy @plan.value
  changed.replace(index, mount) catch refusal {
    @refuse("{@plan.layout.mounts[index].name} stays as it is: {refusal.reason()}.")
    return false
  }

  @commit(changed)
  true
}

// Puts `mount` in place of the selected one, which stays selected.
fn App.change_selected(edit self, mount: Mount) {
  index = @plan.layout.find_at(@cursor) else return @refuse(no_mount)
  if @replace(index, mount) { @cursor = mount.hole }
}

pub fn App.turn(edit self, is_clockwise: Bool) {
  mount = @selected() else return @refuse(no_mount)
  @change_selected(mount.turned(is_clockwise))
}
