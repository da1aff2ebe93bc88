// The state of the editor, and what the user can do to it. It knows nothing of keys or files.
import ./adjusting { Field }
import ./comparison { Comparison }
import ./grid { Heading, Hole }
import ./history { History }
import ./layout { Refusal }
import ./light { Light }
import ./mounts { Kind, Mm, Mount, Slide }
import ./placing
import ./plan { Plan, max_route_number }
import ./scan { Scan }
import ./sheets { Sheet }

part proofs/app

pub type Notice = done(Text) | warned(Text) | refused(Text)

// A question for a field's new value. `subject` names whose field it is.
pub data Prompt {
  field: Field,
  subject: Text,
  present: Text,
  typed: Text = "",
  problem: Text? = none,
}

// Something to read, over the table.
pub type Page = help | report | scan

// A mount that's being carried. `index` is its place in the layout, or none if it's new. The plan
// doesn't change until it's put down.
pub data Held { mount: Mount, index: Size? }

// `light` and `comparison` show the table as it would be with the held mount put down, if it fits.
// The large values are Frozen, since the whole App is copied for each key.
pub type App {
  pub readonly plan: Frozen<Plan>,
  pub readonly light: Frozen<Light>,
  pub readonly comparison: Frozen<Comparison>,
  pub readonly cursor: Hole,
  pub readonly held: Held? = none,
  pub notice: Notice? = none,
  pub prompt: Prompt? = none,
  pub page: Page? = none,
  pub save_problem: Text? = none,
  wanted_export: Sheet? = none,
  history: History = History(),
}
  claim @light.layout == shown(@plan.value, @held).layout
  claim comparison.compare(shown(@plan.value, @held), @light.value) returns _
  claim @comparison.value == comparison.compare(shown(@plan.value, @held), @light.value)

pub fn App.new(take plan: Plan) -> App {
  cursor = Hole { column: min(3, plan.layout.size.columns), row: plan.layout.size.rows.ceil_div(2) }
  light = Light(plan.layout)
  compared = comparison.compare(plan, light)
  App { plan: Frozen.of(plan), light: Frozen.of(light), comparison: Frozen.of(compared), cursor }
}

fn App.refuse(edit self, reason: Str) { @notice = :refused(reason) }

// Every change to the plan comes through here, so the beams never lag behind it.
fn App.switch_to(edit self, take plan: Frozen<Plan>, take held: Held?) {
  on_screen = shown(plan.value, held)
  light = Light(on_screen.layout)
  @comparison = Frozen.of(comparison.compare(on_screen, light))
  (@plan, @held, @light) = (plan, held, Frozen.of(light))
}

// The plan with the held mount put down. Fails if that doesn't fit.
fn with_held(plan: Plan, held: Held) -> Plan {
  var changed = copy plan
  if held.index is some(at) { changed.replace(at, held.mount) } else { changed.add(held.mount) }
  changed
}

fn shown(plan: Plan, held: Held?) -> Plan {
  with_held(plan, held else return plan) catch _ { plan }
}

// Makes an edit that can be undone, and leaves the user's hands empty. If it takes a mount away,
// `removed` is that mount's index.
fn App.commit(edit self, take changed: Plan, removed: Size? = none) {
  if changed == @plan.value {
    if @held is not none { @hold(none) }
    return
  }

  edited = @history.record(@plan, changed, removed)
  @switch_to(Frozen.of(edited), none)
}

pub fn App.undo(edit self) {
  earlier = @history.undo(@plan) else return @refuse("There's nothing to undo.")
  @switch_to(Frozen.of(earlier), none)
}

pub fn App.redo(edit self) {
  later = @history.redo(@plan) else return @refuse("There's nothing to redo.")
  @switch_to(Frozen.of(later), none)
}

pub fn App.move_cursor(edit self, heading: Heading, holes: Size) {
  for _ in 0..holes {
    @cursor = @plan.layout.size.step(@cursor, heading) else break
  }

  if @held is some(held) {
    @hold(Held { ..held, mount: Mount { ..held.mount, hole: @cursor } })
  }
}

// Goes through the mounts in the order that they were placed.
pub fn App.jump(edit self, is_backward: Bool) {
  mounts = @plan.layout.mounts
  if mounts.is_empty() { return @refuse("The table is empty.") }
  index = @plan.layout.find_at(@cursor).map(at => at + if is_backward { -1 } else { 1 }) else 0
  @cursor = mounts[index.floor_mod(mounts.size)].hole
}

// The mount under the cursor.
pub fn App.selected(self) -> Mount? { @plan.layout.mounts[try @plan.layout.find_at(@cursor)] }

const no_mount: Str = "There's no mount here."

// A mount that doesn't fit here stays in the user's hand.
pub fn App.place(edit self, kind: Kind) {
  require @held is none

  held = Held { mount: placing.new_mount(@light.value, kind, @cursor), index: none }
  if not @try_to_put_down(held) { @held = held }
}

fn App.hold(edit self, take held: Held?) { @switch_to(@plan, held) }

pub fn App.pick_up(edit self) {
  require @held is none

  index = @plan.layout.find_at(@cursor) else return @refuse(no_mount)
  mount = @plan.layout.mounts[index]
  @cursor = mount.hole
  @held = Held { mount, index }
}

// Why the held mount can't be put down where it is.
pub fn App.obstacle(self) -> Refusal? {
  held = try @held
  @plan.layout.refusal(held.mount, held.index)
}

pub fn App.put_down(edit self) {
  if @held is some(held) { _ = @try_to_put_down(held) }
}

// Returns false, and says why, if the mount doesn't fit.
fn App.try_to_put_down(edit self, held: Held) -> Bool {
  changed = with_held(@plan.value, held) catch refusal {
    @refuse("It doesn't fit here: {refusal.reason()}.")
    return false
  }

  @commit(changed)
  true
}

pub fn App.put_back(edit self) {
  if @held?.index is some(index) { @cursor = @plan.layout.mounts[index].hole }
  @hold(none)
}

pub fn App.remove(edit self) {
  index = @plan.layout.find_at(@cursor) else return @refuse(no_mount)
  var changed = copy @plan.value
  changed.remove(index)
  @commit(changed, removed: index)
}

// Returns false, and says why, if the mount wouldn't fit.
fn App.replace(edit self, index: Size, mount: Mount) -> Bool {
  require index < @plan.layout.mounts.size
  claim result == (old @plan.layout).has_room(mount, index)
  claim if result {
    @plan.value.is_with(old @plan.value, index, mount) and @held is none
  } else {
    @plan == old @plan
  }

  claim if (old @plan.value).pair() is not none { @plan.route_numbers == old @plan.route_numbers }

  var changed = copy @plan.value
  changed.replace(index, mount) catch refusal {
    @refuse("{@plan.layout.mounts[index].name} stays as it is: {refusal.reason()}.")
    return false
  }

  @commit(changed)
  true
}

// Puts `mount` in place of the selected one, which stays selected.
fn App.change_selected(edit self, mount: Mount) {
  index = @plan.layout.find_at(@cursor) else return @refuse(no_mount)
  if @replace(index, mount) { @cursor = mount.hole }
}

pub fn App.turn(edit self, is_clockwise: Bool) {
  if @held is some(held) {
    return @hold(Held { ..held, mount: held.mount.turned(is_clockwise) })
  }

  mount = @selected() else return @refuse(no_mount)
  @change_selected(mount.turned(is_clockwise))
}

pub fn App.recolor(edit self, is_photon_b: Bool) {
  mount = @selected() else return @refuse(no_mount)
  @change_selected(adjusting.recolored(mount, is_photon_b) catch e { return @refuse(e.reason) })
}

pub fn App.nudge(edit self, distance: Mm) {
  mount = @selected() else return @refuse(no_mount)
  @change_selected(adjusting.nudged(mount, distance) catch e { return @refuse(e.reason) })
}

// Asks for the first of these fields that the plan or the selected mount has.
pub fn App.ask(edit self, fields: [Field]) {
  selected = @selected()
  for field in fields {
    present = adjusting.value_of(@plan.value, selected, field) else continue
    subject = if field.owner is :mount and selected is some(mount) {
      "{mount.name}"
    } else {
      "Layout"
    }

    @prompt = Prompt { field, subject, present }
    return
  }

  mount = selected else return @refuse(no_mount)
  @refuse("{mount.name} has no such setting.")
}

// An empty answer keeps the old value, and a bad one leaves the question open.
pub fn App.answer(edit self) {
  prompt = @prompt.take() else return
  if prompt.typed.is_blank() { return }
  @set(prompt.field, prompt.typed) catch e { @prompt = Prompt { ..prompt, problem: e.reason } }
}

fn App.set(edit self, field: Field, typed: Str) {
  match field.owner {
    :mount => {
      mount = @selected() else panic("the cursor stays put while a prompt is open")
      @change_selected(adjusting.mount_with_value(mount, field, typed))
    }
    :plan => @commit(adjusting.plan_with_value(@plan.value, field, typed))
  }
}

// Makes the selected mount the source or the meeting point.
pub fn App.mark(edit self) {
  index = @plan.layout.find_at(@cursor) else return @refuse(no_mount)
  var changed = copy @plan.value
  if not changed.mark(index) {
    return @refuse("Only a source, a splitter or a detector can be marked.")
  }

  @commit(changed)
}

pub type Photon = a | b

// Goes on to a photon's next longer route, or back to a shorter one. That's no step for undo.
pub fn App.change_route(edit self, photon: Photon, is_longer: Bool) {
  :paths(paths) = @comparison.value else return @refuse("No paths are being compared.")
  found = (if photon is :a { paths.a } else { paths.b })
    else return @refuse("That photon doesn't arrive.")
  if is_longer and not found.has_more { return @refuse("That photon has no longer route.") }
  if not is_longer and found.number == 1 { return @refuse("That photon has no shorter route.") }

  number = found.number + if is_longer { 1 } else { -1 }
  if number > max_route_number {
    return @refuse("Routes are only numbered up to {max_route_number}.")
  }

  var changed = copy @plan.value
  if photon is :a { changed.route_numbers.a = number } else { changed.route_numbers.b = number }
  @switch_to(Frozen.of(changed), @held)
}

// Moves the slide to where the two paths are equal.
pub fn App.match_paths(edit self) {
  require @held is none
  claim if old @comparison.value is :paths(before) and before.verdict is some(:matchable(move)) {
    @plan.layout.is_slid_from(old @plan.layout, move.slide, move.travel.units)
      and @comparison.value is :paths(after)
      and comparison.arrive_together(before, after, move.slide)
  } else {
    @plan == old @plan
  }

  if @comparison.value is :paths(paths) and paths.verdict is some(:matchable(move)) {
    spec (plan, light) = (@plan.value, @light.value)
    prove identical(shown(plan, none), plan)
    prove comparison.compare(plan, light) returns _
    (mount, slide) = (@plan.layout.mounts[move.slide], move.slide_in(@plan.layout))
    moved = Mount { ..mount, part: :slide(Slide { ..slide, position: move.to }) }
    prove @plan.layout.has_room(moved, move.slide)
    _ = @replace(move.slide, moved)
    prove @held is none and @plan.route_numbers == old @plan.route_numbers
    prove comparison.compare(@plan.value, @light.value) returns _
    proof comparison.advice_is_good(plan, light, @plan.value, @light.value, move)
  } else {
    @refuse("The paths aren't matchable.")
  }
}

// It's worked out whenever it's wanted, so it can't lag behind the table that's shown.
pub fn App.scan(self) -> Scan {
  claim if succeeds {
    @comparison.value is :paths(paths)
      and (paths.a, paths.b, paths.verdict) is (some(a), some(b), some(:matchable(move)))
      and result.tolerance == @plan.tolerance
      and result.chosen_step == @plan.chosen_step
      and result.follows_advice(@light.layout, a.route, b.route, move)
      and result.finds_dip(@light.layout, a.route, b.route, move.slide)
  }

  found = scan.find(@light.value, @comparison.value, @plan.tolerance, @plan.chosen_step)
  proof scan.finds_dip_as_compared(found, shown(@plan.value, @held), @light.value)
  found
}

// Closes any page, so that the outcome can be seen. The sheet is written by whoever has the files.
pub fn App.ask_to_export(edit self, sheet: Sheet) { (@page, @wanted_export) = (none, sheet) }

// Returns each wish just once, and none while a mount is carried.
pub fn App.take_wanted_export(edit self) -> Sheet? {
  claim result is none or @held is none

  if @held is none { @wanted_export.take() } else { none }
}
