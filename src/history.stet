// What an edit, an undo and a redo each do to the plan and to its chosen routes.
//
// Routes are chosen for one pair: a source and a meeting point. While the pair stays, so do the
// routes that are chosen now. An edit that changes the pair starts on route 1, and undoing or
// redoing that edit brings back the routes that its other side was left with.
import ./plan { Plan, RouteNumbers }

// An edit, with the plan on its other side as that was left.
pub type Edit { other_side: Frozen<Plan>, keeps_pair: Bool }

pub type History { pub readonly past: List<Edit> = [], undone: List<Edit> = [] }

pub fn History.new() -> History { History {} }

// Returns the plan to go on with. `removed` is the index of the mount that the edit took away.
pub fn History.record(edit self, current: Frozen<Plan>, take edited: Plan, removed: Size?) -> Plan {
  keeps_pair = is_pair_kept(current.value, edited, removed)
  @past.push(Edit { other_side: current, keeps_pair })
  @undone.clear()
  edited.route_numbers = if keeps_pair { current.route_numbers } else { RouteNumbers {} }
  edited
}

// Each of these returns the plan to go on with, or none if there's no edit to cross.
pub fn History.undo(edit self, current: Frozen<Plan>) -> Plan? {
  cross(edit @past, edit @undone, current)
}

pub fn History.redo(edit self, current: Frozen<Plan>) -> Plan? {
  cross(edit @undone, edit @past, current)
}

fn cross(edit from: List<Edit>, edit to: List<Edit>, current: Frozen<Plan>) -> Plan? {
  Edit { other_side, keeps_pair } = try from.pop()
  to.push(Edit { other_side: current, keeps_pair })
  var reached = other_side.into_owned()
  if keeps_pair { reached.route_numbers = current.route_numbers }
  reached
}

// A mount keeps its index through every edit but a removal, however it's renamed or moved.
fn is_pair_kept(before: Plan, after: Plan, removed: Size?) -> Bool {
  (source, meeting) = before.pair() else return false
  if removed is some(index) { return index != source and index != meeting }
  after.pair() == (source, meeting)
}
