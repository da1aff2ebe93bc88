// What undo is for. A claim can't make a call that edits, so the calls are made here.
part of app

// Undoing any edit at once gives back the plan, with its routes, and the comparison. A carried
// mount goes back to where it was picked up, so the comparison is then the plan's, by App's claim.
pub fn is_undone_at_once(before: App, changed: Plan, removed: Size?) -> Bool {
  require changed != before.plan.value
  claim result

  var after = copy before
  after.commit(changed, removed)
  after.undo()
  after.plan == before.plan and (before.held is not none or after.comparison == before.comparison)
}
