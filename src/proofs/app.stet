// What undo is for. A claim can't make a call that edits, so the calls are made here.
part of app

// Undoing any edit at once gives back the plan, with its routes, and the comparison.
pub fn is_undone_at_once(before: App, changed: Plan) -> Bool {
  require before.held is none, changed != before.plan.value
  claim result

  var after = copy before
  after.commit(changed)
  after.undo()
  after.plan == before.plan and after.comparison == before.comparison
}
