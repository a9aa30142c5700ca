// Takes back an earlier change, by making a new one.
part of planning

// If the fields already have their old values, no revision is made.
pub fn undo(edit state: State, stamp: Stamp, people: Members, revision: Revision) -> Saved {
  entry = error.found(state.log.get(revision))
  :change(made) =
    entry.action else fail error.conflict("Only a change can be undone.", code: "not_a_change")

  current = editable_node(state, made.node)
  undone = made.undone_in(current)
  if made.parent?.from is some(parent) { check_move(state, current, parent) }
  if undone.lead is some(lead) and lead != current.lead and not access.can_lead(people, lead) {
    fail error.conflict("Its former lead can no longer lead a project.", code: "cannot_lead")
  }

  // An undo has no `based_on`. All that its planner is known to have seen is the change itself, and
  // what they've set since.
  seen = state.node_at(made.node, revision) else panic("the change saved its node")
  for field in Field.all {
    if current.agrees_on(field, undone) or current.agrees_on(field, seen) { continue }
    last = state.log.get(state.last_set_at(made.node, field)) else panic("every revision is logged")
    if last.stamp.author.id != stamp.author.id {
      fail error.conflict("Someone else has changed its {field} since.", code: "conflict")
    }
  }

  save_change(edit state, stamp, made.node, current, undone)
}
