// Takes back an earlier change, by making a new one.
part of planning

// If the fields already have their old values, no revision is made.
pub fn undo(edit state: State, stamp: Stamp, people: Members, revision: Revision) -> Saved {
  spec before = old state

  // It puts back the fields that the log has for the change, and alters no other field or node.
  claim if succeeds and before.is_valid() {
    before.log.row(revision)?.action is some(:change(logged))
      and before.current(logged.node) is some(was)
      and state.current(logged.node) == Node {
        ..was,
        parent: logged.parent?.from else was.parent,
        weight: logged.weight?.from else was.weight,
        name: logged.name?.from else was.name,
        lead: logged.lead?.from else was.lead,
      }
      and every other: NodeId {
        other == logged.node or state.current(other) == before.current(other)
      }
  }

  // It only replaces a value that the change had set, or that its own planner was the last to set.
  claim if succeeds and before.is_valid() {
    before.log.row(revision)?.action is some(:change(logged))
      and before.node_as_of(logged.node, revision) is some(shown)
      and before.current(logged.node) is some(was)
      and state.current(logged.node) is some(now)
      and every field: Field {
        now.has_same(field, was) or shown.has_same(field, was) or any set_at: Revision {
          before.is_last_set_at(logged.node, field, set_at)
            and before.log.row(set_at)?.stamp.author.id == stamp.author.id
        }
      }
  }

  // No progress changes, so an explanation of an undo shows no work.
  claim if succeeds and before.is_valid() { state.has_same_progress(before.latest, state.latest) }

  claim if succeeds and before.is_valid() {
    result.revision == state.latest <= before.latest + 1
      and state.is_valid()
      and state.keeps_shape(before)
  }

  entry = error.found(state.log.get(revision))
  :change(made) =
    entry.action else fail error.conflict("Only a change can be undone.", code: "not_a_change")

  current = editable_node(state, made.node)
  undone = made.undone_in(current)
  if made.parent?.from is some(parent) { check_move(state, current, parent) }
  if undone.lead is some(lead) and not access.may_lead(people, lead, current.lead) {
    fail error.conflict("Its former lead can no longer lead a project.", code: "cannot_lead")
  }

  // An undo has no `based_on`. All that its planner is known to have seen is the change itself, and
  // what they've set since.
  seen = state.node_at(made.node, revision) else panic("the change saved its node")
  for field in Field.all {
    if not merging.overwrites_unseen(field, seen, current, undone) { continue }
    last = state.log.get(state.last_set_at(made.node, field)) else panic("every revision is logged")
    if last.stamp.author.id != stamp.author.id {
      fail error.conflict("Someone else has changed its {field} since.", code: "conflict")
    }
  }

  save_change(edit state, stamp, made.node, current, undone)
}
