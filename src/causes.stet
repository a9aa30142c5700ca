// Finds the edits that are responsible for each part of a breakdown. One edit can be in two parts,
// as when it both moves and reweights a project. Edits that left a value as it began are in none.
import ./comparing { Comparison }
import ./edits { Revision }
import ./nodes { NodeId }
import ./state { Span, State }

pub data Causes {
  work: Set<Revision> = Set(),
  weights: Set<Revision> = Set(),
  reorganization: Set<Revision> = Set(),
}

pub fn find(state: State, compared: Comparison) -> Causes {
  Comparison { from, to, before, after, progress, weights } = compared
  span = Span { after: min(from, to), through: max(from, to) }
  var causes = Causes {}
  for id, _ in progress { causes.work.extend(state.progress_changes(id, span)) }
  for id, _ in weights {
    causes.weights.extend(state.plan_changes(id, span, node => node?.weight))
  }

  // Once a node has left, it no longer matters how it's rearranged inside.
  (old_parents, new_parents) = (before.parents(), after.parents())
  for id, parent in old_parents {
    if new_parents.get(id) != parent and (parent == after.id or new_parents.has(parent)) {
      causes.reorganization.extend(moves(state, id, parent, span))
    }
  }

  for id, parent in new_parents {
    if old_parents.get(id) != parent and state.node_at(id, from)?.parent != parent {
      causes.reorganization.extend(moves(state, id, parent, span))
    }
  }

  // A newcomer's work and weight can't be applied until it has arrived, so they come with it.
  for id in after.descendants() + [after.id] {
    if old_parents.has(id) or progress.has(id) { continue }
    if state.progress_at(id, from) != state.progress_at(id, to) {
      causes.reorganization.extend(state.progress_changes(id, span))
    }

    if id != after.id and state.node_at(id, from)?.weight != state.node_at(id, to)?.weight {
      causes.reorganization.extend(state.plan_changes(id, span, node => node?.weight))
    }
  }

  causes
}

// The edits that put a node under this parent, or took it away.
fn moves(state: State, id: NodeId, parent: NodeId, span: Span) -> List<Revision> {
  state.plan_changes(id, span, node => node?.parent == parent)
}
