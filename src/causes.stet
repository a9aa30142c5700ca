// Finds the edits that are responsible for each part of a breakdown. One edit can be in two parts,
// as when it both moves and reweights a project.
import ./comparing { Comparison }
import ./edits { Revision }
import ./nodes { NodeId }
import ./state { Span, State }

pub data Causes {
  work: Set<Revision> = Set(),
  weights: Set<Revision> = Set(),
  reorganization: Set<Revision> = Set(),
}

pub fn find(state: State, compared: Comparison) -> Causes {
  Comparison { from, to, before, after, .. } = compared
  span = Span { after: min(from, to), through: max(from, to) }
  top = before.id
  var causes = Causes {}

  // A milestone is its own source of progress.
  own_reports = state.progress_changes(top, span)
  if state.node_at(top, from) is none {
    causes.reorganization.extend(own_reports)
  } else {
    causes.work.extend(own_reports)
  }

  at_start = Set.of(before.descendants())
  for id in at_start {
    causes.work.extend(state.progress_changes(id, span))
    if state.node_at(id, to) is not none { causes.weights.extend(weight_changes(state, id, span)) }
  }

  // A newcomer's work and weight can't be applied until it has arrived, so they come with it.
  for id in after.descendants() {
    if at_start.has(id) { continue }
    causes.reorganization.extend(state.progress_changes(id, span))
    causes.reorganization.extend(weight_changes(state, id, span))
  }

  // A node that's at neither end may still matter, such as a part that took some milestones away.
  for id in state.ever_below(top) {
    for revision in state.plan_changes(id, span, node => node?.parent) {
      if is_below(state, id, top, revision - 1) or is_below(state, id, top, revision) {
        causes.reorganization.add(revision)
      }
    }
  }

  causes
}

fn weight_changes(state: State, id: NodeId, span: Span) -> List<Revision> {
  state.plan_changes(id, span, node => node?.weight)
}

fn is_below(state: State, id: NodeId, top: NodeId, revision: Revision) -> Bool {
  claim terminates

  var node = state.node_at(id, revision) else return false
  while node.parent is some(parent_id) {
    decreases Int(node.level)

    if parent_id == top { return true }
    parent = state.node_at(parent_id, revision) else panic("a parent is added before its child")
    nodes.expect_one_above(parent.level, node.level)
    node = parent
  }

  false
}
