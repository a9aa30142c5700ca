// Finds the edits that are responsible for each part of a breakdown. One edit can be in two parts,
// as when it both moves and reweights a project.
import bitset { BitSet }
import ./comparing { Comparison }
import ./edits { Revision }
import ./nodes { NodeId }
import ./state { Span, State }

// Each is a set of revisions. There may be many millions, so each revision gets just a bit.
pub data Causes {
  work: BitSet = BitSet.new(),
  weights: BitSet = BitSet.new(),
  reorganization: BitSet = BitSet.new(),
}

pub fn find(state: State, compared: Comparison) -> Causes {
  Comparison { from, to, before, after, .. } = compared
  span = Span { after: min(from, to), through: max(from, to) }
  top = before.id
  var causes = Causes {}

  // A milestone is its own source of progress.
  if state.node_at(top, from) is none {
    add_reports(edit causes.reorganization, state, top, span)
  } else {
    add_reports(edit causes.work, state, top, span)
  }

  at_start = Set.of(before.descendants())
  for id in at_start {
    add_reports(edit causes.work, state, id, span)
    if state.node_at(id, to) is not none { add_weights(edit causes.weights, state, id, span) }
  }

  // A newcomer's work and weight can't be applied until it has arrived, so they come with it.
  for id in after.descendants() {
    if at_start.has(id) { continue }
    add_reports(edit causes.reorganization, state, id, span)
    add_weights(edit causes.reorganization, state, id, span)
  }

  // A node that's at neither end may still matter, such as a part that took some milestones away.
  for id in state.ever_below(top) {
    state.each_plan_change(
      id,
      span,
      node => node?.parent,
      revision => {
        if is_below(state, id, top, revision - 1) or is_below(state, id, top, revision) {
          causes.reorganization.add(revision)
        }
      },
    )
  }

  causes
}

// The first `count` revisions after `after` that are in any part.
pub fn Causes.first_after(self, after: Revision, count: Size) -> List<Revision> {
  var listed = copy @work, found = List<Revision>()
  listed.add_all(@weights)
  listed.add_all(@reorganization)
  for revision in listed.iter_from(after) {
    if found.size == count { break }
    if revision > after { found.push(revision) }
  }

  found
}

fn add_reports(edit part: BitSet, state: State, id: NodeId, span: Span) {
  state.each_progress_change(id, span, revision => { part.add(revision) })
}

fn add_weights(edit part: BitSet, state: State, id: NodeId, span: Span) {
  state.each_plan_change(id, span, node => node?.weight, revision => { part.add(revision) })
}

fn is_below(state: State, id: NodeId, top: NodeId, revision: Revision) -> Bool {
  claim terminates

  var node = state.node_at(id, revision) else return false
  while node.parent is some(parent_id) {
    decreases Int(node.level)

    if parent_id == top { return true }
    parent = state.node_at(parent_id, revision) else panic("a parent is added before its child")
    nodes.expect_one_above(parent.level, node.level)
    node = parent
  }

  false
}
