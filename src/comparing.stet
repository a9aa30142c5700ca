// Compares a node, and all that's below it, at two revisions.
part comparing_lemmas

import ./breakdown { Breakdown, progressed, weighed }
import ./edits { Revision }
import ./nodes { NodeId, Weight }
import ./scores { Percent, Tree }
import ./state { all_at, Mix, State }

pub data Comparison {
  from: Revision,
  to: Revision,
  before: Tree,
  after: Tree,

  // The values at `to` of those nodes in `before` whose values differ, wherever they are by then.
  progress: Map<NodeId, Percent>,
  weights: Map<NodeId, Weight>,
}

// `from` may be the later revision. Returns none if the node exists at neither. If it exists at
// just one, it's empty at the other, and so scores 0.
pub fn compare(state: State, id: NodeId, from: Revision, to: Revision) -> Comparison? {
  claim if result is some(compared) and state.has_same_progress(from, to) {
    compared.progress.is_empty()
  }

  claim (result is none) == (state.node_as_of(id, max(from, to)) is none)
  claim if result is some(compared) and state.is_valid() and max(from, to) <= state.latest {
    worked = progressed(compared.before, compared.progress)
    compared.before.exact_score() == state.score_in(id, all_at(from))
      and worked.exact_score()
        == state.score_in(id, Mix { shape: from, weights: from, progress: to })
      and weighed(worked, compared.weights).exact_score()
        == state.score_in(id, Mix { shape: from, weights: to, progress: to })
      and compared.after.exact_score() == state.score_in(id, all_at(to))
  }

  claim if result is some(compared) and state.is_valid() and max(from, to) <= state.latest {
    state.node_as_of(id, max(from, to))?.level == :milestone or compared.has_no_own_progress()
  }

  if state.node_at(id, max(from, to)) is none { return none }
  before = state.tree_at(id, from) else Tree { id, weight: 0 }
  after = state.tree_at(id, to) else Tree { id, weight: 0 }

  // A node's own weight has no bearing on its score, but a milestone's own progress does.
  below = before.descendants()
  existing = if state.node_at(id, from) is none { [] } else { below + [id] }
  progress = new_progress(state, existing, from, to)
  weights = new_weights(state, below, from, to)
  proof if state.is_valid() and max(from, to) <= state.latest {
    if state.node_as_of(id, to) is not none { state.scores_the_same(after, all_at(to)) }
    if state.node_as_of(id, from) is not none {
      state.only_milestones_progress(id, from, to)
      steps_score_the_same(state, before, progress, weights, from, to)
    }
  }

  Comparison { from, to, before, after, progress, weights }
}

// Whether all of the node's score comes from its children.
pub spec fn Comparison.has_no_own_progress(self) -> Bool {
  @before.progress == 0 and progressed(@before, @progress).progress == 0 and @after.progress == 0
}

pub fn Comparison.breakdown(self) -> Breakdown {
  breakdown.between(@before, @progress, @weights, @after)
}

fn new_progress(state: State, ids: [NodeId], from: Revision, to: Revision) -> Map<NodeId, Percent> {
  claim if state.has_same_progress(from, to) { result.is_empty() }
  claim every id in ids { has_new_progress(state, result, id, from, to) }
  claim if ids.is_empty() { result.is_empty() }

  var changed = Map<NodeId, Percent>()
  for id in ids {
    progress = state.progress_at(id, to)
    if progress != state.progress_at(id, from) { changed[id] = progress }
  }

  changed
}

fn new_weights(state: State, ids: [NodeId], from: Revision, to: Revision) -> Map<NodeId, Weight> {
  claim every id in ids { has_new_weight(state, result, id, from, to) }

  var changed = Map<NodeId, Weight>()
  for id in ids {
    node = state.node_at(id, to) else continue
    if node.weight != state.node_at(id, from)?.weight { changed[id] = node.weight }
  }

  changed
}
