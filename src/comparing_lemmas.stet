// Why editing the tree at `from` gives the scores that `State.score_in` defines.
part of comparing

spec fn has_new_progress(
  state: State,
  changed: Map<NodeId, Percent>,
  id: NodeId,
  from: Revision,
  to: Revision,
) -> Bool {
  (changed.get(id) else state.progress_as_of(id, from)) == state.progress_as_of(id, to)
}

spec fn has_new_weight(
  state: State,
  changed: Map<NodeId, Weight>,
  id: NodeId,
  from: Revision,
  to: Revision,
) -> Bool {
  (changed.get(id) else state.node_as_of(id, from)?.weight)
    == (state.node_as_of(id, to) else state.node_as_of(id, from))?.weight
}

proof fn steps_score_the_same(
  state: State,
  tree: Tree,
  progress: Map<NodeId, Percent>,
  weights: Map<NodeId, Weight>,
  from: Revision,
  to: Revision,
) {
  spec worked = progressed(tree, progress)

  require state.is_valid() and from <= state.latest and state.matches(tree, all_at(from))
  require has_new_progress(state, progress, tree.id, from, to)
  require every id: NodeId {
    if tree.has_below(id) {
      has_new_progress(state, progress, id, from, to)
        and has_new_weight(state, weights, id, from, to)
    }
  }

  claim tree.exact_score() == state.score_in(tree.id, all_at(from))
  claim worked.exact_score()
    == state.score_in(tree.id, Mix { shape: from, weights: from, progress: to })
  claim weighed(worked, weights).exact_score()
    == state.score_in(tree.id, Mix { shape: from, weights: to, progress: to })

  steps_match(state, tree, progress, weights, from, to)

  // Each of the three trees matches its mix, and so has that mix's score.
  proof {
    state.scores_the_same(tree, all_at(from))
    state.scores_the_same(worked, Mix { shape: from, weights: from, progress: to })
    state.scores_the_same(weighed(worked, weights), Mix { shape: from, weights: to, progress: to })
  }
}

proof fn steps_match(
  state: State,
  tree: Tree,
  progress: Map<NodeId, Percent>,
  weights: Map<NodeId, Weight>,
  from: Revision,
  to: Revision,
) {
  spec worked = progressed(tree, progress)
  spec after_work = Mix { shape: from, weights: from, progress: to }
  spec after_weights = Mix { shape: from, weights: to, progress: to }

  require state.is_valid() and from <= state.latest and state.matches(tree, all_at(from))
  require has_new_progress(state, progress, tree.id, from, to)
  require every id: NodeId {
    if tree.has_below(id) {
      has_new_progress(state, progress, id, from, to)
        and has_new_weight(state, weights, id, from, to)
    }
  }

  claim state.matches(worked, after_work)
  claim state.matches(weighed(worked, weights), after_weights)

  state.only_milestones_progress(tree.id, from, to)
  prove every child in tree.children {
    state.matches(progressed(child, progress), after_work)
      and state.matches(weighed(progressed(child, progress), weights), after_weights)
      and progressed(child, progress).weight.units == state.weight_in(child.id, after_work)
      and weighed(progressed(child, progress), weights).weight.units
        == state.weight_in(child.id, after_weights)
  } by {
    steps_match(state, child, progress, weights, from, to)
  }

  prove worked.children.map(child => child.id) == tree.children.map(child => child.id)
  prove weighed(worked, weights).children.map(child => child.id)
    == tree.children.map(child => child.id)
}
