// Splits a score's change into work, weights and reorganization, by applying them in that order.
import ./nodes { NodeId, Weight }
import ./scores { Percent, Points, Tree }

pub data Breakdown {
  before: Percent,
  after: Percent,
  work: Points,
  weights: Points,
  reorganization: Points,
}

// `progress` and `weights` have the new values for those of `before`'s nodes whose values changed.
//
// Each part is the difference between two scores that have already been rounded, which is why the
// parts add up exactly.
pub fn between(
  before: Tree,
  progress: Map<NodeId, Percent>,
  weights: Map<NodeId, Weight>,
  after: Tree,
) -> Breakdown {
  claim result.before == before.score() and result.after == after.score()
  claim result.work + result.weights + result.reorganization == result.after - result.before

  spec with_work = progressed(before, progress)
  claim result.before.units == before.exact_score() and result.after.units == after.exact_score()
  claim result.work.units == with_work.exact_score() - before.exact_score()
  claim result.weights.units == weighed(with_work, weights).exact_score() - with_work.exact_score()

  // Whatever has happened to the weights and the shape, only progress makes work.
  claim if progress.is_empty() { result.work == 0 }
  claim if weights.is_empty() { result.weights == 0 }

  worked = with_progress(before, progress)
  reweighted = with_weights(worked, weights)

  (start, end) = (before.score(), after.score())
  (after_work, after_weights) = (worked.score(), reweighted.score())
  Breakdown {
    before: start,
    after: end,
    work: after_work - start,
    weights: after_weights - after_work,
    reorganization: end - after_weights,
  }
}

pub fn with_progress(tree: Tree, progress: Map<NodeId, Percent>) -> Tree {
  claim result == progressed(tree, progress)
  claim if progress.is_empty() { result == tree }

  Tree {
    id: tree.id,
    weight: tree.weight,
    progress: progress.get(tree.id) else tree.progress,
    children: tree.children.map(child => with_progress(child, progress)),
  }
}

pub fn with_weights(tree: Tree, weights: Map<NodeId, Weight>) -> Tree {
  claim result == weighed(tree, weights)
  claim if weights.is_empty() { result == tree }

  Tree {
    id: tree.id,
    weight: weights.get(tree.id) else tree.weight,
    progress: tree.progress,
    children: tree.children.map(child => with_weights(child, weights)),
  }
}

// The two steps as a proof sees them. comparing_lemmas.stet ties them to the saved data.
pub spec fn progressed(tree: Tree, progress: Map<NodeId, Percent>) -> Tree {
  children = tree.children.map(child => progressed(child, progress))
  Tree { ..tree, progress: progress.get(tree.id) else tree.progress, children }
}

pub spec fn weighed(tree: Tree, weights: Map<NodeId, Weight>) -> Tree {
  children = tree.children.map(child => weighed(child, weights))
  Tree { ..tree, weight: weights.get(tree.id) else tree.weight, children }
}
