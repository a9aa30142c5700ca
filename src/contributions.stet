// Says how much of the work, weights and reorganization is due to each project, program or
// objective.
import ./breakdown { progressed, weighed, with_progress, with_weights }
import ./comparing { Comparison }
import ./edits { Revision }
import ./nodes { Node, NodeId }
import ./scores { Points, Tree }
import ./state { State }
import ./steps { Step }

// A row's amounts, or a total of them. `change` is the sum of the other three.
pub data Amounts { work: Points, weights: Points, reorganization: Points, change: Points }

pub fn Amounts.new(work: Points = 0, weights: Points = 0, reorganization: Points = 0) -> Amounts {
  Amounts { work, weights, reorganization, change: work + weights + reorganization }
}

fn Amounts.add(edit self, work: Points = 0, weights: Points = 0, reorganization: Points = 0) {
  self = Amounts(@work + work, @weights + weights, @reorganization + reorganization)
}

// What's below the compared node at each of the two revisions.
pub data Below { at_from: Set<NodeId>, at_to: Set<NodeId> }

pub fn Below.new(compared: Comparison) -> Below {
  Below {
    at_from: Set.of(compared.before.descendants()),
    at_to: Set.of(compared.after.descendants()),
  }
}

// Each row's amounts by its id, unless they're all 0. The rows go down to `height` levels below the
// node's children.
pub fn find(
  state: State,
  compared: Comparison,
  below: Below,
  height: Size,
) -> Map<NodeId, Amounts> {
  claim if compared.has_no_own_progress() {
    with_work = progressed(compared.before, compared.progress)
    (start, end) = (compared.before.exact_score(), compared.after.exact_score())
    after_work = with_work.exact_score()
    after_weights = weighed(with_work, compared.weights).exact_score()
    exact_totals(result) == (after_work - start, after_weights - after_work, end - after_weights)
  }

  Comparison { to, before, after, progress, weights, .. } = compared
  worked = with_progress(before, progress)
  reweighted = with_weights(worked, weights)
  by_row(
    steps.between(before, worked, height, Map(), tree => with_progress(tree, progress)),
    steps.between(worked, reweighted, height, Map(), tree => with_weights(tree, weights)),
    steps.between(reweighted, after, height, wholes_of_parts(state, below, to), tree => {
      // A program that's leaving counts until its own step, so it isn't enough to look in `after`.
      without_outsiders(state.tree_at(tree.id, to) else panic("nothing is deleted"), below)
    }),
  )
}

fn by_row(work: [Step], weights: [Step], reorganization: [Step]) -> Map<NodeId, Amounts> {
  claim exact_totals(result)
    == (exact_total(work), exact_total(weights), exact_total(reorganization))

  var rows = Map<NodeId, Amounts>()
  for at, step in work {
    invariant exact_totals(rows) == (exact_total(work[..at]), 0, 0)

    rows.get_or_insert(step.turn.id, Amounts()).add(work: step.amount)
  }

  for at, step in weights {
    invariant exact_totals(rows) == (exact_total(work), exact_total(weights[..at]), 0)

    rows.get_or_insert(step.turn.id, Amounts()).add(weights: step.amount)
  }

  for at, step in reorganization {
    invariant exact_totals(rows)
      == (exact_total(work), exact_total(weights), exact_total(reorganization[..at]))

    rows.get_or_insert(step.turn.id, Amounts()).add(reorganization: step.amount)
  }

  rows.retain((_, amounts) => amounts != Amounts())
  rows
}

// These two are in millionths of a point.
spec fn exact_total(taken: [Step]) -> Int { taken.sum(step => step.amount.units) }

pub spec fn exact_totals(rows: Map<NodeId, Amounts>) -> (Int, Int, Int) {
  (
    rows.values().sum(row => row.work.units),
    rows.values().sum(row => row.weights.units),
    rows.values().sum(row => row.reorganization.units),
  )
}

// Anything that's below the node at neither revision is ignored.
fn without_outsiders(tree: Tree, below: Below) -> Tree {
  children = tree.children.filter_map(child => {
    if not below.at_from.has(child.id) and not below.at_to.has(child.id) { return none }
    some(without_outsiders(child, below))
  })

  Tree { id: tree.id, weight: tree.weight, progress: tree.progress, children }
}

// Maps each part of a divided project, and each part of a part, to the project as it was at `from`.
fn wholes_of_parts(state: State, below: Below, to: Revision) -> Map<NodeId, NodeId> {
  var wholes = Map<NodeId, NodeId>()
  for whole in below.at_from.difference(below.at_to) {
    var unvisited: List<NodeId> = [whole]
    while unvisited.pop() is some(id) {
      node = state.node_at(id, to) else panic("nothing is deleted")
      for part in node.parts { wholes[part] = whole }
      unvisited.extend(node.parts)
    }
  }

  wholes
}

pub type Status = divided | added | moved_in | moved_out | moved | stayed

// `was` and `node` are the row's node at `from` and at `to`.
pub fn status(id: NodeId, was: Node?, node: Node, below: Below) -> Status {
  if node.is_divided() { return :divided }
  earlier = was else return :added
  if not below.at_from.has(id) { return :moved_in }
  if not below.at_to.has(id) { return :moved_out }
  if earlier.parent != node.parent { :moved } else { :stayed }
}
