// Says how much of each part of a breakdown is due to each project, program or objective.
import ./breakdown { with_progress, with_weights }
import ./comparing { Comparison }
import ./edits { Revision }
import ./nodes { Node, NodeId }
import ./scores { Points, Tree }
import ./state { State }
import ./steps

pub data Parts { work: Points = 0, weights: Points = 0, reorganization: Points = 0 }

// What's below the compared node at each of the two revisions.
pub data Below { at_from: Set<NodeId>, at_to: Set<NodeId> }

pub fn Below.new(compared: Comparison) -> Below {
  Below {
    at_from: Set.of(compared.before.descendants()),
    at_to: Set.of(compared.after.descendants()),
  }
}

// Each row's parts by its id, unless they're all 0. The rows go down to `height` levels below the
// node's children.
pub fn find(state: State, compared: Comparison, below: Below, height: Size) -> Map<NodeId, Parts> {
  Comparison { to, before, after, progress, weights, .. } = compared
  var rows = Map<NodeId, Parts>()

  worked = with_progress(before, progress)
  for step in steps.between(before, worked, height, Map(), tree => with_progress(tree, progress)) {
    rows.get_or_insert(step.row.id, Parts {}).work += step.amount
  }

  reweighted = with_weights(worked, weights)
  for step in steps.between(
    worked,
    reweighted,
    height,
    Map(),
    tree => with_weights(tree, weights),
  ) {
    rows.get_or_insert(step.row.id, Parts {}).weights += step.amount
  }

  // A program that's leaving counts until its own step, so it isn't enough to look in `after`.
  wholes = wholes_of_parts(state, below, to)
  reorganized = steps.between(reweighted, after, height, wholes, tree => {
    without_outsiders(state.tree_at(tree.id, to) else panic("nothing is deleted"), below)
  })

  for step in reorganized {
    rows.get_or_insert(step.row.id, Parts {}).reorganization += step.amount
  }

  rows.retain((_, parts) => parts != Parts {})
  rows
}

// Anything that's below the node at neither revision plays no part.
fn without_outsiders(tree: Tree, below: Below) -> Tree {
  children = tree.children.filter_map(child => {
    if not below.at_from.has(child.id) and not below.at_to.has(child.id) { return none }
    some(without_outsiders(child, below))
  })

  Tree { id: tree.id, weight: tree.weight, progress: tree.progress, children }
}

// Maps each part, and each part of a part, to the project that it was in at `from`.
fn wholes_of_parts(state: State, below: Below, to: Revision) -> Map<NodeId, NodeId> {
  var wholes = Map<NodeId, NodeId>()
  for whole in below.at_from.difference(below.at_to) {
    var unvisited: List<NodeId> = [whole]
    while unvisited.pop() is some(id) {
      node = state.node_at(id, to) else panic("nothing is deleted")
      for part in node.parts { wholes[part] = whole }
      unvisited.extend(node.parts)
    }
  }

  wholes
}

pub type Status = divided | added | moved_in | moved_out | moved | stayed

// `was` and `node` are the row's node at `from` and at `to`.
pub fn status(id: NodeId, was: Node?, node: Node, below: Below) -> Status {
  if node.is_divided() { return :divided }
  earlier = was else return :added
  if not below.at_from.has(id) { return :moved_in }
  if not below.at_to.has(id) { return :moved_out }
  if earlier.parent != node.parent { :moved } else { :stayed }
}
