import ./nodes { Weight }
import ./scores { Percent }

fn leaf(id: NodeId, weight: Weight, progress: Percent) -> Tree { Tree { id, weight, progress } }

fn group(id: NodeId, take children: List<Tree>) -> Tree { Tree { id, weight: 1, children } }

// Each row's id and amount, where no group leaves the top node.
fn amounts(
  before: Tree,
  after: Tree,
  height: Size = 0,
  wholes: Map<NodeId, NodeId> = Map(),
) -> List<(NodeId, Points)> {
  steps = between(before, after, height, wholes, was => {
    after.children.first_where(child => child.id == was.id) else panic("no group leaves")
  })

  steps.map(step => (step.turn.id, step.amount))
}

test "the lowest id goes first, and rounding leaves nothing over" {
  before = group(0, [leaf(2, 1, 0), leaf(1, 2, 0)])
  after = group(0, [leaf(2, 1, 100), leaf(1, 2, 100)])
  expect amounts(before, after) == [(1, 66.666666), (2, 33.333334)]
}

test "a node that has lost all of its weight scores 0 until more arrives" {
  expect amounts(group(0, [leaf(1, 1, 80)]), group(0, [leaf(2, 0, 50), leaf(3, 1, 30)]))
    == [(1, -80), (2, 0), (3, 30)]
}

test "a move is one step, and a new group brings its children with it" {
  before = group(0, [group(1, [leaf(4, 1, 60), leaf(5, 1, 20)]), group(2, [])])
  after =
    group(0, [group(1, [leaf(4, 1, 60)]), group(2, [leaf(5, 1, 20)]), group(3, [leaf(6, 1, 10)])])

  expect amounts(before, after, height: 1) == [(4, 0), (5, 20), (1, 0), (2, 0), (3, -10)]
}

test "a whole is replaced by its parts in one step" {
  before = group(0, [leaf(1, 2, 50), leaf(2, 2, 0)])
  after = group(0, [leaf(3, 1.5, 100), leaf(4, 0.5, 0)])
  expect amounts(before, after, wholes: Map.of_pairs([(3, 1), (4, 1)])) == [(1, 12.5), (2, 37.5)]
}

test "the largest weights don't overflow" {
  before = group(0, List.filled_by(100_000, id => leaf(id, 1_000_000_000, 0)))
  after = group(0, List.filled_by(100_000, id => leaf(id, 1_000_000_000, 100)))
  expect amounts(before, after) == List.filled_by<(NodeId, Points)>(100_000, id => (id, 0.001))
}
