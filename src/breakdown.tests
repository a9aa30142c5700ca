fn leaf(id: NodeId, weight: Weight, progress: Percent) -> Tree { Tree { id, weight, progress } }

fn group(take children: List<Tree>) -> Tree { Tree { id: 0, weight: 1, children } }

test "work is measured at the old weights, and weights in the old tree" {
  before = group([leaf(1, 1, 20), leaf(2, 1, 0)])
  after = group([leaf(1, 3, 60), leaf(2, 1, 0), leaf(3, 4, 100)])

  // The score goes from 10 to 30 by work, to 45 by the weight, and to 72.5 by the newcomer.
  expect between(before, Map.of_pairs([(1, 60)]), Map.of_pairs([(1, 3)]), after)
    == Breakdown { before: 10, after: 72.5, work: 20, weights: 15, reorganization: 27.5 }
}

test "the parts add up when every score is rounded" {
  before = group([leaf(1, 1, 100), leaf(2, 2, 0)])
  after = group([leaf(1, 5, 100), leaf(2, 2, 50), leaf(3, 2, 0)])
  expect between(before, Map.of_pairs([(2, 50)]), Map.of_pairs([(1, 5)]), after) == Breakdown {
    before: 33.333333,
    after: 66.666666,
    work: 33.333333,
    weights: 19.047619,
    reorganization: -19.047619,
  }
}

test "dropping a project that's behind raises the score, and isn't work" {
  expect between(group([leaf(1, 1, 80), leaf(2, 1, 0)]), Map(), Map(), group([leaf(1, 1, 80)]))
    == Breakdown { before: 40, after: 80, work: 0, weights: 0, reorganization: 40 }
}
