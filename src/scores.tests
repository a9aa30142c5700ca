fn leaf(weight: Weight, progress: Percent) -> Tree { Tree { id: 0, weight, progress } }

fn group(weight: Weight, take children: List<Tree>) -> Tree { Tree { id: 0, weight, children } }

test "a score is the weighted mean of the level below" {
  roads = group(3, [leaf(1, 100), leaf(3, 20)])
  rail = group(1, [leaf(0.5, 80)])
  expect roads.score() == 40
  expect group(1, [roads, rail]).score() == 50
}

test "an empty node scores 0 and counts, unless its weight is 0" {
  expect group(1, [leaf(1, 80), group(1, [])]).score() == 40
  expect group(1, [leaf(1, 80), group(0, [])]).score() == 80
  expect group(1, [leaf(0, 80)]).score() == 0
}

test "a score is rounded down" {
  expect group(1, [leaf(2, 100), leaf(1, 0)]).score() == 66.666666
  expect group(1, [leaf(1_000_000_000, 100), leaf(0.0001, 99.999999)]).score() == 99.999999
}

test "the largest weights don't overflow" {
  expect group(1, List.filled(100_000, leaf(1_000_000_000, 100))).score() == 100
}
