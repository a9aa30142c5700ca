// Shares out the change in a tree's score, by changing the tree one row at a time.
import ./nodes { NodeId }
import ./scores { Points, Tree }

// When the row `id` takes its step, which is in this type's order. `height` is 0 for a row that
// stands for everything under it, and one more for each level above.
pub data Turn { height: Int, id: NodeId }
pub Turn is Ordered

// How far a row's step moves a score.
pub data Step { turn: Turn, amount: Points }

// The steps that turn `before` into `after`, in order. Their children are the rows at `height`.
//
// `wholes` gives the row of any node that isn't its own. `changed` gives a subtree of `before` as
// it is once all of the rows inside it have taken their steps, wherever it ends up.
pub fn between(
  before: Tree,
  after: Tree,
  height: Size,
  wholes: Map<NodeId, NodeId>,
  changed: fn(Tree) -> Tree,
) -> List<Step> {
  claim if before.progress == 0 and after.progress == 0 {
    result.sum(step => step.amount.units) == after.exact_score() - before.exact_score()
  }

  // In its own step, each child is taken out as it was and put in as it will be. That covers one
  // that arrives, leaves or changes, and cancels out for one that doesn't.
  var start = Sums {}, shifts = Map<Turn, Sums>()
  for at, child in before.children {
    invariant start.weight == before.children[..at].sum(done => done.weight.units)
    invariant start.earned
      == before.children[..at].sum(done => done.weight.units * done.exact_score())
    invariant shifts.values().sum(shift => shift.weight) == -start.weight
    invariant shifts.values().sum(shift => shift.earned) == -start.earned

    weight = i128(child.weight.units)
    var earned = weight * child.score().units
    start.add(Sums { weight, earned })
    if height > 0 {
      for step in between(child, changed(child), height - 1, wholes, changed) {
        invariant shifts.values().sum(shift => shift.weight) == weight - start.weight
        invariant shifts.values().sum(shift => shift.earned) == earned - start.earned

        gain = weight * step.amount.units
        shifts.get_or_insert(step.turn, Sums {}).add(Sums { earned: gain })
        earned += gain
      }
    }

    turn = Turn { height, id: child.id }
    shifts.get_or_insert(turn, Sums {}).add(Sums { weight: -weight, earned: -earned })
  }

  for at, child in after.children {
    invariant start.weight + shifts.values().sum(shift => shift.weight)
      == after.children[..at].sum(done => done.weight.units)
    invariant start.earned + shifts.values().sum(shift => shift.earned)
      == after.children[..at].sum(done => done.weight.units * done.exact_score())

    weight = i128(child.weight.units)
    turn = Turn { height, id: wholes.get(child.id) else child.id }
    shifts.get_or_insert(turn, Sums {}).add(Sums { weight, earned: weight * child.score().units })
  }

  apply_in_order(start, shifts)
}

// The two sums that make a weighted mean, or how far a step shifts them. Keeping these lets a step
// cost the same however many siblings its row has.
data Sums { weight: i128 = 0, earned: i128 = 0 }

fn Sums.add(edit self, shift: Sums) {
  @weight += shift.weight
  @earned += shift.earned
}

fn Sums.mean(self) -> Points {
  if @weight == 0 { 0 } else { Points.units(Int(@earned / @weight)) }
}

spec fn exact_mean(weight: Int, earned: Int) -> Int {
  if weight == 0 { 0 } else { earned / weight }
}

// Each amount is the difference between two scores that have already been rounded, which is why
// nothing is left over.
fn apply_in_order(start: Sums, shifts: Map<Turn, Sums>) -> List<Step> {
  spec weight = start.weight + shifts.values().sum(shift => shift.weight)
  spec earned = start.earned + shifts.values().sum(shift => shift.earned)
  claim result.sum(step => step.amount.units)
    == exact_mean(weight, earned) - exact_mean(start.weight, start.earned)

  var sums = start, steps = List<Step>()
  in_order = shifts.entry_list().sorted_by(entry => entry.key)
  for at, shift in in_order {
    invariant sums.weight == start.weight + in_order[..at].sum(done => done.value.weight)
    invariant sums.earned == start.earned + in_order[..at].sum(done => done.value.earned)
    invariant steps.sum(step => step.amount.units)
      == exact_mean(sums.weight, sums.earned) - exact_mean(start.weight, start.earned)

    was = sums.mean()
    sums.add(shift.value)
    steps.push(Step { turn: shift.key, amount: sums.mean() - was })
  }

  steps
}
