// Shares out the change in a tree's score, by changing the tree one row at a time.
import ./nodes { NodeId }
import ./scores { Points, Tree }

// `height` is 0 for a row that stands for everything under it, and one more for each level above.
// Rows take their steps in this type's order.
pub data Row { height: Int, id: NodeId }
pub Row is Ordered

// How far a row's step moves a score.
pub data Step { row: Row, amount: Points }

// The steps that turn `before` into `after`, in order. Their children are the rows at `height`.
//
// `wholes` gives the row of any node that isn't its own. `changed` gives a subtree of `before` as
// it is once all of the rows inside it have taken their steps, wherever it ends up.
pub fn between(
  before: Tree,
  after: Tree,
  height: Size,
  wholes: Map<NodeId, NodeId>,
  changed: fn(Tree) -> Tree,
) -> List<Step> {
  // In its own step, each child is taken out as it was and put in as it will be. That covers one
  // that arrives, leaves or changes, and cancels out for one that doesn't.
  var start = Sums {}, shifts = Map<Row, Sums>()
  for child in before.children {
    weight = i128(child.weight.units)
    var earned = weight * child.score().units
    start.add(Sums { weight, earned })
    if height > 0 {
      for step in between(child, changed(child), height - 1, wholes, changed) {
        gain = weight * step.amount.units
        shifts.get_or_insert(step.row, Sums {}).add(Sums { earned: gain })
        earned += gain
      }
    }

    row = Row { height, id: child.id }
    shifts.get_or_insert(row, Sums {}).add(Sums { weight: -weight, earned: -earned })
  }

  for child in after.children {
    weight = i128(child.weight.units)
    row = Row { height, id: wholes.get(child.id) else child.id }
    shifts.get_or_insert(row, Sums {}).add(Sums { weight, earned: weight * child.score().units })
  }

  apply_in_order(start, shifts)
}

// The two sums that make a weighted mean, or how far a step shifts them. Keeping these lets a step
// cost the same however many siblings its row has.
data Sums { weight: i128 = 0, earned: i128 = 0 }

fn Sums.add(edit self, shift: Sums) {
  @weight += shift.weight
  @earned += shift.earned
}

fn Sums.mean(self) -> Points {
  if @weight == 0 { 0 } else { Points.units(Int(@earned / @weight)) }
}

// Each amount is the difference between two scores that have already been rounded, which is why
// nothing is left over.
fn apply_in_order(start: Sums, shifts: Map<Row, Sums>) -> List<Step> {
  var sums = start, steps = List<Step>()
  for shift in shifts.entry_list().sorted_by(entry => entry.key) {
    was = sums.mean()
    sums.add(shift.value)
    steps.push(Step { row: shift.key, amount: sums.mean() - was })
  }

  steps
}
