// Rolls milestones' progress up into a score at every level.
import ./nodes { NodeId, Weight }

// Percentage points, as in the difference between two scores.
pub type Points = Decimal(6)
pub type Percent = Points where 0 <= it <= 100

// A node and all that's below it. Only a milestone has progress of its own, so any other node
// without children scores 0.
pub data Tree { id: NodeId, weight: Weight, progress: Percent = 0, children: List<Tree> = [] }

pub fn Tree.score(self) -> Percent {
  if @children.is_empty() { return @progress }
  weighted_mean(@children.map(child => Share { weight: child.weight, score: child.score() }))
}

pub fn Tree.descendants(self) -> List<NodeId> {
  @children.flat_map(child => child.descendants() + [child.id])
}

data Share { weight: Weight, score: Percent }

// This rounds down, so that nothing shows 100 while some work that counts is left.
fn weighted_mean(shares: [Share]) -> Percent {
  var earned: i128 = 0, total: i128 = 0
  for share in shares {
    earned += i128(share.weight.units) * share.score.units
    total += share.weight.units
  }

  if total == 0 { 0 } else { Percent.units(Int(earned / total)) }
}
