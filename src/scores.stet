// Rolls milestones' progress up into a score at every level.
import ./nodes { NodeId, Weight }

// Percentage points, as in the difference between two scores.
pub type Points = Decimal(6)
pub type Percent = Points where 0 <= it <= 100

// A node and all that's below it. Only a milestone has progress of its own, so any other node
// without children scores 0.
pub data Tree { id: NodeId, weight: Weight, progress: Percent = 0, children: List<Tree> = [] }

pub fn Tree.score(self) -> Percent {
  claim result.units == @exact_score()

  if @children.is_empty() { return @progress }
  shares = @children.map(child => Share { weight: child.weight, score: child.score() })
  prove every i, share in shares {
    share.weight == @children[i].weight and share.score.units == @children[i].exact_score()
  }

  weighted_mean(shares)
}

// In millionths of a point.
pub spec fn Tree.exact_score(self) -> Int {
  if @children.size == 0 { return @progress.units }
  total = @children.sum(child => child.weight.units)
  earned = @children.sum(child => child.weight.units * child.exact_score())
  if total == 0 { 0 } else { earned / total }
}

pub fn Tree.descendants(self) -> List<NodeId> {
  claim every id: NodeId { result.has(id) == @has_below(id) }

  @children.flat_map(child => child.descendants() + [child.id])
}

pub spec fn Tree.has_below(self, id: NodeId) -> Bool {
  any child in @children { child.id == id or child.has_below(id) }
}

data Share { weight: Weight, score: Percent }

// This rounds down, so that nothing shows 100 while some work that counts is left.
fn weighted_mean(shares: [Share]) -> Percent {
  spec all_weight = shares.sum(share => share.weight.units)
  spec all_earned = shares.sum(share => share.weight.units * share.score.units)
  claim result.units == if all_weight == 0 { 0 } else { all_earned / all_weight }
  claim if result == 100 {
    every share in shares { share.weight == 0 or share.score == 100 }
  }

  var earned: i128 = 0, total: i128 = 0
  for at, share in shares {
    invariant total == shares[..at].sum(each => each.weight.units)
    invariant earned == shares[..at].sum(each => each.weight.units * each.score.units)
    invariant if earned == total * 100_000_000 {
      every each in shares[..at] { each.weight == 0 or each.score == 100 }
    }

    earned += i128(share.weight.units) * share.score.units
    total += share.weight.units
  }

  if total == 0 { 0 } else { Percent.units(Int(earned / total)) }
}
