// Puts the rows of contributions in order, and adds them up.
import ./contributions { Amounts }
import ./nodes { NodeId }
import ./scores { Points }

pub data Row { id: NodeId, amounts: Amounts }

// The amount that rows are ranked by.
pub type Sort = change | work | weights | reorganization

fn Sort.amount_in(self, amounts: Amounts) -> Points {
  match self {
    :change => amounts.change
    :work => amounts.work
    :weights => amounts.weights
    :reorganization => amounts.reorganization
  }
}

// The largest amount comes first, whatever its sign, and then the lowest id.
pub fn ranked(found: Map<NodeId, Amounts>, sort: Sort) -> List<Row> {
  claim exact_sums(result) == contributions.exact_totals(found)

  rows = found.entry_list().map(entry => Row { id: entry.key, amounts: entry.value })
  rows.sorted_by(row => (-sort.amount_in(row.amounts).units.abs(), row.id))
}

pub fn total_of(rows: [Row]) -> Amounts {
  claim (result.work.units, result.weights.units, result.reorganization.units) == exact_sums(rows)

  Amounts(
    work: rows.sum(row => row.amounts.work),
    weights: rows.sum(row => row.amounts.weights),
    reorganization: rows.sum(row => row.amounts.reorganization),
  )
}

pub spec fn exact_sums(rows: [Row]) -> (Int, Int, Int) {
  (
    rows.sum(row => row.amounts.work.units),
    rows.sum(row => row.amounts.weights.units),
    rows.sum(row => row.amounts.reorganization.units),
  )
}
