// What the model expects of explanations and contributions.
import ../scores { Points }
import ./plain { Item, Model, Snapshot, all_ids, is_under, milestone_depth, score }

// The work, weights and reorganization of an explanation.
pub fn expected_parts(model: Model, id: Int, from: Int, to: Int) -> List<Points> {
  (a, b) = (model.past[from], model.past[to])
  steps = [score(a, a, a, id), score(a, a, b, id), score(a, b, b, id), score(b, b, b, id)]
  [1, 2, 3].map(i => Points.units(steps[i] - steps[i - 1]))
}

// The revisions that an explanation lists under each of those.
pub fn expected_causes(model: Model, top: Int, from: Int, to: Int) -> List<List<Int>> {
  var lists: List<List<Int>> = [[], [], []]
  for revision in min(from, to) + 1..=max(from, to) {
    for id, item in model.past[revision] {
      was = model.past[revision - 1].get(id)
      at_start = is_under(model.past[from], id, top) or (id == top and id < model.past[from].size)
      at_end = is_under(model.past[to], id, top) or id == top
      if item.progress != (was?.progress else 0) and (at_start or at_end) {
        lists[if at_start { 0 } else { 2 }].push_unique(revision)
      }

      if item.weight != was?.weight
          and id != top
          and id < model.past[to].size
          and (at_start or at_end) {
        lists[if at_start { 1 } else { 2 }].push_unique(revision)
      }

      was_here =
        is_under(model.past[revision - 1], id, top) or is_under(model.past[revision], id, top)
      if item.parent != was?.parent and was_here { lists[2].push_unique(revision) }
    }
  }

  lists
}

pub const levels = ["ministry", "objective", "program", "project"]
pub const amount_names = ["work", "weights", "reorganization", "change"]

// The amounts are in the order of `amount_names`.
pub data Row { id: Int, name: Text, level: Text, status: Text, amounts: List<Points> }

// Whether a project is the whole, or came from it by any number of divisions.
fn comes_from(model: Model, id: Int, whole: Int) -> Bool {
  id == whole or (model.wholes.get(id) is some(source) and comes_from(model, source, whole))
}

fn status(a: Snapshot, b: Snapshot, id: Int, top: Int) -> Str {
  if b[id].parent is none { return "divided" }
  if id >= a.size { return "added" }
  if not is_under(a, id, top) { return "moved_in" }
  if not is_under(b, id, top) { return "moved_out" }
  if a[id].parent != b[id].parent { "moved" } else { "stayed" }
}

// Takes one row's step at a time, and scores the whole tree again after each.
pub fn expected_rows(model: Model, top: Int, from: Int, to: Int, by: Int) -> List<Row> {
  (a, b) = (model.past[from], model.past[to])
  below = all_ids(b).filter(id => is_under(a, id, top) or is_under(b, id, top))
  end = all_ids(b)
    .map(id => Item { ..b[id], parent: if below.has(id) { b[id].parent } else { none } })
  ids = below.filter(id => {
    b[id].depth <= by
      and not below.any(
        whole => whole != id and is_under(a, whole, top) and comes_from(model, id, whole)
      )
  })

  // A node at the level `by` is treated as a milestone, whose progress is its score.
  var tree = all_ids(b).map(id => Item {
    ..(a.get(id) else b[id]),
    parent: if is_under(a, id, top) { a[id].parent } else { none },
    depth: if b[id].depth == by { milestone_depth } else { b[id].depth },
    progress: Points.units(score(a, a, a, id)),
  })

  var rows = ids.map(id => {
    Row {
      id,
      name: b[id].name,
      level: levels[b[id].depth],
      status: status(a, b, id, top),
      amounts: [],
    }
  })

  rows.sort_by(row => (-b[row.id].depth, row.id))
  for part in amount_names[..3] {
    for edit row in rows {
      was = score(tree, tree, tree, top)
      match part {
        "work" => tree[row.id].progress = Points.units(score(a, a, b, row.id))
        "weights" => {
          tree[row.id].progress = Points.units(score(a, b, b, row.id))
          tree[row.id].weight = b[row.id].weight
        }
        else => for id in below.filter(each => comes_from(model, each, row.id)) {
          tree[id].progress = Points.units(score(end, end, end, id))
          (tree[id].parent, tree[id].weight) = (b[id].parent, b[id].weight)
        }
      }

      row.amounts.push(Points.units(score(tree, tree, tree, top) - was))
    }
  }

  rows.retain(row => row.amounts.any(amount => amount != 0))
  rows.map(row => Row { ..row, amounts: row.amounts + [row.amounts.sum()] })
}
