// Runs generated edits on the real server and on a plain model, which keeps a whole copy of the
// tree for each revision. The model is written from SPEC.md and NOTES.md, and shares no code.
import json
import sim
import server/scenarios
import ./office { Office, edits_of, first_plan, parts_of, points_at, set_up, with_server }
import ./scores { Points }

// A node's id is its position in a Snapshot.
data Item { depth: Int, parent: Int?, weight: Int, progress: Int = 0, dated: (Int, Int) = (0, 0) }
type Snapshot = List<Item>
data Waiting { id: Int, milestone: Int, progress: Int, day: Int }
type Model { now: Snapshot = [], past: List<Snapshot> = [], waiting: List<Waiting> = [] }

const project = 3
const milestone = 4

fn all_ids(items: Snapshot) -> List<Int> { List.filled_by(items.size, id => id) }

fn children(items: Snapshot, id: Int) -> List<Int> {
  all_ids(items).filter(each => items[each].parent == id)
}

fn is_under(items: Snapshot, id: Int, top: Int) -> Bool {
  parent = items.get(id)?.parent else return false
  parent == top or is_under(items, parent, top)
}

// In millionths of a point, taking the shape, the weights and the progress from three snapshots.
fn score(shape: Snapshot, weights: Snapshot, progress: Snapshot, id: Int) -> Int {
  item = shape.get(id) else return 0
  if item.depth == milestone { return (progress.get(id)?.progress else 0) * 1_000_000 }
  var earned = 0, total = 0
  for child in children(shape, id) {
    weight = weights.get(child)?.weight else shape[child].weight
    earned += weight * score(shape, weights, progress, child)
    total += weight
  }

  if total == 0 { 0 } else { earned / total }
}

fn Model.parts(self, id: Int, from: Int, to: Int) -> List<Points> {
  (a, b) = (@past[from], @past[to])
  steps = [score(a, a, a, id), score(a, a, b, id), score(a, b, b, id), score(b, b, b, id)]
  [1, 2, 3].map(i => Points.units(steps[i] - steps[i - 1]))
}

fn Model.causes(self, top: Int, from: Int, to: Int) -> List<List<Int>> {
  var lists: List<List<Int>> = [[], [], []]
  for revision in min(from, to) + 1..=max(from, to) {
    for id, item in @past[revision] {
      was = @past[revision - 1].get(id)
      at_start = is_under(@past[from], id, top) or (id == top and id < @past[from].size)
      at_end = is_under(@past[to], id, top) or id == top
      if item.progress != (was?.progress else 0) and (at_start or at_end) {
        lists[if at_start { 0 } else { 2 }].push_unique(revision)
      }

      if item.weight != was?.weight and id != top and id < @past[to].size and (at_start or at_end) {
        lists[if at_start { 1 } else { 2 }].push_unique(revision)
      }

      was_here = is_under(@past[revision - 1], id, top) or is_under(@past[revision], id, top)
      if item.parent != was?.parent and was_here { lists[2].push_unique(revision) }
    }
  }

  lists
}

fn Model.save(edit self) { @past.push(@now) }

fn Model.apply(edit self, report: Waiting) -> Str {
  if @now[report.milestone].dated > (report.day, report.id) { return "superseded" }
  @now[report.milestone].progress = report.progress
  @now[report.milestone].dated = (report.day, report.id)
  "applied"
}

// Chooses a node at this depth that's still in the tree.
fn Model.pick(self, depth: Int) -> Int {
  ids = all_ids(@now).filter(id => {
    @now[id].depth == depth and (id == 0 or @now[id].parent is not none)
  })

  ids[Sim.below(ids.size)]
}

fn sample_plan() -> Model {
  var model = Model { now: [Item { depth: 0, parent: none, weight: 1 }] }
  model.save()
  for parent in [0, 1, 2, 3, 3, 2, 6, 1, 8, 9] {
    weight = if model.now.size == office.highway { 3 } else { 1 }
    model.now.push(Item { depth: model.now[parent].depth + 1, parent, weight })
    model.save()
  }

  model
}

fn add(edit model: Model, staff: Office) {
  depth = 1 + Sim.below(4)
  (parent, weight) = (model.pick(depth - 1), Sim.below(8))
  id = if depth == project {
    office.add_project(staff.pia, parent, "New", weight, "lena")
  } else {
    office.add(staff.pia, parent, "New", weight)
  }

  expect id == model.now.size
  model.now.push(Item { depth, parent, weight })
  model.save()
}

// The planner may be looking at an old revision.
fn replan(edit model: Model, staff: Office, is_move: Bool) {
  depth = if is_move { 2 + Sim.below(2) } else { 1 + Sim.below(4) }
  id = model.pick(depth)
  based_on = max(model.past.size - 1 - Sim.below(4), 0)
  (parent, weight) = (model.pick(depth - 1), Sim.below(8))
  (reply, wanted) = if is_move {
    (office.move(staff.pia, id, parent, based_on), Item { ..model.now[id], parent })
  } else {
    (office.reweight(staff.pia, id, weight, based_on), Item { ..model.now[id], weight })
  }

  seen = model.past[based_on].get(id) else {
    expect reply.status() == 400
    return
  }

  current = copy model.now[id]
  is_stale = if is_move { seen.parent != current.parent } else { seen.weight != current.weight }
  expect reply.status() == if is_stale and wanted != current { 409 } else { 200 }
  if is_stale or wanted == current { return }
  model.now[id] = wanted
  model.save()
}

fn divide(edit model: Model, staff: Office) {
  id = model.pick(project)
  (whole, held) = (copy model.now[id], children(model.now, id))
  if held.size < 2 { return }
  (cut, share) = (1 + Sim.below(held.size - 1), Sim.below(whole.weight + 1))

  var parts = List<Text>()
  for (weight, ids) in [(share, copy held[..cut]), (whole.weight - share, copy held[cut..])] {
    parts.push(
      json.object().put("name", "Part").put("weight", weight).put("milestones", ids).finish()
    )
    for each in ids { model.now[each].parent = model.now.size }
    model.now.push(Item { ..whole, weight })
  }

  expect staff.pia.post("/nodes/{id}/divide", "\{\"parts\":[{parts.join(",")}]}").status() == 201
  model.now[id].parent = none
  model.save()
}

// The lead sends it to the project that had the milestone at some revision, perhaps long ago.
fn report(edit model: Model, staff: Office) {
  id = model.pick(milestone)
  homes = model.past.filter_map(items => items.get(id)?.parent)
  home = homes[Sim.below(homes.size)]
  sent = Waiting {
    id: model.past.size,
    milestone: id,
    progress: Sim.below(101),
    day: 1 + Sim.below(3),
  }

  is_lenas = staff.eve.get("/nodes/{home}?depth=0").text_at("node.lead.name") == "lena"
  reply =
    office.report(if is_lenas { staff.lena } else { staff.leo }, home, id, sent.progress, sent.day)
  if model.now[home].parent is none {
    expect reply.text_at("status") == "waiting"
    model.waiting.push(sent)
  } else {
    expect reply.text_at("status") == model.apply(sent)
  }

  model.save()
}

fn settle(edit model: Model, staff: Office, accepts: Bool) {
  if model.waiting.is_empty() { return }
  held = model.waiting.remove(Sim.below(model.waiting.size))
  reply = office.decide(staff.pia, held.id, if accepts { "accept" } else { "reject" })
  expect reply.text_at("status") == if accepts { model.apply(held) } else { "rejected" }
  model.save()
}

fn check_explanation(model: Model, staff: Office, id: Int, from: Int, to: Int) {
  reply = staff.eve.get("/nodes/{id}/explanation?from={from}&to={to}")
  if id >= model.past[max(from, to)].size {
    expect reply.status() == 404
    return
  }

  (parts, listed) = (parts_of(reply), edits_of(reply))
  expect parts == model.parts(id, from, to)
  expect listed == model.causes(id, from, to)

  // These would hold however the model had defined the parts.
  expect parts.sum() == shown_score(staff, id, to) - shown_score(staff, id, from)
  for i, part in parts { expect part == 0 or not listed[i].is_empty() }
  for i in 0..listed[0].size {
    expect reply.text_at("work.edits.{i}.edit.status") == "applied"
  }
}

fn shown_score(staff: Office, id: Int, revision: Int) -> Points {
  reply = staff.eve.get("/nodes/{id}?depth=0&revision={revision}")
  if reply.status() == 404 { 0 } else { points_at(reply, "node.score") }
}

type Action = add | move | reweight | divide | report | accept | reject
type Round = List<Action> where it.size <= 10

test "the server agrees with a plain model" (rounds: [Round; 4]) with scenarios {
  set_time_limit(3m)
  with_server(() => {
    staff = set_up()
    var model = sample_plan()
    for action in rounds.flat_map(round => round + [:report]) {
      match action {
        :add => add(edit model, staff)
        :move | :reweight => replan(edit model, staff, is_move: action is :move)
        :divide => divide(edit model, staff)
        :report => report(edit model, staff)
        :accept | :reject => settle(edit model, staff, accepts: action is :accept)
      }
    }

    latest = model.past.size - 1
    expect staff.eve.get("/reports?status=waiting").int_at("reports.size") == model.waiting.size
    for id in 0..model.now.size {
      check_explanation(model, staff, id, first_plan, latest)
      check_explanation(model, staff, id, Sim.below(latest + 1), Sim.below(latest + 1))
    }
  })
}
