// Runs generated edits on the real server and on a plain model, which keeps a whole copy of the
// tree for each revision. The model is written from SPEC.md and NOTES.md, and shares no code.
import json
import sim
import server/scenarios
import ./model/actions { add, change, contest, divide, report, settle, undo }
import ./model/draws { draw_changeable, draw_node }
import ./model/plain { Item, Model, Snapshot, all_ids, children, is_under, sample_plan, score }
import ./model/plain { milestone_depth, project_depth }
import ./office { Weight, edits_of, parts_of, points_at, with_server }
import ./sample { Office, set_up_plan, bridge, first_plan, metro }
import ./scores { Points }

// The work, weights and reorganization of an explanation.
fn Model.parts(self, id: Int, from: Int, to: Int) -> List<Points> {
  (a, b) = (@past[from], @past[to])
  steps = [score(a, a, a, id), score(a, a, b, id), score(a, b, b, id), score(b, b, b, id)]
  [1, 2, 3].map(i => Points.units(steps[i] - steps[i - 1]))
}

// The revisions that an explanation lists under each of those.
fn Model.causes(self, top: Int, from: Int, to: Int) -> List<List<Int>> {
  var lists: List<List<Int>> = [[], [], []]
  for revision in min(from, to) + 1..=max(from, to) {
    for id, item in @past[revision] {
      was = @past[revision - 1].get(id)
      at_start = is_under(@past[from], id, top) or (id == top and id < @past[from].size)
      at_end = is_under(@past[to], id, top) or id == top
      if item.progress != (was?.progress else 0) and (at_start or at_end) {
        lists[if at_start { 0 } else { 2 }].push_unique(revision)
      }

      if item.weight != was?.weight and id != top and id < @past[to].size and (at_start or at_end) {
        lists[if at_start { 1 } else { 2 }].push_unique(revision)
      }

      was_here = is_under(@past[revision - 1], id, top) or is_under(@past[revision], id, top)
      if item.parent != was?.parent and was_here { lists[2].push_unique(revision) }
    }
  }

  lists
}

fn check_explanation(model: Model, staff: Office, id: Int, from: Int, to: Int) {
  reply = staff.eve.get("/nodes/{id}/explanation?from={from}&to={to}")
  if id >= model.past[max(from, to)].size {
    expect reply.status() == 404
    return
  }

  (parts, listed) = (parts_of(reply), edits_of(reply))
  expect parts == model.parts(id, from, to)
  expect listed == model.causes(id, from, to)

  // These would hold however the model had defined the parts.
  expect parts.sum() == shown_score(staff, id, to) - shown_score(staff, id, from)
  for i, part in parts { expect part == 0 or not listed[i].is_empty() }
  for i in 0..listed[0].size {
    expect reply.text_at("work.edits.{i}.edit.status") == "applied"
  }
}

// Follows `next` to the end, a few edits at a time.
fn check_pages(model: Model, staff: Office, id: Int, from: Int, to: Int) {
  limit = 1 + Sim.below(8)
  path = "/nodes/{id}/explanation?from={from}&to={to}&limit={limit}"
  (parts, causes) = (model.parts(id, from, to), model.causes(id, from, to))
  all = Set.of(causes.flat_map(listed => listed)).keys().sorted()
  var after = 0
  loop {
    reply = staff.eve.get("{path}&after={after}")
    left = all.filter(revision => revision > after)
    page = left.first_items(limit)
    expect edits_of(reply) == causes.map(listed => listed.filter(revision => page.has(revision)))
    expect parts_of(reply) == parts
    expect ["work", "weights", "reorganization"].map(part => reply.int_at("{part}.edit_count"))
      == causes.map(listed => listed.size)

    next = json.parse(reply.body).at("next").opt_int()
    expect next == if left.size > limit { page.last() } else { none }
    after = next else return
  }
}

const levels = ["ministry", "objective", "program", "project"]
const amount_names = ["work", "weights", "reorganization", "change"]

// The amounts are in the order of `amount_names`.
data Row { id: Int, name: Text, level: Text, status: Text, amounts: List<Points> }

// Whether a project is the whole, or came from it by any number of divisions.
fn Model.comes_from(self, id: Int, whole: Int) -> Bool {
  id == whole or (@wholes.get(id) is some(source) and @comes_from(source, whole))
}

fn status(a: Snapshot, b: Snapshot, id: Int, top: Int) -> Str {
  if b[id].parent is none { return "divided" }
  if id >= a.size { return "added" }
  if not is_under(a, id, top) { return "moved_in" }
  if not is_under(b, id, top) { return "moved_out" }
  if a[id].parent != b[id].parent { "moved" } else { "stayed" }
}

// Takes one row's step at a time, and scores the whole tree again after each.
fn Model.rows(self, top: Int, from: Int, to: Int, by: Int) -> List<Row> {
  (a, b) = (@past[from], @past[to])
  below = all_ids(b).filter(id => is_under(a, id, top) or is_under(b, id, top))
  end = all_ids(b)
    .map(id => Item { ..b[id], parent: if below.has(id) { b[id].parent } else { none } })
  ids = below.filter(id => {
    b[id].depth <= by
      and not below.any(whole => whole != id and is_under(a, whole, top) and @comes_from(id, whole))
  })

  // A node at the level `by` is treated as a milestone, whose progress is its score.
  var tree = all_ids(b).map(id => Item {
    ..(a.get(id) else b[id]),
    parent: if is_under(a, id, top) { a[id].parent } else { none },
    depth: if b[id].depth == by { milestone_depth } else { b[id].depth },
    progress: Points.units(score(a, a, a, id)),
  })

  var rows = ids.map(id => {
    Row {
      id,
      name: b[id].name,
      level: levels[b[id].depth],
      status: status(a, b, id, top),
      amounts: [],
    }
  })

  rows.sort_by(row => (-b[row.id].depth, row.id))
  for part in amount_names[..3] {
    for edit row in rows {
      was = score(tree, tree, tree, top)
      match part {
        "work" => tree[row.id].progress = Points.units(score(a, a, b, row.id))
        "weights" => {
          tree[row.id].progress = Points.units(score(a, b, b, row.id))
          tree[row.id].weight = b[row.id].weight
        }
        else => for id in below.filter(each => @comes_from(each, row.id)) {
          tree[id].progress = Points.units(score(end, end, end, id))
          (tree[id].parent, tree[id].weight) = (b[id].parent, b[id].weight)
        }
      }

      row.amounts.push(Points.units(score(tree, tree, tree, top) - was))
    }
  }

  rows.retain(row => row.amounts.any(amount => amount != 0))
  rows.map(row => Row { ..row, amounts: row.amounts + [row.amounts.sum()] })
}

fn amounts_in(shown: json.Node) -> List<Points> {
  amount_names.map(name => shown.at(name).decode<Points>())
}

fn rows_in(body: Str) -> List<Row> {
  json.parse(body).at("rows").items().map(shown => Row {
    id: shown.at("id").int(),
    name: shown.at("name").text(),
    level: shown.at("level").text(),
    status: shown.at("status").text(),
    amounts: amounts_in(shown),
  })
}

fn total_of(rows: [Row]) -> List<Points> {
  List.filled_by(amount_names.size, i => rows.sum(row => row.amounts[i]))
}

// Follows `next` to the end, in any of the orders.
fn check_contributions(model: Model, staff: Office, id: Int, from: Int, to: Int, by: Int) {
  (sort, limit) = (Sim.below(amount_names.size), 1 + Sim.below(8))
  query = "from={from}&to={to}&by={levels[by]}&sort={amount_names[sort]}&limit={limit}"
  path = "/nodes/{id}/contributions?{query}"
  if id >= model.past[to].size {
    expect staff.eve.get(path).status() == 404
    return
  }

  all = model.rows(id, from, to, by).sorted_by(row => (-row.amounts[sort].units.abs(), row.id))
  var after = 0, seen = 0
  loop {
    body = staff.eve.get("{path}&after={after}").body
    (shown, page) = (json.parse(body), all[seen..].first_items(limit))
    expect rows_in(body) == page and shown.at("row_count").int() == all.size
    expect amounts_in(shown.at("total")) == total_of(all)
    expect amounts_in(shown.at("others")) == total_of(all.filter(row => not page.has(row)))

    seen += page.size
    next = shown.at("next").opt_int()
    expect next == if seen < all.size { page.last()?.id } else { none }
    after = next else break
  }

  // These would hold however the model had defined the steps.
  explained = staff.eve.get("/nodes/{id}/explanation?from={from}&to={to}")
  expect total_of(all)[..3] == parts_of(explained)
  (a, b) = (model.past[from], model.past[to])
  for row in all {
    expect row.amounts[0] == 0
      or all_ids(a).any(each => is_under(a, each, row.id) and a[each].progress != b[each].progress)
  }
}

fn contributions_up_to(staff: Office, revision: Int) -> Text {
  staff.eve.get("/nodes/0/contributions?from={first_plan}&to={revision}").body
}

fn work_in(body: Str) -> Map<Int, Points> {
  Map.of(rows_in(body).filter(row => row.amounts[0] != 0), row => (row.id, row.amounts[0]))
}

// Whatever planners have done since the last look, the same progress gives each row the same work.
// `contributed` collects the root's contributions up to each revision, from when it was the latest.
fn check_work(model: Model, staff: Office, edit contributed: Map<Int, Text>) {
  body = contributions_up_to(staff, model.latest())
  if contributed.keys().last() is some(last) {
    is_same = all_ids(model.past[first_plan])
      .all(id => model.past[last][id].progress == model.now[id].progress)
    if is_same { expect work_in(body) == work_in(contributed[last]) }
  }

  contributed[model.latest()] = body
}

fn check_past_contributions(staff: Office, contributed: Map<Int, Text>) {
  for revision, body in contributed { expect contributions_up_to(staff, revision) == body }
}

fn shown_score(staff: Office, id: Int, revision: Int) -> Points {
  reply = staff.eve.get("/nodes/{id}?depth=0&revision={revision}")
  if reply.status() == 404 { 0 } else { points_at(reply, "node.score") }
}

fn check_node(items: Snapshot, id: Int, shown: json.Node) {
  item = items[id]
  expect shown.at("id").int() == id and shown.at("parent").opt_int() == item.parent
  expect shown.at("name").text() == item.name and shown.at("weight").decode<Weight>() == item.weight
  expect shown.at("lead").at("name").as_text() == item.lead
  expect shown.at("score").decode<Points>().units == score(items, items, items, id)
  if item.depth == milestone_depth { return }
  below = children(items, id)
  expect shown.at("children").items().count() == below.size
  for i, child in below { check_node(items, child, shown.at("children").item(i)) }
}

// `trees` collects the whole tree at each revision, from when it was the latest.
fn check_tree(model: Model, staff: Office, edit trees: Map<Int, Text>) {
  body = staff.eve.get("/nodes/0").body
  check_node(model.now, 0, json.parse(body).at("node"))
  trees[model.latest()] = body
}

fn check_past_trees(staff: Office, trees: Map<Int, Text>) {
  for revision, body in trees {
    expect staff.eve.get("/nodes/0?revision={revision}").body == body
  }
}

fn logged_item(depth: Int, parent: Int?, logged: json.Node) -> Item {
  Item {
    depth,
    parent,
    weight: logged.at("weight").decode<Weight>(),
    name: logged.at("name").text(),
    lead: logged.at("lead").at("name").as_text().map(name => copy name),
  }
}

// Sets the fields that a logged change has to their values on one side, "from" or "to".
fn shifted(take item: Item, logged: json.Node, side: Str) -> Item {
  if logged.at("parent").at(side).as_int() is some(parent) { item.parent = parent }
  if logged.at("name").at(side).as_text() is some(name) { item.name = name }
  if logged.at("lead").at(side).at("name").as_text() is some(lead) { item.lead = lead }
  weight = logged.at("weight").at(side)
  if weight.as_float() is not none { item.weight = weight.decode<Weight>() }
  item
}

// Makes an edit again, knowing only what the log says of it.
fn replay(edit items: Snapshot, logged: json.Node) {
  match logged.at("type").text() {
    "add" => {
      parent = logged.at("parent").int()
      expect logged.at("node").int() == items.size
      items.push(logged_item(items[parent].depth + 1, parent, logged))
    }
    "change" => {
      edit item = items[logged.at("node").int()]
      expect shifted(item, logged, "from") == item
      item = shifted(item, logged, "to")
    }
    "divide" => {
      program = items[logged.at("node").int()].parent.take()
      for part in logged.at("parts").items() {
        expect part.at("node").int() == items.size
        for held in part.at("milestones").items() { items[held.int()].parent = items.size }
        items.push(logged_item(project_depth, program, part))
      }
    }
    else => if logged.at("status").text() == "applied" {
      items[logged.at("milestone").int()].progress = logged.at("progress").decode<Points>()
    }
  }
}

// An explanation lists the log's entries, so each has to say what its edit really did.
fn check_log(model: Model, staff: Office) {
  log = json.parse(staff.eve.get("/revisions?limit=1000").body)
  var items = copy model.past[0]
  for revision in 1..model.past.size {
    entry = log.at("revisions").item(revision - 1)
    logged = entry.at("edit")
    is_report = logged.at("type").text() == "report"
    planner = model.changes.get(revision)?.author else "pia"
    expect entry.at("author").at("name").text()
      == if is_report { logged.at("lead").at("name").text() } else { planner }

    replay(edit items, logged)
    expect items == model.past[revision].map(item => Item { ..item, report: none })
  }
}

type Action = add | change | undo | divide | report | accept | reject | contest
type Round = List<Action> where it.size <= 10

test "the server agrees with a plain model" (rounds: [Round; 4]) with scenarios {
  set_time_limit(3m)
  with_server(() => {
    staff = set_up_plan()
    var model = sample_plan()

    // Both leads have projects from the start.
    for id in [bridge, metro] {
      expect office.change(staff.pia, id, lead: "leo").status() == 200
      model.save_change(id, Item { ..model.now[id], lead: "leo" }, "pia")
    }

    var trees = Map<Int, Text>(), contributed = Map<Int, Text>()
    for action in rounds.flat_map(round => round + [:report]) {
      match action {
        :add => add(edit model, staff, draw_node(model, Sim.below(milestone_depth)))
        :change => for _ in 0..2 { change(edit model, staff, draw_changeable(model)) }
        :undo => undo(edit model, staff, draw_changeable(model))
        :divide => divide(edit model, staff)
        :report => report(edit model, staff, draw_node(model, milestone_depth))
        :accept | :reject => settle(edit model, staff, accepts: action is :accept)
        :contest => contest(edit model, staff)
      }

      check_tree(model, staff, edit trees)
      check_work(model, staff, edit contributed)
    }

    check_past_trees(staff, trees)
    check_past_contributions(staff, contributed)
    check_log(model, staff)
    latest = model.latest()
    expect staff.eve.get("/reports?status=waiting").int_at("reports.size") == model.waiting.size
    for id in 0..model.now.size {
      check_explanation(model, staff, id, first_plan, latest)
      check_explanation(model, staff, id, Sim.below(latest + 1), Sim.below(latest + 1))
      for by in model.now[id].depth + 1..=project_depth {
        from = Sim.below(latest + 1)
        check_contributions(model, staff, id, first_plan, latest, by)
        check_contributions(model, staff, id, from, from + Sim.below(latest + 1 - from), by)
      }
    }

    check_pages(
      model,
      staff,
      draw_node(model, Sim.below(project_depth)),
      latest,
      Sim.below(latest + 1),
    )
    check_pages(model, staff, 0, Sim.below(latest + 1), latest)
  })
}
