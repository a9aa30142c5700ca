// Runs generated edits on the real server and on a plain model, which keeps a whole copy of the
// tree for each revision. The model is written from SPEC.md and NOTES.md, and shares no code.
import json
import sim
import server/scenarios { Reply, TestClient }
import ./office { NewPart, Weight, edits_of, is_bad_field, parts_of, points_at, with_server }
import ./sample { Office, set_up_plan, bridge, first_plan, metro }
import ./scores { Points }

// A node's id is its position in a Snapshot.
data Item {
  depth: Int,
  parent: Int?,
  weight: Weight,
  name: Text,
  lead: Text? = none,
  progress: Points = 0,
  report: Report? = none,  // The one that the progress came from.
}

type Snapshot = List<Item>
data Report { id: Int, author: Text, project: Int, milestone: Int, progress: Points, day: Int }
data Change { node: Int, author: Text }

// `shown` has the server's whole tree at some revisions, as it was when each was the latest.
// `contributed` has the root's contributions up to each, in the same way.
type Model {
  now: Snapshot = [],
  past: List<Snapshot> = [],
  waiting: List<Report> = [],
  wholes: Map<Int, Int> = Map(),      // The project that each part was divided from.
  changes: Map<Int, Change> = Map(),  // By revision.
  shown: Map<Int, Text> = Map(),
  contributed: Map<Int, Text> = Map(),
}

const project_depth = 3
const milestone_depth = 4

fn all_ids(items: Snapshot) -> List<Int> { List.filled_by(items.size, id => id) }

fn children(items: Snapshot, id: Int) -> List<Int> {
  all_ids(items).filter(each => items[each].parent == id)
}

fn is_under(items: Snapshot, id: Int, top: Int) -> Bool {
  parent = items.get(id)?.parent else return false
  parent == top or is_under(items, parent, top)
}

// In millionths of a point, taking the shape, the weights and the progress from three snapshots.
fn score(shape: Snapshot, weights: Snapshot, progress: Snapshot, id: Int) -> Int {
  item = shape.get(id) else return 0
  if item.depth == milestone_depth { return progress.get(id)?.progress.units else 0 }
  var earned: i128 = 0, total: i128 = 0
  for child in children(shape, id) {
    weight = i128((weights.get(child)?.weight else shape[child].weight).units)
    earned += weight * score(shape, weights, progress, child)
    total += weight
  }

  if total == 0 { 0 } else { Int(earned / total) }
}

fn Model.parts(self, id: Int, from: Int, to: Int) -> List<Points> {
  (a, b) = (@past[from], @past[to])
  steps = [score(a, a, a, id), score(a, a, b, id), score(a, b, b, id), score(b, b, b, id)]
  [1, 2, 3].map(i => Points.units(steps[i] - steps[i - 1]))
}

fn Model.causes(self, top: Int, from: Int, to: Int) -> List<List<Int>> {
  var lists: List<List<Int>> = [[], [], []]
  for revision in min(from, to) + 1..=max(from, to) {
    for id, item in @past[revision] {
      was = @past[revision - 1].get(id)
      at_start = is_under(@past[from], id, top) or (id == top and id < @past[from].size)
      at_end = is_under(@past[to], id, top) or id == top
      if item.progress != (was?.progress else 0) and (at_start or at_end) {
        lists[if at_start { 0 } else { 2 }].push_unique(revision)
      }

      if item.weight != was?.weight and id != top and id < @past[to].size and (at_start or at_end) {
        lists[if at_start { 1 } else { 2 }].push_unique(revision)
      }

      was_here = is_under(@past[revision - 1], id, top) or is_under(@past[revision], id, top)
      if item.parent != was?.parent and was_here { lists[2].push_unique(revision) }
    }
  }

  lists
}

fn Model.latest(self) -> Int { @past.size - 1 }

fn Model.save(edit self) { @past.push(@now) }

fn Model.save_change(edit self, id: Int, wanted: Item, author: Str) {
  if wanted == @now[id] { return }
  @now[id] = wanted
  @changes[@past.size] = Change { node: id, author }
  @save()
}

fn Model.save_addition(edit self, take item: Item) {
  @now.push(item)
  @save()
}

fn Model.save_division(edit self, id: Int, parts: [NewPart]) {
  whole = copy @now[id]
  for NewPart { name, weight, lead, milestones } in parts {
    for each in milestones { @now[each].parent = @now.size }
    @wholes[@now.size] = id
    @now.push(Item { ..whole, name, weight, lead: lead else whole.lead })
  }

  @now[id].parent = none
  @save()
}

// Whether its milestone has a report about a later day, or about the same day that came in later.
fn Model.is_superseded(self, report: Report) -> Bool {
  @now[report.milestone].report is some(held) and (held.day, held.id) > (report.day, report.id)
}

// This and the next two return the report's status.
fn Model.apply(edit self, report: Report) -> Text {
  if @is_superseded(report) { return "superseded" }
  @now[report.milestone].progress = report.progress
  @now[report.milestone].report = report
  "applied"
}

fn Model.save_report(edit self, report: Report) -> Text {
  waits = @now[report.project].parent is none
  if waits { @waiting.push(report) }
  outcome = if waits { "waiting" } else { @apply(report) }
  @save()
  outcome
}

fn Model.save_decision(edit self, report: Report, accepts: Bool) -> Text {
  @waiting.retain(other => other.id != report.id)
  outcome = if accepts { @apply(report) } else { "rejected" }
  @save()
  outcome
}

// Chooses a node at this depth that's still in the tree.
fn draw_node(model: Model, depth: Int) -> Int {
  ids = all_ids(model.now).filter(id => {
    model.now[id].depth == depth and (id == 0 or model.now[id].parent is not none)
  })

  ids[Sim.below(ids.size)]
}

// Chooses any node but the root, and most often a project.
fn draw_changeable(model: Model) -> Int {
  draw_node(model, sim.one_of([1, 2, project_depth, project_depth, milestone_depth]))
}

fn sample_plan() -> Model {
  var model = Model { now: [Item { depth: 0, parent: none, weight: 1, name: "Ministry" }] }
  model.save()
  rows: List<(Int, Text, Weight, Text?)> = [
    (0, "Connect", 1, none),
    (1, "Roads", 1, none),
    (1, "Rail", 1, none),
    (2, "Highway", 2, "lena"),
    (2, "Bridge", 1, "lena"),
    (3, "Metro", 1, "lena"),
    (4, "Paving", 1, none),
    (4, "Lighting", 1, none),
    (5, "Deck", 1, none),
    (6, "Track", 1, none),
  ]

  for (parent, name, weight, lead) in rows {
    model.save_addition(Item { depth: model.now[parent].depth + 1, parent, weight, name, lead })
  }

  model
}

// A few round values let edits agree by chance. The rest reach every digit, and both ends.
fn draw_weight() -> Weight {
  most = 1_000_000_000 * 10_000
  Weight.units(match Sim.below(4) {
    0 => Sim.below(4) * 10_000
    1 => Sim.below(80_000)
    2 => Sim.below(most + 1)
    else => sim.one_of([1, most - 1, most])
  })
}

fn draw_progress() -> Points {
  Points.units(match Sim.below(3) {
    0 => sim.one_of([0, 1, 50_000_000, 99_999_999, 100_000_000])
    else => Sim.below(100_000_001)
  })
}

fn draw_name() -> Text { sim.one_of<Text>(["Ports", "Écoles", "\"Air\""]) }

fn draw_lead() -> Text { sim.one_of<Text>(["lena", "leo"]) }

fn is_heads() -> Bool { Sim.below(2) == 0 }

fn draw_planner(staff: Office) -> (Text, TestClient) {
  if is_heads() { ("pia", staff.pia) } else { ("ada", staff.ada) }
}

// Now and then, a lead is without that role while a request is sent. Returns which, if any.
fn with_demotion(staff: Office, send: fn() -> Reply) -> (Reply, Text?) {
  if Sim.below(3) != 0 { return (send(), none) }
  name = draw_lead()
  office.give_role(staff.ada, name, if is_heads() { :executive } else { :applicant })
  reply = send()
  office.give_role(staff.ada, name, :lead)
  (reply, name)
}

// Whether this would give a project to someone who can't lead, and doesn't have it already.
fn is_unfit(named: Text?, present: Text?, demoted: Text?) -> Bool {
  named is not none and named == demoted and named != present
}

fn add(edit model: Model, staff: Office, parent: Int) {
  depth = model.now[parent].depth + 1
  lead = if depth == project_depth { draw_lead() } else { none }
  item = Item { depth, parent, weight: draw_weight(), name: draw_name(), lead }
  var body = json.object().put("parent", parent).put("name", item.name).put("weight", item.weight)
  if lead is some(name) { body = body.put("lead", name) }
  expect staff.pia.post("/nodes", body.finish()).int_at("id") == model.now.size
  model.save_addition(item)
}

// The planner may be looking at an old revision.
fn draw_based_on(model: Model) -> Int { max(model.latest() - Sim.below(6), 0) }

// Sets any of a node's fields at once.
fn change(edit model: Model, staff: Office, id: Int) {
  (depth, based_on) = (model.now[id].depth, draw_based_on(model))
  parent = if depth != milestone_depth and is_heads() { draw_node(model, depth - 1) } else { none }
  weight = if is_heads() { draw_weight() } else { none }
  name = if is_heads() { draw_name() } else { none }
  lead = if depth == project_depth and is_heads() { draw_lead() } else { none }
  (author, planner) = draw_planner(staff)
  (reply, demoted) =
    with_demotion(staff, () => office.change(planner, id, parent, weight, name, lead, based_on))

  current = model.now[id]
  wanted = Item {
    ..current,
    parent: parent else current.parent,
    weight: weight else current.weight,
    name: name else current.name,
    lead: lead else current.lead,
  }

  if model.change_refusal(id, based_on, wanted, demoted) is some(code) {
    return check_refusal(reply, code)
  }

  expect reply.status() == 200
  model.save_change(id, wanted, author)
}

fn check_refusal(reply: Reply, code: Str) {
  expect reply.text_at("error") == code
  expect reply.status() == match code {
    "bad_request" => 400
    "not_found" => 404
    else => 409
  }
}

// The code of the error that a change should get, if any.
fn Model.change_refusal(self, id: Int, based_on: Int, wanted: Item, demoted: Text?) -> Text? {
  seen = @past[based_on].get(id) else return "bad_request"
  if is_unfit(wanted.lead, @now[id].lead, demoted) { return "bad_request" }
  for i, value in fields_of(@now[id]) {
    if value != fields_of(wanted)[i] and value != fields_of(seen)[i] { return "conflict" }
  }

  none
}

fn fields_of(item: Item) -> List<Text> {
  ["{item.parent else -1}", "{item.weight}", item.name, item.lead else ""]
}

// The node with the change's fields put back.
fn Model.undone(self, id: Int, revision: Int) -> Item {
  (was, made) = (@past[revision - 1][id], @past[revision][id])
  var item = copy @now[id]
  if was.parent != made.parent { item.parent = was.parent }
  if was.weight != made.weight { item.weight = was.weight }
  if was.name != made.name { item.name = was.name }
  if was.lead != made.lead { item.lead = was.lead }
  item
}

// The code of the error that an undo should get, if any.
fn Model.undo_refusal(self, revision: Int, author: Str, demoted: Text?) -> Text? {
  if revision == 0 or revision >= @past.size { return "not_found" }
  id = @changes.get(revision)?.node else return "not_a_change"
  if @now[id].parent is none { return "divided" }
  wanted = @undone(id, revision)
  if is_unfit(wanted.lead, @now[id].lead, demoted) { return "cannot_lead" }

  for i, value in fields_of(@now[id]) {
    if value == fields_of(wanted)[i] or value == fields_of(@past[revision][id])[i] { continue }
    var last = @latest()
    while fields_of(@past[last - 1][id])[i] == value { last -= 1 }
    if @changes[last].author != author { return "conflict" }
  }

  none
}

// Changes a node a few times, and then mostly tries to undo one of its changes. Now and then, a
// lead is without that role meanwhile.
fn undo(edit model: Model, staff: Office, id: Int) {
  for _ in 0..1 + Sim.below(4) { change(edit model, staff, id) }
  own = model.changes.keys().filter(revision => model.changes[revision].node == id)
  all = List.filled_by(model.past.size + 1, revision => revision)
  for choices in [own, own, model.changes.keys(), all] {
    if choices.is_empty() { continue }
    (revision, (author, planner)) = (choices[Sim.below(choices.size)], draw_planner(staff))
    (reply, demoted) = with_demotion(staff, () => office.undo(planner, revision))
    if model.undo_refusal(revision, author, demoted) is some(code) {
      check_refusal(reply, code)
      continue
    }

    (node, from) = (model.changes[revision].node, model.latest())
    model.save_change(node, model.undone(node, revision), author)
    expect reply.status() == 200 and reply.int_at("revision") == model.latest()

    // This would hold however the model had defined an undo.
    explained = staff.eve.get("/nodes/0/explanation?from={from}")
    expect parts_of(explained)[0] == 0 and edits_of(explained)[0].is_empty()
  }
}

type Slip = nothing | extra_weight | lost_milestone | repeated_milestone

// The code of the error that a division should get, if any.
fn Model.division_refusal(
  self,
  id: Int,
  based_on: Int,
  parts: [NewPart],
  slip: Slip,
  demoted: Text?,
) -> Text? {
  seen = @past[based_on].get(id) else return "bad_request"
  if parts[0].milestones.is_empty() or parts[0].weight > 1_000_000_000 { return "bad_request" }
  current = @now[id]
  names_another = parts.any(part => part.lead is not none and part.lead != current.lead)
  if seen.name != current.name or (seen.lead != current.lead and names_another) {
    return "conflict"
  }

  has_unfit_lead = parts.any(part => is_unfit(part.lead, current.lead, demoted))
  match slip {
    :nothing => if has_unfit_lead { "bad_request" } else { none }
    :extra_weight => "weights_differ"
    :lost_milestone | :repeated_milestone => "milestones_differ"
  }
}

// Deals a project's milestones and weight out among its parts, now and then with a slip.
fn draw_parts(model: Model, id: Int, count: Int) -> (List<NewPart>, Slip) {
  var parts = List<NewPart>(), held = children(model.now, id), left = model.now[id].weight
  for i in 0..count {
    weight = if i == count - 1 { left } else { Weight.units(Sim.below(left.units + 1)) }
    left -= weight
    lead = if is_heads() { draw_lead() } else { none }
    first = held.remove(Sim.below(held.size))
    parts.push(NewPart { name: draw_name(), weight, lead, milestones: [first] })
  }

  for each in held { parts[Sim.below(count)].milestones.push(each) }
  slip = if Sim.below(4) == 0 { sim.one_of(Slip.all) } else { :nothing }
  match slip {
    :nothing => {}
    :extra_weight => parts[0].weight += 0.0001
    :lost_milestone => _ = parts[0].milestones.pop()
    :repeated_milestone => parts[0].milestones.push(parts[1].milestones[0])
  }

  (parts, slip)
}

// The project has often just been changed, and a planner who is refused looks again.
fn divide(edit model: Model, staff: Office) {
  (id, count) = (draw_node(model, project_depth), 2 + Sim.below(2))
  size = count + Sim.below(2)
  while children(model.now, id).size < size { add(edit model, staff, id) }
  for _ in 0..Sim.below(4) { change(edit model, staff, id) }

  (parts, slip) = draw_parts(model, id, count)
  for based_on in [draw_based_on(model), model.latest()] {
    (reply, demoted) = with_demotion(staff, () => office.divide(staff.pia, id, parts, based_on))
    if model.division_refusal(id, based_on, parts, slip, demoted) is some(code) {
      check_refusal(reply, code)
      continue
    }

    expect reply.status() == 201
    return model.save_division(id, parts)
  }
}

// The lead sends it to the project that had the milestone at some revision, perhaps long ago.
fn report(edit model: Model, staff: Office, milestone: Int) {
  projects = model.past.filter_map(items => items.get(milestone)?.parent)
  project = projects[Sim.below(projects.size)]
  (progress, day) = (draw_progress(), 1 + Sim.below(3))
  (lead, other) = if model.now[project].lead == "lena" {
    (staff.lena, staff.leo)
  } else {
    (staff.leo, staff.lena)
  }

  expect office.report(other, project, milestone, progress, day).status() == 403
  reply = office.report(lead, project, milestone, progress, day)
  sent = Report { id: model.latest() + 1, author: lead.name, project, milestone, progress, day }
  expect reply.text_at("status") == model.save_report(sent)
}

// If accepting this report is a conflict, returns what the message has to give.
fn Model.acceptance_conflict(self, report: Report, based_on: Int?) -> List<Text>? {
  held = try @now[report.milestone].report
  if @is_superseded(report) or held.author == report.author { return none }
  divided = @past.find_where(items => items.get(report.project) is some(it) and it.parent is none)
  seen = based_on else divided else panic("only a report on a divided project waits")
  since = @past.find_where(items => items.get(report.milestone)?.report == held)
    else panic("the latest revision has it")
  if since <= seen { return none }
  ["progress {held.progress}", held.author, "revision {since}."]
}

// A planner who is refused looks again.
fn settle(edit model: Model, staff: Office, accepts: Bool) {
  if model.waiting.is_empty() { return }
  held = model.waiting[Sim.below(model.waiting.size)]
  unmade = model.latest() + 1
  (recent, any_one) = (draw_based_on(model), Sim.below(unmade))
  drawn = sim.one_of<Int?>([none, none, recent, any_one, unmade])
  for based_on in [drawn, some(model.latest())] {
    reply = office.decide(staff.pia, held.id, if accepts { "accept" } else { "reject" }, based_on)
    if based_on == unmade {
      expect is_bad_field(reply, "based_on")
    } else if accepts and model.acceptance_conflict(held, based_on) is some(facts) {
      check_refusal(reply, "conflict")
      expect facts.all(fact => reply.text_at("message").contains(fact))
    } else {
      expect reply.text_at("status") == model.save_decision(held, accepts)
      return
    }
  }
}

// A milestone's old and new leads all report on it, while a planner accepts some of what waits.
fn contest(edit model: Model, staff: Office) {
  divide(edit model, staff)
  id = children(model.now, model.now.size - 1).first() else return
  for _ in 0..3 {
    for _ in 0..2 { report(edit model, staff, id) }
    settle(edit model, staff, accepts: true)
  }
}

fn check_explanation(model: Model, staff: Office, id: Int, from: Int, to: Int) {
  reply = staff.eve.get("/nodes/{id}/explanation?from={from}&to={to}")
  if id >= model.past[max(from, to)].size {
    expect reply.status() == 404
    return
  }

  (parts, listed) = (parts_of(reply), edits_of(reply))
  expect parts == model.parts(id, from, to)
  expect listed == model.causes(id, from, to)

  // These would hold however the model had defined the parts.
  expect parts.sum() == shown_score(staff, id, to) - shown_score(staff, id, from)
  for i, part in parts { expect part == 0 or not listed[i].is_empty() }
  for i in 0..listed[0].size {
    expect reply.text_at("work.edits.{i}.edit.status") == "applied"
  }
}

// Follows `next` to the end, a few edits at a time.
fn check_pages(model: Model, staff: Office, id: Int, from: Int, to: Int) {
  limit = 1 + Sim.below(8)
  path = "/nodes/{id}/explanation?from={from}&to={to}&limit={limit}"
  (parts, causes) = (model.parts(id, from, to), model.causes(id, from, to))
  all = Set.of(causes.flat_map(listed => listed)).keys().sorted()
  var after = 0
  loop {
    reply = staff.eve.get("{path}&after={after}")
    left = all.filter(revision => revision > after)
    page = left.first_items(limit)
    expect edits_of(reply) == causes.map(listed => listed.filter(revision => page.has(revision)))
    expect parts_of(reply) == parts
    expect ["work", "weights", "reorganization"].map(part => reply.int_at("{part}.edit_count"))
      == causes.map(listed => listed.size)

    next = json.parse(reply.body).at("next").opt_int()
    expect next == if left.size > limit { page.last() } else { none }
    after = next else return
  }
}

const levels = ["ministry", "objective", "program", "project"]
const amount_names = ["work", "weights", "reorganization", "change"]

// The amounts are in the order of `amount_names`.
data Row { id: Int, name: Text, level: Text, status: Text, amounts: List<Points> }

// Whether a project is the whole, or came from it by any number of divisions.
fn Model.comes_from(self, id: Int, whole: Int) -> Bool {
  id == whole or (@wholes.get(id) is some(source) and @comes_from(source, whole))
}

fn status(a: Snapshot, b: Snapshot, id: Int, top: Int) -> Str {
  if b[id].parent is none { return "divided" }
  if id >= a.size { return "added" }
  if not is_under(a, id, top) { return "moved_in" }
  if not is_under(b, id, top) { return "moved_out" }
  if a[id].parent != b[id].parent { "moved" } else { "stayed" }
}

// Takes one row's step at a time, and scores the whole tree again after each.
fn Model.rows(self, top: Int, from: Int, to: Int, by: Int) -> List<Row> {
  (a, b) = (@past[from], @past[to])
  below = all_ids(b).filter(id => is_under(a, id, top) or is_under(b, id, top))
  end = all_ids(b)
    .map(id => Item { ..b[id], parent: if below.has(id) { b[id].parent } else { none } })
  ids = below.filter(id => {
    b[id].depth <= by
      and not below.any(whole => whole != id and is_under(a, whole, top) and @comes_from(id, whole))
  })

  // A node at the level `by` is treated as a milestone, whose progress is its score.
  var tree = all_ids(b).map(id => Item {
    ..(a.get(id) else b[id]),
    parent: if is_under(a, id, top) { a[id].parent } else { none },
    depth: if b[id].depth == by { milestone_depth } else { b[id].depth },
    progress: Points.units(score(a, a, a, id)),
  })

  var rows = ids.map(id => {
    Row {
      id,
      name: b[id].name,
      level: levels[b[id].depth],
      status: status(a, b, id, top),
      amounts: [],
    }
  })

  rows.sort_by(row => (-b[row.id].depth, row.id))
  for part in amount_names[..3] {
    for edit row in rows {
      was = score(tree, tree, tree, top)
      match part {
        "work" => tree[row.id].progress = Points.units(score(a, a, b, row.id))
        "weights" => {
          tree[row.id].progress = Points.units(score(a, b, b, row.id))
          tree[row.id].weight = b[row.id].weight
        }
        else => for id in below.filter(each => @comes_from(each, row.id)) {
          tree[id].progress = Points.units(score(end, end, end, id))
          (tree[id].parent, tree[id].weight) = (b[id].parent, b[id].weight)
        }
      }

      row.amounts.push(Points.units(score(tree, tree, tree, top) - was))
    }
  }

  rows.retain(row => row.amounts.any(amount => amount != 0))
  rows.map(row => Row { ..row, amounts: row.amounts + [row.amounts.sum()] })
}

fn amounts_in(shown: json.Node) -> List<Points> {
  amount_names.map(name => shown.at(name).decode<Points>())
}

fn rows_in(body: Str) -> List<Row> {
  json.parse(body).at("rows").items().map(shown => Row {
    id: shown.at("id").int(),
    name: shown.at("name").text(),
    level: shown.at("level").text(),
    status: shown.at("status").text(),
    amounts: amounts_in(shown),
  })
}

fn total_of(rows: [Row]) -> List<Points> {
  List.filled_by(amount_names.size, i => rows.sum(row => row.amounts[i]))
}

// Follows `next` to the end, in any of the orders.
fn check_contributions(model: Model, staff: Office, id: Int, from: Int, to: Int, by: Int) {
  (sort, limit) = (Sim.below(amount_names.size), 1 + Sim.below(8))
  query = "from={from}&to={to}&by={levels[by]}&sort={amount_names[sort]}&limit={limit}"
  path = "/nodes/{id}/contributions?{query}"
  if id >= model.past[to].size {
    expect staff.eve.get(path).status() == 404
    return
  }

  all = model.rows(id, from, to, by).sorted_by(row => (-row.amounts[sort].units.abs(), row.id))
  var after = 0, seen = 0
  loop {
    body = staff.eve.get("{path}&after={after}").body
    (shown, page) = (json.parse(body), all[seen..].first_items(limit))
    expect rows_in(body) == page and shown.at("row_count").int() == all.size
    expect amounts_in(shown.at("total")) == total_of(all)
    expect amounts_in(shown.at("others")) == total_of(all.filter(row => not page.has(row)))

    seen += page.size
    next = shown.at("next").opt_int()
    expect next == if seen < all.size { page.last()?.id } else { none }
    after = next else break
  }

  // These would hold however the model had defined the steps.
  explained = staff.eve.get("/nodes/{id}/explanation?from={from}&to={to}")
  expect total_of(all)[..3] == parts_of(explained)
  (a, b) = (model.past[from], model.past[to])
  for row in all {
    expect row.amounts[0] == 0
      or all_ids(a).any(each => is_under(a, each, row.id) and a[each].progress != b[each].progress)
  }
}

fn contributions_up_to(staff: Office, revision: Int) -> Text {
  staff.eve.get("/nodes/0/contributions?from={first_plan}&to={revision}").body
}

fn work_in(body: Str) -> Map<Int, Points> {
  Map.of(rows_in(body).filter(row => row.amounts[0] != 0), row => (row.id, row.amounts[0]))
}

// Whatever planners have done since the last look, the same progress gives each row the same work.
fn check_work(edit model: Model, staff: Office) {
  body = contributions_up_to(staff, model.latest())
  if model.contributed.keys().last() is some(last) {
    is_same = all_ids(model.past[first_plan])
      .all(id => model.past[last][id].progress == model.now[id].progress)
    if is_same { expect work_in(body) == work_in(model.contributed[last]) }
  }

  model.contributed[model.latest()] = body
}

fn shown_score(staff: Office, id: Int, revision: Int) -> Points {
  reply = staff.eve.get("/nodes/{id}?depth=0&revision={revision}")
  if reply.status() == 404 { 0 } else { points_at(reply, "node.score") }
}

fn check_node(items: Snapshot, id: Int, shown: json.Node) {
  item = items[id]
  expect shown.at("id").int() == id and shown.at("parent").opt_int() == item.parent
  expect shown.at("name").text() == item.name and shown.at("weight").decode<Weight>() == item.weight
  expect shown.at("lead").at("name").as_text() == item.lead
  expect shown.at("score").decode<Points>().units == score(items, items, items, id)
  if item.depth == milestone_depth { return }
  below = children(items, id)
  expect shown.at("children").items().count() == below.size
  for i, child in below { check_node(items, child, shown.at("children").item(i)) }
}

fn check_tree(edit model: Model, staff: Office) {
  body = staff.eve.get("/nodes/0").body
  check_node(model.now, 0, json.parse(body).at("node"))
  model.shown[model.latest()] = body
}

fn logged_item(depth: Int, parent: Int?, logged: json.Node) -> Item {
  Item {
    depth,
    parent,
    weight: logged.at("weight").decode<Weight>(),
    name: logged.at("name").text(),
    lead: logged.at("lead").at("name").as_text().map(name => copy name),
  }
}

// Sets the fields that a logged change has to their values on one side, "from" or "to".
fn shifted(take item: Item, logged: json.Node, side: Str) -> Item {
  if logged.at("parent").at(side).as_int() is some(parent) { item.parent = parent }
  if logged.at("name").at(side).as_text() is some(name) { item.name = name }
  if logged.at("lead").at(side).at("name").as_text() is some(lead) { item.lead = lead }
  weight = logged.at("weight").at(side)
  if weight.as_float() is not none { item.weight = weight.decode<Weight>() }
  item
}

// Makes an edit again, knowing only what the log says of it.
fn replay(edit items: Snapshot, logged: json.Node) {
  match logged.at("type").text() {
    "add" => {
      parent = logged.at("parent").int()
      expect logged.at("node").int() == items.size
      items.push(logged_item(items[parent].depth + 1, parent, logged))
    }
    "change" => {
      edit item = items[logged.at("node").int()]
      expect shifted(item, logged, "from") == item
      item = shifted(item, logged, "to")
    }
    "divide" => {
      program = items[logged.at("node").int()].parent.take()
      for part in logged.at("parts").items() {
        expect part.at("node").int() == items.size
        for held in part.at("milestones").items() { items[held.int()].parent = items.size }
        items.push(logged_item(project_depth, program, part))
      }
    }
    else => if logged.at("status").text() == "applied" {
      items[logged.at("milestone").int()].progress = logged.at("progress").decode<Points>()
    }
  }
}

// An explanation lists the log's entries, so each has to say what its edit really did.
fn check_log(model: Model, staff: Office) {
  log = json.parse(staff.eve.get("/revisions?limit=1000").body)
  var items = copy model.past[0]
  for revision in 1..model.past.size {
    entry = log.at("revisions").item(revision - 1)
    logged = entry.at("edit")
    is_report = logged.at("type").text() == "report"
    planner = model.changes.get(revision)?.author else "pia"
    expect entry.at("author").at("name").text()
      == if is_report { logged.at("lead").at("name").text() } else { planner }

    replay(edit items, logged)
    expect items == model.past[revision].map(item => Item { ..item, report: none })
  }
}

type Action = add | change | undo | divide | report | accept | reject | contest
type Round = List<Action> where it.size <= 10

test "the server agrees with a plain model" (rounds: [Round; 4]) with scenarios {
  set_time_limit(3m)
  with_server(() => {
    staff = set_up_plan()
    var model = sample_plan()

    // Both leads have projects from the start.
    for id in [bridge, metro] {
      expect office.change(staff.pia, id, lead: "leo").status() == 200
      model.save_change(id, Item { ..model.now[id], lead: "leo" }, "pia")
    }

    for action in rounds.flat_map(round => round + [:report]) {
      match action {
        :add => add(edit model, staff, draw_node(model, Sim.below(milestone_depth)))
        :change => for _ in 0..2 { change(edit model, staff, draw_changeable(model)) }
        :undo => undo(edit model, staff, draw_changeable(model))
        :divide => divide(edit model, staff)
        :report => report(edit model, staff, draw_node(model, milestone_depth))
        :accept | :reject => settle(edit model, staff, accepts: action is :accept)
        :contest => contest(edit model, staff)
      }

      check_tree(edit model, staff)
      check_work(edit model, staff)
    }

    for revision, body in model.shown {
      expect staff.eve.get("/nodes/0?revision={revision}").body == body
    }

    for revision, body in model.contributed { expect contributions_up_to(staff, revision) == body }
    check_log(model, staff)
    latest = model.latest()
    expect staff.eve.get("/reports?status=waiting").int_at("reports.size") == model.waiting.size
    for id in 0..model.now.size {
      check_explanation(model, staff, id, first_plan, latest)
      check_explanation(model, staff, id, Sim.below(latest + 1), Sim.below(latest + 1))
      for by in model.now[id].depth + 1..=project_depth {
        from = Sim.below(latest + 1)
        check_contributions(model, staff, id, first_plan, latest, by)
        check_contributions(model, staff, id, from, from + Sim.below(latest + 1 - from), by)
      }
    }

    check_pages(
      model,
      staff,
      draw_node(model, Sim.below(project_depth)),
      latest,
      Sim.below(latest + 1),
    )
    check_pages(model, staff, 0, Sim.below(latest + 1), latest)
  })
}
