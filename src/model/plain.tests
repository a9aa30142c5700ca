// A plain model, which keeps a whole copy of the tree for each revision, and says what each edit
// does or why it's refused. It's written from SPEC.md and NOTES.md, and calls none of the server's
// code.
import ../office { NewPart, Weight }
import ../scores { Points }

pub const project_depth = 3
pub const milestone_depth = 4

// A node's id is its position in a Snapshot.
pub data Item {
  depth: Int,
  parent: Int?,
  weight: Weight,
  name: Text,
  lead: Text? = none,
  progress: Points = 0,
  report: Report? = none,  // The one that the progress came from.
}

pub type Snapshot = List<Item>
pub data Report { id: Int, author: Text, project: Int, milestone: Int, progress: Points, day: Int }
pub data Change { node: Int, author: Text }

pub data Model {
  now: Snapshot = [],
  past: List<Snapshot> = [],
  waiting: List<Report> = [],
  wholes: Map<Int, Int> = Map(),      // The project that each part was divided from.
  changes: Map<Int, Change> = Map(),  // By revision.
}

// The tree that `sample.set_up_plan` makes.
pub fn sample_plan() -> Model {
  var model = Model { now: [Item { depth: 0, parent: none, weight: 1, name: "Ministry" }] }
  model.save()
  rows: List<(Int, Text, Weight, Text?)> = [
    (0, "Connect", 1, none),
    (1, "Roads", 1, none),
    (1, "Rail", 1, none),
    (2, "Highway", 2, "lena"),
    (2, "Bridge", 1, "lena"),
    (3, "Metro", 1, "lena"),
    (4, "Paving", 1, none),
    (4, "Lighting", 1, none),
    (5, "Deck", 1, none),
    (6, "Track", 1, none),
  ]

  for (parent, name, weight, lead) in rows {
    model.save_addition(Item { depth: model.now[parent].depth + 1, parent, weight, name, lead })
  }

  model
}

pub fn all_ids(items: Snapshot) -> List<Int> { List.filled_by(items.size, id => id) }

pub fn children(items: Snapshot, id: Int) -> List<Int> {
  all_ids(items).filter(each => items[each].parent == id)
}

pub fn is_under(items: Snapshot, id: Int, top: Int) -> Bool {
  parent = items.get(id)?.parent else return false
  parent == top or is_under(items, parent, top)
}

// In millionths of a point, taking the shape, the weights and the progress from three snapshots.
pub fn score(shape: Snapshot, weights: Snapshot, progress: Snapshot, id: Int) -> Int {
  item = shape.get(id) else return 0
  if item.depth == milestone_depth { return progress.get(id)?.progress.units else 0 }
  var earned: i128 = 0, total: i128 = 0
  for child in children(shape, id) {
    weight = i128((weights.get(child)?.weight else shape[child].weight).units)
    earned += weight * score(shape, weights, progress, child)
    total += weight
  }

  if total == 0 { 0 } else { Int(earned / total) }
}

pub fn Model.latest(self) -> Int { @past.size - 1 }

fn Model.save(edit self) { @past.push(@now) }

pub fn Model.save_addition(edit self, take item: Item) {
  @now.push(item)
  @save()
}

pub fn Model.save_change(edit self, id: Int, wanted: Item, author: Str) {
  if wanted == @now[id] { return }
  @now[id] = wanted
  @changes[@past.size] = Change { node: id, author }
  @save()
}

// Whether this would give a project to someone who can't lead, and doesn't have it already.
fn is_unfit(named: Text?, present: Text?, demoted: Text?) -> Bool {
  named is not none and named == demoted and named != present
}

fn fields_of(item: Item) -> List<Text> {
  ["{item.parent else -1}", "{item.weight}", item.name, item.lead else ""]
}

// The code of the error that a change should get, if any.
pub fn Model.change_refusal(self, id: Int, based_on: Int, wanted: Item, demoted: Text?) -> Text? {
  seen = @past[based_on].get(id) else return "bad_request"
  if is_unfit(wanted.lead, @now[id].lead, demoted) { return "bad_request" }
  for i, value in fields_of(@now[id]) {
    if value != fields_of(wanted)[i] and value != fields_of(seen)[i] { return "conflict" }
  }

  none
}

// The node with the change's fields put back.
pub fn Model.undone(self, id: Int, revision: Int) -> Item {
  (was, made) = (@past[revision - 1][id], @past[revision][id])
  var item = copy @now[id]
  if was.parent != made.parent { item.parent = was.parent }
  if was.weight != made.weight { item.weight = was.weight }
  if was.name != made.name { item.name = was.name }
  if was.lead != made.lead { item.lead = was.lead }
  item
}

// The code of the error that an undo should get, if any.
pub fn Model.undo_refusal(self, revision: Int, author: Str, demoted: Text?) -> Text? {
  if revision == 0 or revision >= @past.size { return "not_found" }
  id = @changes.get(revision)?.node else return "not_a_change"
  if @now[id].parent is none { return "divided" }
  wanted = @undone(id, revision)
  if is_unfit(wanted.lead, @now[id].lead, demoted) { return "cannot_lead" }

  for i, value in fields_of(@now[id]) {
    if value == fields_of(wanted)[i] or value == fields_of(@past[revision][id])[i] { continue }
    var last = @latest()
    while fields_of(@past[last - 1][id])[i] == value { last -= 1 }
    if @changes[last].author != author { return "conflict" }
  }

  none
}

pub type Slip = nothing | extra_weight | lost_milestone | repeated_milestone

// The code of the error that a division should get, if any.
pub fn Model.division_refusal(
  self,
  id: Int,
  based_on: Int,
  parts: [NewPart],
  slip: Slip,
  demoted: Text?,
) -> Text? {
  seen = @past[based_on].get(id) else return "bad_request"
  if parts[0].milestones.is_empty() or parts[0].weight > 1_000_000_000 { return "bad_request" }
  current = @now[id]
  names_another = parts.any(part => part.lead is not none and part.lead != current.lead)
  if seen.name != current.name or (seen.lead != current.lead and names_another) {
    return "conflict"
  }

  has_unfit_lead = parts.any(part => is_unfit(part.lead, current.lead, demoted))
  match slip {
    :nothing => if has_unfit_lead { "bad_request" } else { none }
    :extra_weight => "weights_differ"
    :lost_milestone | :repeated_milestone => "milestones_differ"
  }
}

pub fn Model.save_division(edit self, id: Int, parts: [NewPart]) {
  whole = copy @now[id]
  for NewPart { name, weight, lead, milestones } in parts {
    for each in milestones { @now[each].parent = @now.size }
    @wholes[@now.size] = id
    @now.push(Item { ..whole, name, weight, lead: lead else whole.lead })
  }

  @now[id].parent = none
  @save()
}

// Whether its milestone has a report about a later day, or about the same day that came in later.
fn Model.is_superseded(self, report: Report) -> Bool {
  @now[report.milestone].report is some(held) and (held.day, held.id) > (report.day, report.id)
}

// This and the next two return the report's status.
fn Model.apply(edit self, report: Report) -> Text {
  if @is_superseded(report) { return "superseded" }
  @now[report.milestone].progress = report.progress
  @now[report.milestone].report = report
  "applied"
}

pub fn Model.save_report(edit self, report: Report) -> Text {
  waits = @now[report.project].parent is none
  if waits { @waiting.push(report) }
  outcome = if waits { "waiting" } else { @apply(report) }
  @save()
  outcome
}

pub fn Model.save_decision(edit self, report: Report, accepts: Bool) -> Text {
  @waiting.retain(other => other.id != report.id)
  outcome = if accepts { @apply(report) } else { "rejected" }
  @save()
  outcome
}

// If accepting this report is a conflict, returns what the message has to give.
pub fn Model.acceptance_conflict(self, report: Report, based_on: Int?) -> List<Text>? {
  held = try @now[report.milestone].report
  if @is_superseded(report) or held.author == report.author { return none }
  divided = @past.find_where(items => items.get(report.project) is some(it) and it.parent is none)
  seen = based_on else divided else panic("only a report on a divided project waits")
  since = @past.find_where(items => items.get(report.milestone)?.report == held)
    else panic("the latest revision has it")
  if since <= seen { return none }
  ["progress {held.progress}", held.author, "revision {since}."]
}
