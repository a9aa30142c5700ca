// These break each rule in `State.rules` on purpose. The routes never do, so nothing else would
// notice if a rule were weakened.
import server/members
import ./access { Person, Role }
import ./edits { Change }
import ./nodes { Level, Weight }
import ./reports { Status }

const lena = Person { id: "lena", name: "lena" }
const stamp = Stamp { author: lena, at: Moment.epoch() }

const replanned: Edit =
  :change(Change { node: 1, parent: none, weight: none, name: none, lead: none })

// The nodes that `sample` makes.
const objective = 1
const program = 2
const whole = 3  // A project of weight 3.
const milestone = 4
const other_milestone = 5
const divided = 6  // A project that has become `part`.
const part = 7
const parted_milestone = 8

fn node(level: Level, parent: NodeId, weight: Weight = 1) -> Node {
  Node { level, name: "Roads", parent, weight, lead: if level is :project { lena } else { none } }
}

const project = node(:project, program, 3)

fn report(
  id: Revision,
  project_id: NodeId,
  status: Status,
  as_of: Moment = Moment.epoch() + 1h,
) -> Report {
  held = if project_id == whole { milestone } else { parted_milestone }
  Report { id, project: project_id, milestone: held, progress: 50, as_of, lead: lena, status }
}

// Report 3 was applied, and report 4 is waiting.
fn sample() -> State {
  var state = State { last_node_id: parted_milestone }
  _ = state.save_plan(stamp, replanned, [
    (objective, node(:objective, 0)),
    (program, node(:program, objective)),
    (whole, project),
    (milestone, node(:milestone, whole)),
    (other_milestone, node(:milestone, whole)),
    (divided, project),
    (parted_milestone, node(:milestone, divided)),
  ])

  _ = state.save_plan(stamp, replanned, [
    (divided, Node { ..project, parent: none, parts: [part] }),
    (part, project),
    (parted_milestone, node(:milestone, part)),
  ])

  state.save_report(stamp, report(3, whole, :applied))
  state.save_report(stamp, report(4, divided, :waiting))
  state
}

// Returns the rule that this edit of the sample breaks, or "".
fn broken_by(user_id: Str, role: Role, make_edit: fn(edit State)) -> Text {
  before = sample()
  var after = copy before, tx = saved_state.fake_tx(user_id, Moment.epoch(), role.rank)
  make_edit(edit after)
  saved_state.run_rules(before, after, edit tx)
  tx.broken_rule.map(broken => "{broken.text()}") else ""
}

test "a past revision never changes" {
  rule = "a past revision never changes"
  expect broken_by("pia", :planner, state => state.latest = 2) == rule
  expect broken_by("pia", :planner, state => state.log.remove(1)) == rule
  expect broken_by("pia", :planner, state => state.versions.put((whole, 3), project)) == rule
  expect broken_by("pia", :planner, state => state.readings.remove((milestone, 3))) == rule
  expect broken_by("pia", :planner, state => state.placements.remove((program, whole))) == rule
}

fn replan(edit state: State) { _ = state.save_plan(stamp, replanned, [(whole, project)]) }

test "only planners change the plan" {
  expect broken_by("pia", :planner, replan) == ""
  expect broken_by("lena", :lead, replan) == "only planners change the plan"
}

fn planning_breaks(changed: [(NodeId, Node)]) -> Text {
  broken_by("pia", :planner, state => {
    state.last_node_id = second_half
    _ = state.save_plan(stamp, replanned, changed)
  })
}

const first_half = 9
const second_half = 10

test "a parent is one level above its child" {
  rule = "a parent is one level above its child"
  expect planning_breaks([(9, node(:milestone, whole))]) == ""
  expect planning_breaks([(9, node(:program, objective)), (whole, node(:project, 9))]) == ""
  expect planning_breaks([(9, node(:milestone, program))]) == rule
  expect planning_breaks([(9, node(:milestone, 99))]) == rule
  expect planning_breaks([(program, node(:program, whole))]) == rule
  expect planning_breaks([(program, node(:objective, 0))]) == rule
  expect planning_breaks([(whole, Node { ..project, parent: none })]) == rule
}

// A fair division of `whole`, except for these nodes.
fn dividing_breaks(instead: [(NodeId, Node)]) -> Text {
  var changed = Map<NodeId, Node>.of_pairs([
    (whole, Node { ..project, parent: none, parts: [first_half, second_half] }),
    (first_half, node(:project, program, 1)),
    (second_half, node(:project, program, 2)),
    (milestone, node(:milestone, first_half)),
    (other_milestone, node(:milestone, second_half)),
  ])

  for (id, other) in instead { changed[id] = other }
  planning_breaks(changed.map((id, saved) => (id, saved)))
}

test "a divided project leaves the tree for good, with nothing under it" {
  rule = "a divided project leaves the tree for good, with nothing under it"
  expect planning_breaks([(9, node(:milestone, divided))]) == rule
  expect planning_breaks([(divided, project)]) == rule
  expect dividing_breaks([(milestone, node(:milestone, whole))]) == rule
  expect dividing_breaks([(whole, Node { ..project, parts: [first_half, second_half] })]) == rule
}

test "a division keeps all of the weight, and each milestone once" {
  rule = "a division keeps all of the weight, and each milestone once"
  expect dividing_breaks([]) == ""
  for units in [19_999, 20_001] {
    expect dividing_breaks([(second_half, node(:project, program, Weight.units(units)))]) == rule
  }

  expect dividing_breaks([(milestone, node(:milestone, part))]) == rule
  expect dividing_breaks([(milestone, node(:milestone, first_half, 2))]) == rule
  expect dividing_breaks([(11, node(:program, objective)), (first_half, node(:project, 11))])
    == rule

  // These weights add up, by counting a part twice or a project that was already there.
  gone = Node { ..project, parent: none }
  expect dividing_breaks([
    (whole, Node { ..gone, parts: [first_half, first_half, second_half] }),
    (second_half, node(:project, program, 1)),
  ]) == rule

  expect dividing_breaks([
    (whole, Node { ..gone, parts: [part, first_half, second_half] }),
    (first_half, node(:project, program, 0)),
    (second_half, node(:project, program, 0)),
  ]) == rule
}

test "a milestone only leaves its project for one of its parts" {
  rule = "a milestone only leaves its project for one of its parts"
  expect planning_breaks([(milestone, node(:milestone, whole, 5))]) == ""
  expect planning_breaks([(milestone, node(:milestone, part))]) == rule
  expect dividing_breaks([(parted_milestone, node(:milestone, first_half))]) == rule
}

test "only an applied report changes progress" {
  reading = Reading { progress: 100, as_of: Moment.epoch() + 2h, report: 5 }
  expect broken_by("pia", :planner, state => {
    replan(edit state)
    state.readings.insert((milestone, 5), reading)
  }) == "only an applied report changes progress"

  expect broken_by("lena", :lead, state => {
    state.save_report(stamp, report(5, divided, :waiting))
    state.readings.insert((parted_milestone, 5), Reading { ..reading, progress: 50 })
  }) == "only an applied report changes progress"

  expect broken_by("lena", :lead, state => {
    state.save_report(stamp, report(5, whole, :applied))
    state.readings.put((milestone, 5), Reading { ..reading, progress: 50 })
  }) == "only an applied report changes progress"
}

test "progress comes from a report that has just been filed or settled" {
  rule = "progress comes from a report that has just been filed or settled"
  expect saving_breaks("leo", :lead, report(3, whole, :applied)) == rule
  expect broken_by("leo", :lead, state => {
    state.save_report(stamp, report(5, whole, :applied))
    state.reports.remove(5)
  }) == rule
}

test "no report overwrites one about a later time" {
  stale = report(5, whole, :applied, as_of: Moment.epoch())
  expect broken_by("lena", :lead, state => state.save_report(stamp, stale))
    == "no report overwrites one about a later time"
}

fn saving_breaks(user_id: Str, role: Role, saved: Report) -> Text {
  broken_by(user_id, role, state => state.save_report(stamp, saved))
}

test "only a project's lead reports, and only on its milestones" {
  rule = "only a project's lead reports, and only on its milestones"
  (fair, late) = (report(5, whole, :applied), report(5, divided, :waiting))
  expect saving_breaks("lena", :lead, fair) == ""
  expect saving_breaks("lena", :lead, late) == ""
  expect saving_breaks("leo", :lead, fair) == rule
  expect saving_breaks("lena", :lead, Report { ..fair, lead: Person { id: "leo", name: "leo" } })
    == rule
  expect saving_breaks("lena", :lead, Report { ..late, status: :applied }) == rule
  expect saving_breaks("lena", :lead, Report { ..fair, status: :waiting }) == rule
  for other in [parted_milestone, part, 99] {
    expect saving_breaks("lena", :lead, Report { ..fair, milestone: other }) == rule
  }

  expect saving_breaks("lena", :lead, Report { ..late, milestone }) == rule
}

test "a report only changes by being settled, once, and by a planner" {
  rule = "a report only changes by being settled, once"
  accepted = report(4, divided, :applied)
  expect saving_breaks("pia", :planner, accepted) == ""
  expect saving_breaks("lena", :lead, accepted) == "only planners settle reports"
  expect saving_breaks("pia", :planner, Report { ..accepted, progress: 99 }) == rule
  expect saving_breaks("pia", :planner, report(3, whole, :rejected)) == rule
  expect broken_by("pia", :planner, state => state.reports.remove(4)) == rule
}

// Ada is an admin and Pia a planner. `claimed` is the role that the giver's request began with.
fn granting_breaks(giver: Str, claimed: Role, taker: Str, role: Role) -> Text {
  var hiring = saved_state.fake_tx("", Moment.epoch()), ids = Map<Text, Text>()
  for (name, held) in [("ada", Role.admin), ("pia", Role.planner)] {
    id = members.add_account(edit hiring, name, members.no_password(), database).id
    members.set_role(edit hiring, id, held.rank, members.allowed_by_app(), database)
    ids[name] = id
  }

  var tx = saved_state.fake_tx(ids[giver], Moment.epoch(), claimed.rank)
  tx.members = hiring.members
  members.set_role(edit tx, ids[taker], role.rank, members.allowed_by_app(), database)
  saved_state.run_rules(State {}, State {}, edit tx)
  tx.broken_rule.map(broken => "{broken.text()}") else ""
}

test "only an admin changes a role" {
  expect granting_breaks("ada", :admin, "pia", :admin) == ""
  expect granting_breaks("pia", :planner, "pia", :admin) == "only an admin changes a role"
}

test "whoever changes a role is an admin afterwards" {
  rule = "whoever changes a role is an admin afterwards"
  expect granting_breaks("ada", :admin, "ada", :planner) == rule
  expect granting_breaks("pia", :admin, "ada", :applicant) == rule
}
