// These break each rule in `State.rules` on purpose. The routes never do, so nothing else would
// notice if a rule were weakened.
import ./access { Person, Role }
import ./edits { Change }
import ./reports { Status }

const lena = Person { id: "lena", name: "lena" }
const stamp = Stamp { author: lena, at: Moment.epoch() }

const replanned: Edit =
  :change(Change { node: 1, parent: none, weight: none, name: none, lead: none })

const project = Node { level: :project, name: "Highway", parent: 0, weight: 1, lead: lena }

const whole = 1
const divided = 2
const milestone = 3

fn report(
  id: Revision,
  project_id: NodeId,
  status: Status,
  as_of: Moment = Moment.epoch() + 1h,
) -> Report {
  Report { id, project: project_id, milestone, progress: 50, as_of, lead: lena, status }
}

// Returns the rule that this edit breaks, or "". It starts from a State with a whole project and a
// divided one. Report 2 was applied, and report 3 is waiting.
fn broken_by(user_id: Str, role: Role, make_edit: fn(edit State)) -> Text {
  var before = State {}
  plan: List<(NodeId, Node)> = [
    (whole, project),
    (divided, Node { ..project, parent: none, parts: [whole] }),
  ]
  _ = before.save_plan(stamp, replanned, plan)
  before.save_report(stamp, report(2, whole, :applied))
  before.save_report(stamp, report(3, divided, :waiting))

  var after = copy before, tx = saved_state.fake_tx(user_id, Moment.epoch(), role.rank)
  make_edit(edit after)
  saved_state.run_rules(before, after, edit tx)
  tx.broken_rule.map(broken => "{broken.text()}") else ""
}

test "a past revision never changes" {
  rule = "a past revision never changes"
  expect broken_by("pia", :planner, state => state.latest = 2) == rule
  expect broken_by("pia", :planner, state => state.log.remove(1)) == rule
  expect broken_by("pia", :planner, state => state.versions.put((whole, 3), project)) == rule
  expect broken_by("pia", :planner, state => state.readings.remove((milestone, 2))) == rule
  expect broken_by("pia", :planner, state => state.placements.remove((0, whole))) == rule
}

fn replan(edit state: State) { _ = state.save_plan(stamp, replanned, [(whole, project)]) }

test "only planners change the plan" {
  expect broken_by("pia", :planner, replan) == ""
  expect broken_by("lena", :lead, replan) == "only planners change the plan"
}

test "only an applied report changes progress" {
  reading = Reading { progress: 100, as_of: Moment.epoch() + 2h, report: 4 }
  expect broken_by("pia", :planner, state => {
    replan(edit state)
    state.readings.insert((milestone, 4), reading)
  }) == "only an applied report changes progress"

  expect broken_by("lena", :lead, state => {
    state.save_report(stamp, report(4, divided, :waiting))
    state.readings.insert((milestone, 4), Reading { ..reading, progress: 50 })
  }) == "only an applied report changes progress"
}

test "no report overwrites one about a later time" {
  stale = report(4, whole, :applied, as_of: Moment.epoch())
  expect broken_by("lena", :lead, state => state.save_report(stamp, stale))
    == "no report overwrites one about a later time"
}

fn saving_breaks(user_id: Str, role: Role, saved: Report) -> Text {
  broken_by(user_id, role, state => state.save_report(stamp, saved))
}

test "leads file reports, and planners settle those that wait" {
  rule = "leads file reports, and planners settle those that wait"
  expect saving_breaks("lena", :lead, report(4, whole, :applied)) == ""
  expect saving_breaks("leo", :lead, report(4, whole, :applied)) == rule
  expect saving_breaks("lena", :lead, report(4, divided, :applied)) == rule

  accepted = report(3, divided, :applied)
  expect saving_breaks("pia", :planner, accepted) == ""
  expect saving_breaks("lena", :lead, accepted) == rule
  expect saving_breaks("pia", :planner, Report { ..accepted, progress: 99 }) == rule
  expect saving_breaks("pia", :planner, report(2, whole, :rejected)) == rule
  expect broken_by("pia", :planner, state => state.reports.remove(3)) == rule
}
