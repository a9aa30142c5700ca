// The stored data, and the rules that every change to it follows.
part lemmas, meaning, shape, validity

import error
import server/saved_state { Tx }
import server/store
import ./access
import ./edits { Edit, Entry, Revision, Stamp }
import ./history
import ./nodes { Field, Level, Node, NodeId }
import ./reports { Reading, Report }
import ./scores { Percent, Tree }

pub type State {
  pub readonly latest: Revision = 0,
  pub readonly last_node_id: NodeId = 0,
  pub readonly log: store.Table<Revision, Entry> = store.Table(),

  // Each node, as of each revision that changed it.
  versions: store.Table<(NodeId, Revision), Node> = store.Table(),

  // Each parent with each child that it has ever had, to find a subtree without reading the rest.
  placements: store.Table<(NodeId, NodeId), ()> = store.Table(),

  // Each milestone's progress, as of each revision that applied a report to it. It's kept apart
  // from the plan, so a planner's edit and a lead's never conflict.
  readings: store.Table<(NodeId, Revision), Reading> = store.Table(),

  // Each report by its id, with its status now.
  pub readonly reports: store.Table<Revision, Report, store.InMemory, ReportIndexes> =
    store.Table(),
}

pub State is store.Tables

pub data ReportIndexes { status: store.Index<Text> }

ReportIndexes is store.Indexes<Revision, Report> {
  fn add_keys(edit self, _id: Revision, report: Report) { @status.add(report.status.name) }
}

pub const database = saved_state.Database<State>.new()

// Refuses a request whose field names a revision that hasn't been made.
pub fn State.check_revision(self, field: Str, revision: Revision) {
  if revision > @latest {
    latest = @latest
    fail error.with_field(error.bad_request("the latest revision is {latest}"), field)
  }
}

// Returns none if the node hadn't been added by then.
pub fn State.node_at(self, id: NodeId, revision: Revision) -> Node? {
  claim result == @node_as_of(id, revision)

  if id == nodes.root_id { return nodes.root }
  history.find(@versions, id, revision)
}

pub fn State.reading_at(self, id: NodeId, revision: Revision) -> Reading? {
  claim result == @reading_as_of(id, revision)

  history.find(@readings, id, revision)
}

// A milestone is at 0 until its first report.
pub fn State.progress_at(self, id: NodeId, revision: Revision) -> Percent {
  claim result == @progress_as_of(id, revision)

  @reading_at(id, revision)?.progress else 0
}

pub data Span { after: Revision, through: Revision }

// Visits the revisions that changed a milestone's progress.
pub fn State.each_progress_change(self, id: NodeId, span: Span, visit: fn(Revision)) {
  var previous = @progress_at(id, span.after)
  for row in @readings.all().after((id, span.after)).through((id, span.through)) {
    progress = row.value().progress
    if progress != previous { visit(row.key().1) }
    previous = progress
  }
}

// Visits the revisions that changed one aspect of a node. `aspect` gets none for the time before
// the node was added.
pub fn State.each_plan_change<T: Equal + Owned>(
  self,
  id: NodeId,
  span: Span,
  aspect: fn(Node?) -> T,
  visit: fn(Revision),
) {
  var previous = aspect(@node_at(id, span.after))
  for row in @versions.all().after((id, span.after)).through((id, span.through)) {
    value = aspect(row.value())
    if value != previous { visit(row.key().1) }
    previous = value
  }
}

// The revision that gave a node's field the value that it has now.
pub fn State.last_set_at(self, id: NodeId, field: Field) -> Revision {
  claim if @is_valid() and id != nodes.root_id { @is_last_set_at(id, field, result) }

  current = @node_at(id, @latest) else panic("only a saved node's fields are set")
  history.true_since(@versions, id, @latest, node => node.agrees_on(field, current))
}

// The revision that divided a project.
pub fn State.divided_at(self, id: NodeId) -> Revision {
  claim if @is_valid() {
    every since: Revision { @is_divided_since(id, since) == (since >= result) }
  }

  history.true_since(@versions, id, @latest, node => node.is_divided())
}

// The revision at which the report that now decides a milestone's progress took effect.
pub fn State.last_applied_at(self, id: NodeId) -> Revision {
  claim every since: Revision { @has_reading_since(id, since) == (since >= result) }

  current = @reading_at(id, @latest) else panic("the milestone has been reported on")
  history.true_since(@readings, id, @latest, reading => reading == current)
}

pub fn State.has_ever_held(self, parent: NodeId, child: NodeId) -> Bool {
  @placements.has((parent, child))
}

// Each node that has been below this one at any revision, and perhaps some others.
pub fn State.ever_below(self, top: NodeId) -> Set<NodeId> {
  var found = Set<NodeId>(), parents: List<NodeId> = [top]
  while parents.pop() is some(parent) {
    for (_, child) in @placements.all().under(parent).keys() {
      if found.has(child) { continue }
      found.add(child)
      parents.push(child)
    }
  }

  found
}

// These are in the order that they were first added to the plan.
pub fn State.children_at(self, parent: NodeId, revision: Revision) -> List<(NodeId, Node)> {
  claim every (id, node) in result { @node_as_of(id, revision) == node and node.parent == parent }
  claim every i in 1..result.size { result[i - 1].0 < result[i].0 }
  claim if @is_valid() and revision <= @latest {
    every id: NodeId {
      if @parent_as_of(id, revision) == parent {
        any (child, _) in result { child == id }
      }
    }
  }

  placed = @placements.all().under(parent).keys()
  prove every j, later in placed {
    every i in 0..j { placed[i].1 < later.1 }
  }

  prove if @is_valid() and revision <= @latest {
    every id: NodeId {
      if @parent_as_of(id, revision) == parent { placed.has((parent, id)) }
    }
  }

  var children = List<(NodeId, Node)>()
  for at, (_, id) in placed {
    invariant every (child, node) in children {
      @node_as_of(child, revision) == node and node.parent == parent
    }

    invariant every i in 1..children.size { children[i - 1].0 < children[i].0 }
    invariant children.last() is none
      or (at > 0 and children[children.size - 1].0 <= placed[at - 1].1)
    invariant every i in 0..at {
      if @parent_as_of(placed[i].1, revision) == parent {
        any (child, _) in children { child == placed[i].1 }
      }
    }

    if @node_at(id, revision) is some(node) and node.parent == parent { children.push((id, node)) }
  }

  children
}

// Returns none if the node hadn't been added by then. A divided project has nothing below it.
pub fn State.tree_at(self, id: NodeId, revision: Revision) -> Tree? {
  claim (result is none) == (@node_as_of(id, revision) is none)
  claim if result is some(tree) and @is_valid() and revision <= @latest {
    tree.id == id and @matches(tree, all_at(revision))
  }

  @grow(id, try @node_at(id, revision), revision)
}

fn State.grow(self, id: NodeId, node: Node, revision: Revision) -> Tree {
  proved require @node_as_of(id, revision) == node
  claim result.id == id and result.weight == node.weight
  claim if @is_valid() and revision <= @latest { @matches(result, all_at(revision)) }
  claim terminates
  decreases Int(Level.milestone) - Int(node.level)

  if node.level is :milestone {
    return Tree { id, weight: node.weight, progress: @progress_at(id, revision) }
  }

  var children = List<Tree>()
  found = @children_at(id, revision)
  for at, (child_id, child) in found {
    invariant children.size == at
    invariant every i, tree in children {
      tree.id == found[i].0 and tree.weight == found[i].1.weight
    }

    invariant if @is_valid() and revision <= @latest {
      every tree in children { @matches(tree, all_at(revision)) }
    }

    nodes.expect_one_above(node.level, child.level)

    // allow(deep-input): `decreases` is proved, and starts at 4 or less.
    children.push(@grow(child_id, child, revision))
  }

  proof if @is_valid() and revision <= @latest {
    @are_the_children(children.map(tree => tree.id), id, revision)
  }

  Tree { id, weight: node.weight, children }
}

pub fn State.new_node_id(edit self) -> NodeId {
  claim result == old @last_node_id + 1
  claim @has_same_rows(old self) and @last_node_id == result
  claim if (old self).is_valid() { @is_valid() and @current(result) is none }

  @last_node_id += 1
  @last_node_id
}

fn State.begin_revision(edit self, stamp: Stamp, take action: Edit) {
  @latest += 1
  @log.insert(@latest, Entry { stamp, action })
}

// Saves a planner's edit as the next revision.
pub fn State.save_plan(
  edit self,
  stamp: Stamp,
  action: Edit,
  changed: [(NodeId, Node)],
) -> Revision {
  claim result == @latest and @last_node_id == old @last_node_id
  claim if (old self).is_valid() and every (id, _) in changed { 0 < id <= @last_node_id } {
    @has_saved(old self, changed)
  }

  @begin_revision(stamp, action)
  for (id, node) in changed {
    @versions.insert((id, @latest), node)
    if node.parent is some(parent) { @placements.put((parent, id), ()) }
  }

  @latest
}

// Saves a new report, or the decision on one that was waiting, as the next revision.
pub fn State.save_report(edit self, stamp: Stamp, report: Report) {
  spec is_fair = (old self).is_valid()
    and report.id <= old @latest + 1
    and (old self).current(report.milestone)?.level == :milestone
  claim if is_fair {
    @has_taken(old self, report) and @is_valid() and @keeps_shape(old self)
  }

  @begin_revision(stamp, if @reports.has(report.id) { :settle(report) } else { :report(report) })
  @reports.put(report.id, report)
  if report.status is :applied {
    reading = Reading { progress: report.progress, as_of: report.as_of, report: report.id }
    @readings.insert((report.milestone, @latest), reading)
  }

  proof if is_fair { reporting_keeps_it_valid(old self, self, report) }
}

pub State is saved_state.Stored {
  keeps_members = true

  // This runs after every change, whichever route made it. If a rule is broken, nothing is saved.
  fn rules(before: State, after: State, edit tx: Tx) {
    // A new table won't compile until it's listed here.
    State { latest, last_node_id: _, log, versions, placements, readings, reports: filed } = after

    past_is_fixed = latest >= before.latest
      and log.all_changes(
        before.log,
        (revision, was, _) => was is none and revision > before.latest,
      )
      and versions.all_changes(before.versions, ((_, revision), was, _) => {
        was is none and revision > before.latest
      })
      and readings.all_changes(before.readings, ((_, revision), was, _) => {
        was is none and revision > before.latest
      })
      and placements.all_old_rows(before.placements, _ => false)
    kept_past_is_fixed = tx.keeps_rule("a past revision never changes", past_is_fixed)
    proved require kept_past_is_fixed

    is_planner = tx.role >= access.planner_rank
    only_planners = versions.all_changes(before.versions, (_, _, _) => is_planner)
    tx.guard_rule("only planners change the plan", only_planners)

    in_levels =
      versions.all_changes(before.versions, ((id, _), _, _) => after.is_one_level_down(before, id))
    tx.guard_rule("a parent is one level above its child", in_levels)

    divided_out =
      versions.all_changes(before.versions, ((id, _), _, _) => after.keeps_divided_out(before, id))
    tx.guard_rule("a divided project leaves the tree for good, with nothing under it", divided_out)

    divided_whole =
      versions.all_changes(before.versions, ((id, _), _, _) => after.divides_whole(before, id))
    tx.guard_rule("a division keeps all of the weight, and each milestone once", divided_whole)

    milestones_stay = versions.all_changes(
      before.versions,
      ((id, _), _, _) => after.stays_in_its_project(before, id),
    )
    tx.guard_rule("a milestone only leaves its project for one of its parts", milestones_stay)

    only_reports = readings.all_changes(before.readings, ((milestone, revision), _, reading) => {
      log.get(revision)?.action is some(:report(report) | :settle(report))
        and report.status is :applied
        and report.milestone == milestone
        and reading == Reading { progress: report.progress, as_of: report.as_of, report: report.id }
    })

    kept_only_reports = tx.keeps_rule("only an applied report changes progress", only_reports)
    proved require kept_only_reports

    // Without this, progress could get past the rules on reports below by leaving their table
    // alone.
    is_on_file = readings.all_changes(before.readings, ((milestone, _), _, saved) => {
      reading = saved else return true
      filed.get(reading.report) is some(report)
        and before.reports.get(reading.report) != report
        and report.status is :applied
        and (report.milestone, report.progress) == (milestone, reading.progress)
    })

    tx.guard_rule("progress comes from a report that has just been filed or settled", is_on_file)

    moves_forward = readings.all_changes(before.readings, ((milestone, _), _, reading) => {
      held = before.reading_at(milestone, before.latest) else return true
      reading is some(new) and new.as_of >= held.as_of
    })

    kept_moves_forward = tx.keeps_rule("no report overwrites one about a later time", moves_forward)
    proved require kept_moves_forward

    filed_by_lead = filed.all_changes(before.reports, (_, was, report) => {
      was is not none or (report is some(new) and before.may_file(tx.user_id, new))
    })

    tx.guard_rule("only a project's lead reports, and only on its milestones", filed_by_lead)

    settled_once = filed.all_changes(before.reports, (_, was, report) => {
      held = was else return true
      held.status is :waiting
        and report is some(settled)
        and settled == Report { ..held, status: settled.status }
    })

    tx.guard_rule("a report only changes by being settled, once", settled_once)

    tx.guard_rule(
      "only planners settle reports",
      filed.all_old_rows(before.reports, _ => is_planner),
    )

    sets_roles = not tx.members.new_roles().is_empty()
    tx.guard_rule("only an admin changes a role", not sets_roles or tx.role >= access.admin_rank)

    // Changes are made one at a time, so this leaves an admin however they race.
    leaves_an_admin = not sets_roles or tx.members.get(tx.user_id)?.role == access.admin_rank
    tx.guard_rule("whoever changes a role is an admin afterwards", leaves_an_admin)

    // These never run. A new state is valid, so no route can ever make an invalid one, or be
    // refused by one of these rules. That leaves those about roles, which a proof can't tie to a
    // route.
    if not tx.skips_proof {
      proved require after.continues(before)
      proved require if before.is_valid() { after.is_valid() and after.keeps_shape(before) }
      proved require if before.is_valid() { in_levels and divided_out }
      proved require if before.is_valid() { divided_whole and milestones_stay }
      proved require if before.is_valid() { is_on_file and filed_by_lead and settled_once }
    }
  }
}

fn State.may_file(self, user_id: Str, report: Report) -> Bool {
  project = @node_now(report.project) else return false
  milestone = @node_now(report.milestone) else return false
  is_theirs = if project.is_divided() {
    @has_ever_held(report.project, report.milestone)
  } else {
    milestone.parent == report.project
  }

  project.lead?.id == user_id
    and report.lead.id == user_id
    and milestone.level is :milestone
    and is_theirs
    and project.is_divided() == (report.status is :waiting)
}
