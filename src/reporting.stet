// Takes leads' reports. A report names its project and milestone by ids that never change, so it
// follows them wherever planners have moved them.
import error
import json { Json }
import ./dating { Arrival }
import ./edits { Revision, Stamp }
import ./nodes { NodeId }
import ./reports { Report }
import ./scores { Percent }
import ./state { State }

pub data NewReport is Json { milestone: NodeId, progress: Percent, as_of: Moment? }

// Whether the milestone's progress is about a later time than this.
spec fn has_later_progress(state: State, milestone: NodeId, time: Moment) -> Bool {
  state.reading_as_of(milestone, state.latest) is some(held) and held.as_of > time
}

pub fn submit(edit state: State, arrival: Arrival, project_id: NodeId, new: NewReport) -> Report {
  spec before = old state
  spec about = new.as_of else arrival.now
  spec is_outdated = has_later_progress(before, new.milestone, about)

  // It's taken from the project's lead, on any milestone that the project has had, however late.
  claim if before.is_valid() {
    succeeds
      == (before.current(project_id) is some(named)
        and named.level is :project
        and named.lead?.id == arrival.stamp.author.id
        and before.has_had_child(project_id, new.milestone)
        and about <= arrival.now + 2s)
  }

  // Only a division holds a report up. Where the project is now makes no difference.
  claim if succeeds {
    before.current(project_id) is some(named)
      and (result.status is :waiting) == not named.parts.is_empty()
  }

  // Otherwise it's applied, unless it's outdated. Winning a tie needs valid data, in which no other
  // report has a higher id.
  claim if succeeds and result.status is not :waiting {
    is_tie = before.reading_as_of(new.milestone, before.latest)?.as_of == result.as_of
    if before.is_valid() or not is_tie {
      result.status == if is_outdated { :superseded } else { :applied }
    }
  }

  // Only an undated report's time is rounded, and never so as to make it outdated.
  claim if succeeds {
    (new.as_of else arrival.stamp.at) <= result.as_of <= about
      and has_later_progress(before, new.milestone, result.as_of) == is_outdated
  }

  // Unless it waits, the milestone is still that project's.
  claim if succeeds and before.is_valid() and result.status is not :waiting {
    before.parent_as_of(new.milestone, before.latest) == project_id
  }

  // What's saved is what the lead said, and nothing else changes.
  claim if succeeds and before.is_valid() {
    (result.id, result.project, result.lead) == (state.latest, project_id, arrival.stamp.author)
      and (result.milestone, result.progress) == (new.milestone, new.progress)
      and state.has_taken(before, result)
  }

  claim if succeeds and before.is_valid() { state.is_valid() and state.keeps_shape(before) }

  stamp = arrival.stamp
  project = error.found(state.node_at(project_id, state.latest))
  error.check(project.level is :project, "Only a project takes reports.", code: "not_a_project")
  if project.lead?.id != stamp.author.id {
    fail error.forbidden("Only the project's lead may report on it.", code: "not_the_lead")
  }

  // A milestone only leaves a project when that's divided.
  proof if state.is_valid() { state.knows_milestone(project_id, new.milestone) }
  if not state.has_ever_held(project_id, new.milestone) {
    fail error.with_field(error.bad_request("isn't one of this project's"), "milestone")
  }

  id = state.latest + 1
  current = state.reading_at(new.milestone, state.latest)
  as_of = arrival.date(new.as_of, current)
  report = Report {
    id,
    project: project_id,
    milestone: new.milestone,
    progress: new.progress,
    as_of,
    lead: stamp.author,
    status: reports.first_status(project, current, as_of, id),
  }

  state.save_report(stamp, report)
  report
}

pub type Decision = accept | reject

// `based_on` is the revision that the planner was looking at. If it's left out, it's the one that
// divided the report's project.
pub data Settlement is Json { decision: Decision, based_on: Revision? }

// A report loses to one about a later time, or about the same time that came in after it.
spec fn has_lost(state: State, report: Report) -> Bool {
  state.reading_as_of(report.milestone, state.latest) is some(held)
    and (held.as_of > report.as_of or (held.as_of == report.as_of and held.report > report.id))
}

// Whether the milestone's progress is from someone other than this report's author, and isn't what
// it has been since `based_on`, or without that, for as long as the project has been divided.
spec fn has_unseen_progress(state: State, report: Report, based_on: Revision?) -> Bool {
  state.reading_as_of(report.milestone, state.latest) is some(held)
    and state.reports.row(held.report)?.lead.id != report.lead.id
    and any seen: Revision {
      (based_on == seen or (based_on is none and state.is_divided_since(report.project, seen)))
        and not state.has_reading_since(report.milestone, seen)
    }
}

// An accepted report goes to its milestone, in whichever part now has that. It doesn't overwrite
// what that part's lead has reported about a later time, or what the planner hasn't seen.
pub fn settle(edit state: State, stamp: Stamp, id: Revision, asked: Settlement) -> Report {
  spec before = old state

  // A decision on a waiting report is only refused for its `based_on`.
  claim if before.is_valid()
      and before.reports.row(id) is some(report)
      and report.status is :waiting {
    fails
      == ((asked.based_on else 0) > before.latest
        or (asked.decision is :accept
          and not has_lost(before, report)
          and has_unseen_progress(before, report, asked.based_on)))
  }

  claim if succeeds {
    before.reports.row(id) == Report { ..result, status: :waiting }
  }

  claim if succeeds { (result.status is :rejected) == (asked.decision is :reject) }

  claim if succeeds and asked.decision is :accept {
    result.status == if has_lost(before, result) { :superseded } else { :applied }
  }

  // What another lead has reported stays, unless the planner has seen it.
  claim if succeeds and before.is_valid() and has_unseen_progress(before, result, asked.based_on) {
    state.reading_as_of(result.milestone, state.latest)
      == before.reading_as_of(result.milestone, before.latest)
  }

  claim if succeeds and before.is_valid() { result.id == id and state.has_taken(before, result) }
  claim if succeeds and before.is_valid() { state.is_valid() and state.keeps_shape(before) }

  var report = error.found(state.reports.get(id))
  if report.status is not :waiting {
    fail error.conflict("The report is already {report.status}.", code: "not_waiting")
  }

  if asked.based_on is some(seen) { state.check_revision("based_on", seen) }
  current = state.reading_at(report.milestone, state.latest)
  report.status = match asked.decision {
    :accept => reports.status_against(current, report.as_of, report.id)
    :reject => :rejected
  }

  if report.status is :applied { check_seen(state, report, asked.based_on) }
  state.save_report(stamp, report)
  report
}

// Refuses to replace progress that someone else has reported since the planner looked.
fn check_seen(state: State, report: Report, based_on: Revision?) {
  claim if state.is_valid() { fails == has_unseen_progress(state, report, based_on) }

  held = state.reading_at(report.milestone, state.latest) else return
  author = state.reports.get(held.report)?.lead else panic("progress comes from a report")
  since = state.last_applied_at(report.milestone)
  seen = based_on else state.divided_at(report.project)
  if author.id == report.lead.id or since <= seen { return }

  // The name is safe to show, since a planner may list the members, and a LogLine escapes it.
  message = error.any_text(
    "The progress {held.progress}, reported by {author.name}, took effect at revision {since}."
  )

  fail error.conflict(message, code: "conflict")
}
