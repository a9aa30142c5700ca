// Takes leads' reports. A report names its project and milestone by ids that never change, so it
// follows them wherever planners have moved them.
import error
import json { Json }
import ./edits { Revision, Stamp }
import ./nodes { NodeId }
import ./reports { Report }
import ./scores { Percent }
import ./state { State }

pub data NewReport is Json { milestone: NodeId, progress: Percent, as_of: Moment? }

pub fn submit(edit state: State, stamp: Stamp, project_id: NodeId, new: NewReport) -> Report {
  // Only a division holds a report up. Where the project is now makes no difference.
  claim if succeeds {
    (old state).node_at(project_id, old state.latest) is some(named)
      and (result.status is :waiting) == not named.parts.is_empty()
  }

  claim if succeeds and result.status is not :waiting {
    held = (old state).reading_at(new.milestone, old state.latest)
    if held is none or held is some(reading) and reading.as_of < result.as_of {
      result.status is :applied
    }
  }

  project = error.found(state.node_at(project_id, state.latest))
  error.check(project.level is :project, "Only a project takes reports.", code: "not_a_project")
  if project.lead?.id != stamp.author.id {
    fail error.forbidden("Only the project's lead may report on it.", code: "not_the_lead")
  }

  // A milestone only leaves a project when that's divided.
  if not state.has_ever_held(project_id, new.milestone) {
    fail error.with_field(error.bad_request("isn't one of this project's"), "milestone")
  }

  // A report dated ahead would supersede every true one until that date.
  as_of = new.as_of else stamp.at
  if as_of > stamp.at {
    fail error.with_field(error.bad_request("is in the future"), "as_of")
  }

  id = state.latest + 1
  current = state.reading_at(new.milestone, state.latest)
  report = Report {
    id,
    project: project_id,
    milestone: new.milestone,
    progress: new.progress,
    as_of,
    lead: stamp.author,
    status: reports.first_status(project, current, as_of, id),
  }

  state.save_report(stamp, report)
  report
}

pub type Decision = accept | reject

// An accepted report goes to its milestone, in whichever part now has that. It doesn't overwrite
// what that part's lead has reported about a later time.
pub fn settle(edit state: State, stamp: Stamp, id: Revision, decision: Decision) -> Report {
  var report = error.found(state.reports.get(id))
  if report.status is not :waiting {
    fail error.conflict("The report is already {report.status}.", code: "not_waiting")
  }

  current = state.reading_at(report.milestone, state.latest)
  report.status = match decision {
    :accept => reports.status_against(current, report.as_of, report.id)
    :reject => :rejected
  }

  state.save_report(stamp, report)
  report
}
