// Takes leads' reports. A report names its project and milestone by ids that never change, so it
// follows them wherever planners have moved them.
import error
import json { Json }
import ./edits { Stamp }
import ./nodes { NodeId }
import ./reports { Report }
import ./scores { Percent }
import ./state { State }

pub data NewReport is Json { milestone: NodeId, progress: Percent, as_of: Moment? }

pub fn submit(edit state: State, stamp: Stamp, project_id: NodeId, new: NewReport) -> Report {
  project = error.found(state.node_at(project_id, state.latest))
  error.check(project.level is :project, "Only a project takes reports.", code: "not_a_project")
  if project.lead?.id != stamp.author.id {
    fail error.forbidden("Only the project's lead may report on it.", code: "not_the_lead")
  }

  if state.node_at(new.milestone, state.latest)?.parent != project_id {
    fail error.with_field(error.bad_request("isn't one of this project's"), "milestone")
  }

  // A report dated ahead would supersede every true one until that date.
  as_of = new.as_of else stamp.at
  if as_of > stamp.at {
    fail error.with_field(error.bad_request("is in the future"), "as_of")
  }

  id = state.latest + 1
  report = Report {
    id,
    project: project_id,
    milestone: new.milestone,
    progress: new.progress,
    as_of,
    lead: stamp.author,
    status: reports.status_against(state.reading_at(new.milestone, state.latest), as_of, id),
  }

  state.save_report(stamp, report)
  report
}
