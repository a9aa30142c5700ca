// What leads report, and which report decides a milestone's progress.
import json { Json }
import ./access { Person }
import ./edits { Revision }
import ./nodes { Node, NodeId }
import ./scores { Percent }

// A report is superseded if its milestone already had one about a later time. One on a
// divided project is waiting until a planner accepts or rejects it.
pub type Status = applied | superseded | waiting | rejected

// A report's id is the revision at which it came in.
pub data Report {
  id: Revision,
  project: NodeId,
  milestone: NodeId,
  progress: Percent,
  as_of: Moment,
  lead: Person,
  status: Status,
}

pub Report is Json

// A milestone's progress, and the report that it came from.
pub data Reading { progress: Percent, as_of: Moment, report: Revision }

// The status of a report as it comes in.
pub fn first_status(project: Node, current: Reading?, as_of: Moment, id: Revision) -> Status {
  if project.is_divided() { :waiting } else { status_against(current, as_of, id) }
}

// Of two reports about the same moment, the one that came in second is a correction.
pub fn status_against(current: Reading?, as_of: Moment, id: Revision) -> Status {
  if current is some(held) and (held.as_of, held.report) > (as_of, id) {
    :superseded
  } else {
    :applied
  }
}
