// What's true of the saved data at every revision, and how an edit may change it. Only claims use
// these.
part of state

pub spec fn State.is_valid(self) -> Bool {
  opaque

  @has_nothing_ahead()
    and @has_exact_placements()
    and @has_reports_on_milestones()
    and every id: NodeId {
      every revision: Revision {
        if revision <= @latest { @is_in_place(id, revision) and @has_lasted(id, revision) }
      }
    }
}

pub proof fn new_state_is_valid() { claim State {}.is_valid() }

// No row is under a revision or an id that hasn't been given out.
spec fn State.has_nothing_ahead(self) -> Bool {
  every id: NodeId {
    every revision: Revision {
      (@versions.row((id, revision)) is none or (revision <= @latest and 0 < id <= @last_node_id))
        and (@readings.row((id, revision)) is none or revision <= @latest)
    }
  }
}

spec fn State.has_exact_placements(self) -> Bool {
  every parent: NodeId {
    every child: NodeId {
      (@placements.row((parent, child)) is not none) == @has_had_child(parent, child)
    }
  }
}

spec fn State.has_reports_on_milestones(self) -> Bool {
  (every id: Revision {
    if @reports.row(id) is some(report) {
      report.id == id and id <= @latest and @current(report.milestone)?.level == :milestone
    }
  })
    and every id: NodeId {
      every revision: Revision {
        if @readings.row((id, revision)) is some(reading) {
          reading.report <= @latest and @current(id)?.level == :milestone
        }
      }
    }
}

// Only the root and a divided project have no parent. Any other node's is one level above it, and
// isn't divided.
pub spec fn State.is_in_place(self, id: NodeId, revision: Revision) -> Bool {
  node = @node_as_of(id, revision) else return true
  parent_id =
    node.parent else return id == nodes.root_id or (node.level is :project and node.parts.size > 0)

  parent = @node_as_of(parent_id, revision) else return false
  Int(node.level) == Int(parent.level) + 1 and node.parts.size == 0 and parent.parts.size == 0
}

// A node that was there then is still there, at the same level. A milestone is still in the same
// project, unless that has been divided.
spec fn State.has_lasted(self, id: NodeId, revision: Revision) -> Bool {
  was = @node_as_of(id, revision) else return true
  node = @current(id) else return false
  if node.level != was.level { return false }
  if node.level is not :milestone or node.parent == was.parent { return true }
  was.parent is some(project) and @parts_of(project).size > 0
}

// Whether a change from `before` has left this node as the rules about the shape allow.
pub spec fn State.keeps_shape_of(self, before: State, id: NodeId) -> Bool {
  if not @is_in_place(id, @latest) { return false }
  was = before.current(id) else return @parts_of(id).size == 0
  node = @current(id) else return false
  if was.parts.size > 0 { return node == was }
  if node.level != was.level { return false }
  if node.parts.size > 0 { return @is_whole_division(before, id) }
  if node.level is not :milestone or node.parent == was.parent { return true }
  was.parent is some(project) and node.parent is some(part) and @parts_of(project).has(part)
}

pub spec fn State.keeps_shape(self, before: State) -> Bool {
  opaque

  every id: NodeId { @keeps_shape_of(before, id) }
}

// The parts are new and all different. They stand where the project stood and share out exactly its
// weight, and each of its milestones has moved to one of them, with nothing else changed.
pub spec fn State.is_whole_division(self, before: State, id: NodeId) -> Bool {
  whole = before.current(id) else return false
  parts = @parts_of(id)
  (every i in 1..parts.size { parts[i - 1] < parts[i] })
    and (every part in parts {
      before.current(part) is none and @current(part) is some(node) and node.parent == whole.parent
    })
    and parts.sum(part => @current(part)?.weight.units else 0) == whole.weight.units
    and every held: NodeId {
      if before.current(held) is some(was) and was.parent == id {
        @current(held) is some(node)
          and node.parent is some(part)
          and parts.has(part)
          and node == Node { ..was, parent: part }
      }
    }
}

// Whether this is `before` with one more revision, which only saved nodes.
pub spec fn State.is_replanned(self, before: State) -> Bool {
  @latest == before.latest + 1
    and @last_node_id >= before.last_node_id
    and identical(@readings, before.readings)
    and identical(@reports, before.reports)
    and history.agree_through(@versions, before.versions, before.latest)
    and @has_nothing_ahead()
    and every parent: NodeId {
      every child: NodeId {
        (@placements.row((parent, child)) is not none)
          == (before.placements.row((parent, child)) is not none
            or @parent_as_of(child, @latest) == parent)
      }
    }
}

pub spec fn State.has_same_rows(self, other: State) -> Bool {
  identical(self, State { ..other, last_node_id: @last_node_id })
}

// Whether this is `before` with just these nodes saved, in one more revision.
pub spec fn State.has_saved(self, before: State, changed: [(NodeId, Node)]) -> Bool {
  @is_replanned(before)
    and (every (id, node) in changed { @current(id) == node })
    and every id: NodeId {
      (any (saved, _) in changed { saved == id }) or @current(id) == before.current(id)
    }
}

// Whether this is `before` with one more revision, which saved this report. No node has changed,
// and no progress, unless the report was applied, when it's now its own milestone's.
pub spec fn State.has_taken(self, before: State, report: Report) -> Bool {
  @latest == before.latest + 1
    and @reports.row(report.id) == report
    and @reports.differs_only_at(before.reports, report.id)
    and every id: NodeId {
      @current(id) == before.current(id)
        and @reading_as_of(id, @latest)
          == if id == report.milestone and report.status is :applied {
            Reading { progress: report.progress, as_of: report.as_of, report: report.id }
          } else {
            before.reading_as_of(id, before.latest)
          }
    }
}
