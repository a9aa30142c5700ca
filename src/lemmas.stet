// The steps that the proofs about the saved data are built from.
part of state

proof fn without_versions(state: State) {
  require state.latest == 0 and state.versions.contents().size() == 0
  claim every id: NodeId { id == nodes.root_id or state.node_as_of(id, 0) is none }
}

proof fn replanning_keeps_it_valid(before: State, after: State) {
  require before.is_valid() and after.is_replanned(before) and after.keeps_shape(before)
  claim after.is_valid()

  prove after.continues(before)
  prove every revision: Revision {
    if revision <= before.latest {
      every id: NodeId {
        after.node_as_of(id, revision) == before.node_as_of(id, revision)
      }
    }
  } by {
    past_nodes_read_the_same(before, after, revision)
  }

  prove every id: NodeId { after.keeps_shape_of(before, id) }
  prove after.has_exact_placements()
  prove after.has_reports_on_milestones()
  prove every id: NodeId {
    every revision: Revision {
      if revision <= after.latest { after.is_in_place(id, revision) }
    }
  }

  prove every id: NodeId {
    every revision: Revision {
      if revision <= after.latest { after.has_lasted(id, revision) }
    }
  }
}

pub proof fn State.stays_valid(self, before: State) {
  claim if before.is_valid() and @is_replanned(before) and @keeps_shape(before) { @is_valid() }

  if before.is_valid() and @is_replanned(before) and @keeps_shape(before) {
    replanning_keeps_it_valid(before, self)
  }
}

pub proof fn State.has_no_node_yet(self, id: NodeId) {
  require @is_valid()
  claim id <= @last_node_id or @current(id) is none

  if id > @last_node_id { history.stays_in_force(@versions, id, 0, @latest) }
}
