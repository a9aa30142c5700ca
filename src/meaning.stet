// What the saved rows mean, in the plainest terms. Only claims use these, so they needn't be fast,
// and they mustn't call the code that they judge.
part of state

pub spec fn State.node_as_of(self, id: NodeId, revision: Revision) -> Node? {
  if id == nodes.root_id { nodes.root } else { history.as_of(@versions, id, revision) }
}

pub spec fn State.current(self, id: NodeId) -> Node? { @node_as_of(id, @latest) }

pub spec fn State.parts_of(self, id: NodeId) -> [NodeId] { @current(id)?.parts else [] }

pub spec fn State.parent_as_of(self, id: NodeId, revision: Revision) -> NodeId? {
  @node_as_of(id, revision)?.parent
}

pub spec fn State.has_had_child(self, parent: NodeId, child: NodeId) -> Bool {
  any revision: Revision {
    revision <= @latest and @parent_as_of(child, revision) == parent
  }
}

pub spec fn State.reading_as_of(self, id: NodeId, revision: Revision) -> Reading? {
  history.as_of(@readings, id, revision)
}

pub spec fn State.progress_as_of(self, id: NodeId, revision: Revision) -> Percent {
  @reading_as_of(id, revision)?.progress else 0
}

pub spec fn State.has_same_progress(self, from: Revision, to: Revision) -> Bool {
  every id: NodeId { @progress_as_of(id, from) == @progress_as_of(id, to) }
}

// Whether this is `earlier` with only later revisions added. `State.rules` proves that of every
// change.
pub spec fn State.continues(self, earlier: State) -> Bool {
  @latest >= earlier.latest
    and @last_node_id >= earlier.last_node_id
    and history.agree_through(@versions, earlier.versions, earlier.latest)
    and history.agree_through(@readings, earlier.readings, earlier.latest)
}

// So it holds across any number of changes.
pub proof fn continuing_adds_up(first: State, second: State, third: State) {
  require second.continues(first) and third.continues(second)
  claim third.continues(first)
}

// A node and its progress read the same at a past revision, whatever has been saved since.
pub proof fn past_nodes_read_the_same(earlier: State, later: State, revision: Revision) {
  require later.continues(earlier) and revision <= earlier.latest
  claim every id: NodeId {
    later.node_as_of(id, revision) == earlier.node_as_of(id, revision)
  } by {
    history.ignores_later_rows(later.versions, earlier.versions, earlier.latest, id, revision)
  }

  claim every id: NodeId {
    later.reading_as_of(id, revision) == earlier.reading_as_of(id, revision)
  } by {
    history.ignores_later_rows(later.readings, earlier.readings, earlier.latest, id, revision)
  }
}
