// The steps that the proofs about the saved data are built from.
part of state

proof fn replanning_keeps_it_valid(before: State, after: State) {
  require before.is_valid() and after.is_replanned(before) and after.keeps_shape(before)
  claim after.is_valid()

  prove after.continues(before)
  prove every revision: Revision {
    if revision <= before.latest {
      every id: NodeId {
        after.node_as_of(id, revision) == before.node_as_of(id, revision)
      }
    }
  } by {
    past_nodes_read_the_same(before, after, revision)
  }

  prove every id: NodeId { after.keeps_shape_of(before, id) }
  prove after.has_exact_placements()
  prove every id: NodeId {
    every revision: Revision {
      if revision <= after.latest { after.is_in_place(id, revision) }
    }
  }

  prove every id: NodeId {
    every revision: Revision {
      if revision <= after.latest { after.has_lasted(id, revision) }
    }
  }
}

pub proof fn State.stays_valid(self, before: State) {
  claim if before.is_valid() and @is_replanned(before) and @keeps_shape(before) { @is_valid() }

  if before.is_valid() and @is_replanned(before) and @keeps_shape(before) {
    replanning_keeps_it_valid(before, self)
  }
}

pub proof fn State.has_no_node_yet(self, id: NodeId) {
  require @is_valid()
  claim id <= @last_node_id or @current(id) is none

  if id > @last_node_id { history.stays_in_force(@versions, id, 0, @latest) }
}

proof fn reporting_keeps_it_valid(before: State, after: State, report: Report) {
  spec key = (report.milestone, after.latest)

  require before.is_valid() and before.current(report.milestone)?.level == :milestone
  require after.latest == before.latest + 1 and after.last_node_id == before.last_node_id
  require identical(after.versions, before.versions)
    and identical(after.placements, before.placements)
  require report.id <= after.latest and after.reports.row(report.id) == report
  require after.reports.differs_only_at(before.reports, report.id)
  require if report.status is :applied {
    after.readings.differs_only_at(before.readings, key)
      and after.readings.row(key)
        == Reading { progress: report.progress, as_of: report.as_of, report: report.id }
  } else {
    identical(after.readings, before.readings)
  }

  claim after.has_taken(before, report) and after.is_valid() and after.keeps_shape(before)

  past_nodes_read_the_same(before, after, before.latest)
  prove every id: NodeId { after.current(id) == before.current(id) }
  prove after.has_taken(before, report)
  prove after.has_exact_placements()
  prove every id: NodeId { after.keeps_shape_of(before, id) }
}

// What a valid state says of a project's milestones, and of their reports.
pub proof fn State.knows_milestone(self, project_id: NodeId, id: NodeId) {
  require @is_valid() and @current(project_id)?.level == :project
  claim (@placements.row((project_id, id)) is not none) == @has_had_child(project_id, id)
  claim if @has_had_child(project_id, id) {
    @current(id) is some(node)
      and node.level is :milestone
      and (node.parent == project_id or @parts_of(project_id).size > 0)
  }

  claim if @reading_as_of(id, @latest) is some(reading) { reading.report <= @latest }

  history.comes_from_a_row(@readings, id, @latest)
}

proof fn State.knows_shape_of(self, before: State, id: NodeId) {
  require @is_fair_after(before)
  claim @keeps_shape_of(before, id) and before.is_in_place(id, before.latest)
  claim every other: NodeId { @is_in_place(other, @latest) }
}

// Only one list has a node's children in order.
proof fn State.are_the_children(self, ids: [NodeId], parent: NodeId, revision: Revision) {
  require @is_valid() and every i in 1..ids.size { ids[i - 1] < ids[i] }
  require every id in ids { @parent_as_of(id, revision) == parent }

  require every id: NodeId {
    if @parent_as_of(id, revision) == parent { ids.has(id) }
  }

  claim ids == @children_as_of(parent, revision)

  prove every id in ids { id <= @last_node_id } by {
    if id > @last_node_id { history.stays_in_force(@versions, id, 0, revision) }
  }

  same_members_sorted(ids, @children_as_of(parent, revision), (a, b) => a < b)
}

pub proof fn State.scores_the_same(self, tree: Tree, mix: Mix) {
  require @is_valid() and mix.shape <= @latest and @matches(tree, mix)
  claim tree.exact_score() == @score_in(tree.id, mix)

  if @node_as_of(tree.id, mix.shape) is some(node) and node.level is not :milestone {
    spec below = Int(Level.milestone) - Int(node.level) - 1
    spec ids = @children_as_of(tree.id, mix.shape)
    prove every i, child in tree.children { ids[i] == child.id }
    prove every child in tree.children {
      child.exact_score() == @roll_up(child.id, mix, below)
    } by {
      @scores_the_same(child, mix)
      prove @is_in_place(child.id, mix.shape)
    }

    prove tree.children.sum(child => child.weight.units) == ids.sum(id => @weight_in(id, mix))
    prove tree.children.sum(child => child.weight.units * child.exact_score())
      == ids.sum(id => @weight_in(id, mix) * @roll_up(id, mix, below))
  }
}

pub proof fn State.only_milestones_progress(self, id: NodeId, seen: Revision, revision: Revision) {
  require @is_valid() and seen <= @latest
  claim if @node_as_of(id, seen) is some(node) and node.level is not :milestone {
    @progress_as_of(id, revision) == 0
  }
}

// Whether two mixes, perhaps of two different histories, are made of the same things.
pub spec fn are_alike(a: State, in_a: Mix, b: State, in_b: Mix) -> Bool {
  every id: NodeId {
    a.node_as_of(id, in_a.shape) == b.node_as_of(id, in_b.shape)
      and a.weight_in(id, in_a) == b.weight_in(id, in_b)
      and a.progress_as_of(id, in_a.progress) == b.progress_as_of(id, in_b.progress)
  }
}

pub proof fn scores_agree(a: State, in_a: Mix, b: State, in_b: Mix, id: NodeId) {
  require a.is_valid() and b.is_valid() and are_alike(a, in_a, b, in_b)
  claim a.score_in(id, in_a) == b.score_in(id, in_b)
  claim a.children_as_of(id, in_a.shape) == b.children_as_of(id, in_b.shape)

  children_agree(a, in_a, b, in_b, id)
  if a.node_as_of(id, in_a.shape) is some(node) {
    roll_ups_agree(a, in_a, b, in_b, id, Int(Level.milestone) - Int(node.level))
  }
}

proof fn children_agree(a: State, in_a: Mix, b: State, in_b: Mix, id: NodeId) {
  require a.is_valid() and b.is_valid() and are_alike(a, in_a, b, in_b)
  claim a.children_as_of(id, in_a.shape) == b.children_as_of(id, in_b.shape)

  prove every child: NodeId {
    child <= a.last_node_id or a.node_as_of(child, in_a.shape) is none
  } by {
    if child > a.last_node_id { history.stays_in_force(a.versions, child, 0, in_a.shape) }
  }

  b.are_the_children(a.children_as_of(id, in_a.shape), id, in_b.shape)
}

proof fn roll_ups_agree(a: State, in_a: Mix, b: State, in_b: Mix, id: NodeId, levels_below: Int) {
  require a.is_valid() and b.is_valid() and are_alike(a, in_a, b, in_b)
  claim a.roll_up(id, in_a, levels_below) == b.roll_up(id, in_b, levels_below)
  decreases levels_below

  if levels_below > 0 {
    children_agree(a, in_a, b, in_b, id)
    prove every child in a.children_as_of(id, in_a.shape) {
      a.roll_up(child, in_a, levels_below - 1) == b.roll_up(child, in_b, levels_below - 1)
    } by {
      roll_ups_agree(a, in_a, b, in_b, child, levels_below - 1)
    }
  }
}
