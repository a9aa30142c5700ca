// What the saved rows mean, in the plainest terms. Only claims use these, so they needn't be fast,
// and they mustn't call the code that they judge.
part of state

pub spec fn State.node_as_of(self, id: NodeId, revision: Revision) -> Node? {
  if id == nodes.root_id { nodes.root } else { history.as_of(@versions, id, revision) }
}

pub spec fn State.current(self, id: NodeId) -> Node? { @node_as_of(id, @latest) }

pub spec fn State.parts_of(self, id: NodeId) -> [NodeId] { @current(id)?.parts else [] }

pub spec fn State.is_divided_since(self, id: NodeId, since: Revision) -> Bool {
  every revision: Revision {
    if since <= revision <= @latest {
      @node_as_of(id, revision) is some(node) and node.parts.size > 0
    }
  }
}

pub spec fn State.parent_as_of(self, id: NodeId, revision: Revision) -> NodeId? {
  @node_as_of(id, revision)?.parent
}

pub spec fn State.has_had_child(self, parent: NodeId, child: NodeId) -> Bool {
  any revision: Revision {
    revision <= @latest and @parent_as_of(child, revision) == parent
  }
}

// Whether the field has had its present value from this revision on, and didn't just before.
pub spec fn State.is_last_set_at(self, id: NodeId, field: Field, since: Revision) -> Bool {
  since <= @latest
    and (since == 0 or not @has_present_value(id, field, since - 1))
    and every revision: Revision {
      if since <= revision <= @latest { @has_present_value(id, field, revision) }
    }
}

spec fn State.has_present_value(self, id: NodeId, field: Field, revision: Revision) -> Bool {
  @node_as_of(id, revision) is some(then)
    and @current(id) is some(now)
    and then.has_same(field, now)
}

pub spec fn State.reading_as_of(self, id: NodeId, revision: Revision) -> Reading? {
  history.as_of(@readings, id, revision)
}

// Whether the same report has decided the milestone's progress from this revision on.
pub spec fn State.has_reading_since(self, id: NodeId, since: Revision) -> Bool {
  every revision: Revision {
    if since <= revision <= @latest { @reading_as_of(id, revision) == @reading_as_of(id, @latest) }
  }
}

pub spec fn State.progress_as_of(self, id: NodeId, revision: Revision) -> Percent {
  @reading_as_of(id, revision)?.progress else 0
}

pub spec fn State.has_same_progress(self, from: Revision, to: Revision) -> Bool {
  every id: NodeId { @progress_as_of(id, from) == @progress_as_of(id, to) }
}

// In the order of their ids.
pub spec fn State.children_as_of(self, parent: NodeId, revision: Revision) -> [NodeId] {
  @children_up_to(@last_node_id, parent, revision)
}

spec fn State.children_up_to(self, last: NodeId, parent: NodeId, revision: Revision) -> [NodeId] {
  opaque

  claim every id in result { id <= last and @parent_as_of(id, revision) == parent }
  claim every id: NodeId {
    if id <= last and @parent_as_of(id, revision) == parent { result.has(id) }
  }

  claim every i in 1..result.size { result[i - 1] < result[i] }
  decreases last

  if last == nodes.root_id { return [] }
  earlier = @children_up_to(last - 1, parent, revision)
  if @parent_as_of(last, revision) == parent { earlier + [last] } else { earlier }
}

// The revisions that a score takes the tree's shape, the weights and the progress from.
pub data Mix { shape: Revision, weights: Revision, progress: Revision }

pub spec fn all_at(revision: Revision) -> Mix {
  Mix { shape: revision, weights: revision, progress: revision }
}

// A node that wasn't there at `mix.weights` keeps the weight that it has in the shape.
pub spec fn State.weight_in(self, id: NodeId, mix: Mix) -> Int {
  (@node_as_of(id, mix.weights) else @node_as_of(id, mix.shape))?.weight.units else 0
}

// In millionths of a point. A node that isn't in the shape scores 0.
pub spec fn State.score_in(self, id: NodeId, mix: Mix) -> Int {
  node = @node_as_of(id, mix.shape) else return 0
  @roll_up(id, mix, Int(Level.milestone) - Int(node.level))
}

spec fn State.roll_up(self, id: NodeId, mix: Mix, levels_below: Int) -> Int {
  decreases levels_below

  if levels_below <= 0 { return @progress_as_of(id, mix.progress).units }
  children = @children_as_of(id, mix.shape)
  total = children.sum(child => @weight_in(child, mix))
  earned = children.sum(child => @weight_in(child, mix) * @roll_up(child, mix, levels_below - 1))
  if total == 0 { 0 } else { earned / total }
}

// Whether the tree has exactly what's below its top node, with those weights and that progress.
pub spec fn State.matches(self, tree: Tree, mix: Mix) -> Bool {
  node = @node_as_of(tree.id, mix.shape) else return false
  if node.level is :milestone {
    return tree.children.size == 0 and tree.progress == @progress_as_of(tree.id, mix.progress)
  }

  tree.progress == 0
    and tree.children.map(child => child.id) == @children_as_of(tree.id, mix.shape)
    and every child in tree.children {
      child.weight.units == @weight_in(child.id, mix) and @matches(child, mix)
    }
}

// Whether this is `earlier` with only later revisions added. `State.rules` proves that of every
// change.
pub spec fn State.continues(self, earlier: State) -> Bool {
  @latest >= earlier.latest
    and @last_node_id >= earlier.last_node_id
    and history.agree_through(@versions, earlier.versions, earlier.latest)
    and history.agree_through(@readings, earlier.readings, earlier.latest)
}

// So it holds across any number of changes.
pub proof fn continuing_adds_up(first: State, second: State, third: State) {
  require second.continues(first) and third.continues(second)
  claim third.continues(first)
}

// A node and its progress read the same at a past revision, whatever has been saved since.
pub proof fn past_nodes_read_the_same(earlier: State, later: State, revision: Revision) {
  require later.continues(earlier) and revision <= earlier.latest
  claim every id: NodeId {
    later.node_as_of(id, revision) == earlier.node_as_of(id, revision)
  } by {
    history.ignores_later_rows(later.versions, earlier.versions, earlier.latest, id, revision)
  }

  claim every id: NodeId {
    later.reading_as_of(id, revision) == earlier.reading_as_of(id, revision)
  } by {
    history.ignores_later_rows(later.readings, earlier.readings, earlier.latest, id, revision)
  }
}

// A node's children and its score read the same at past revisions, whatever has been saved since.
pub proof fn past_scores_read_the_same(earlier: State, later: State, id: NodeId, mix: Mix) {
  require earlier.is_valid() and later.is_valid() and later.continues(earlier)
  require max(mix.shape, max(mix.weights, mix.progress)) <= earlier.latest
  claim later.children_as_of(id, mix.shape) == earlier.children_as_of(id, mix.shape)
  claim later.score_in(id, mix) == earlier.score_in(id, mix)

  // All that the score is made from reads the same.
  proof {
    past_nodes_read_the_same(earlier, later, mix.shape)
    past_nodes_read_the_same(earlier, later, mix.weights)
    past_nodes_read_the_same(earlier, later, mix.progress)
  }

  scores_agree(earlier, mix, later, mix, id)
}
