// The rules about the tree's shape, which `State.rules` asks of each node that a change saved.
// They don't call the checks in planning.stet, so that one slip there can't get past both.
part of state

spec fn State.is_fair_after(self, before: State) -> Bool {
  before.is_valid() and @is_valid() and @keeps_shape(before)
}

// The rules mostly ask for a node that has just been saved, and `get` finds that faster than a
// walk.
fn State.node_now(self, id: NodeId) -> Node? {
  claim result == @current(id)

  if id != nodes.root_id and @versions.get((id, @latest)) is some(saved) { return saved }
  @node_at(id, @latest)
}

// A node keeps its level, so this stays true for the children that the change didn't save.
fn State.is_one_level_down(self, before: State, id: NodeId) -> Bool {
  claim if @is_fair_after(before) { result }

  node = @node_now(id) else return true
  if before.node_now(id) is some(was) and was.level != node.level { return false }
  parent_id =
    node.parent else return id == nodes.root_id or (node.level is :project and node.is_divided())
  @node_now(parent_id) is some(parent) and nodes.level_below(parent.level) == node.level
}

fn State.keeps_divided_out(self, before: State, id: NodeId) -> Bool {
  claim if @is_fair_after(before) { result }

  proof if @is_fair_after(before) { @knows_shape_of(before, id) }
  node = @node_now(id) else return true
  if before.node_now(id) is some(was) and was.is_divided() { return node == was }
  if node.is_divided() {
    return node.parent is none and @children_at(id, @latest).is_empty()
  }

  not (node.parent is some(parent_id)
    and @node_now(parent_id) is some(parent)
    and parent.is_divided())
}

fn State.stays_in_its_project(self, before: State, id: NodeId) -> Bool {
  claim if @is_fair_after(before) { result }

  was = before.node_now(id) else return true
  node = @node_now(id) else return true
  if was.level is not :milestone or node.parent == was.parent { return true }
  (some(project_id), some(part_id)) = (was.parent, node.parent) else return false
  @node_now(project_id) is some(project) and project.parts.has(part_id)
}

// A milestone has one parent, so if that's one of the parts, it's in just one of them.
fn State.divides_whole(self, before: State, id: NodeId) -> Bool {
  claim if @is_fair_after(before) { result }

  proof if @is_fair_after(before) { @knows_shape_of(before, id) }
  parts = @node_now(id)?.parts else return true
  if parts.is_empty() { return true }
  whole = before.node_now(id) else return false
  if whole.is_divided() { return parts == whole.parts }

  var weight: i128 = 0
  for at, part_id in parts {
    invariant weight == parts[..at].sum(each => @current(each)?.weight.units else 0)

    part = @node_now(part_id) else return false
    is_new = before.node_now(part_id) is none and (at == 0 or parts[at - 1] < part_id)
    if not is_new or part.parent != whole.parent { return false }
    weight += part.weight.units
  }

  for (milestone_id, was) in before.children_at(id, before.latest) {
    milestone = @node_now(milestone_id) else return false
    part_id = milestone.parent else return false
    if not parts.has(part_id) or milestone.weight != was.weight { return false }
  }

  weight == whole.weight.units
}
