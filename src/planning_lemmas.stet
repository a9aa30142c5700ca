// Why each of the planners' edits keeps the tree's shape.
part of planning

// The node is undivided and keeps its level. If it moves, that's to a parent one level above it.
spec fn is_fair_change(before: State, id: NodeId, node: Node) -> Bool {
  id != nodes.root_id
    and before.current(id) is some(was)
    and was.parts.is_empty()
    and node.parts.is_empty()
    and node.level == was.level
    and (node.parent == was.parent
      or (node.level is not :milestone
        and node.parent is some(to)
        and before.current(to) is some(parent)
        and Int(node.level) == Int(parent.level) + 1))
}

proof fn change_keeps_shape(before: State, after: State, id: NodeId, node: Node) {
  require before.is_valid() and after.has_saved(before, [(id, node)])
  require is_fair_change(before, id, node)
  claim after.is_valid() and after.keeps_shape(before)

  prove every other: NodeId { before.is_in_place(other, before.latest) }
  prove after.current(id) == node
  prove every other: NodeId { other == id or after.current(other) == before.current(other) }
  prove after.keeps_shape_of(before, id)

  after.stays_valid(before)
}

// The parts have the weights, leads and milestones that were asked for, and ids from `first` on.
spec fn are_as_asked(parts: [Part], asked: [NewPart], leads: [Person?], first: Int) -> Bool {
  every i, part in parts {
    part.node == first + i
      and leads.get(i) == some(part.lead)
      and asked.get(i) is some(new)
      and (part.weight, part.milestones) == (new.weight, new.milestones)
  }
}

spec fn saves(changed: [(NodeId, Node)], id: Int) -> Bool {
  any (saved, _) in changed { saved == id }
}

// Each node is one of the first `count` parts, whose ids start at `first`, or a milestone in one.
spec fn are_shared_out(
  changed: [(NodeId, Node)],
  whole: Node,
  milestones: Map<NodeId, Node>,
  parts: [Part],
  first: Int,
  count: Int,
) -> Bool {
  every (id, node) in changed {
    (first <= id < first + count
        and parts.get(id - first) is some(part)
        and node == Node { ..whole, name: node.name, weight: part.weight, lead: part.lead })
      or (milestones.get(id) is some(was)
        and node.parent is some(parent)
        and first <= parent < first + count
        and node == Node { ..was, parent })
  }
}

// None of the first `count` parts is left out, and nor is any of their milestones.
spec fn has_parts_up_to(changed: [(NodeId, Node)], parts: [Part], first: Int, count: Int) -> Bool {
  every i, part in parts {
    if i < count {
      saves(changed, first + i) and every id in part.milestones { saves(changed, id) }
    }
  }
}

proof fn division_keeps_shape(
  before: State,
  after: State,
  id: NodeId,
  whole: Node,
  milestones: Map<NodeId, Node>,
  parts: [Part],
  shared: [(NodeId, Node)],
  part_ids: List<NodeId>,
) {
  spec first = before.last_node_id + 1
  spec changed = shared + [(id, Node { ..whole, parent: none, parts: part_ids })]

  require before.is_valid() and before.current(id) == whole
  require whole.level is :project and whole.parts.is_empty()
  require every held: NodeId {
    milestones.get(held)
      == if before.parent_as_of(held, before.latest) == id { before.current(held) } else { none }
  }

  require parts.size >= 2 and parts.sum(part => part.weight.units) == whole.weight.units
  require every held, _ in milestones {
    any part in parts { part.milestones.has(held) }
  }

  require part_ids.size == parts.size and every i, part in part_ids { part == first + i }
  require are_shared_out(shared, whole, milestones, parts, first, parts.size)
  require has_parts_up_to(shared, parts, first, parts.size)
  require after.has_saved(before, changed)

  claim after.parts_of(id) == part_ids
  claim every i, part in part_ids { after.current(part)?.weight == parts[i].weight }

  claim after.is_valid() and after.keeps_shape(before)

  prove every other: NodeId { before.is_in_place(other, before.latest) }
  prove every other: NodeId { other < first or before.current(other) is none } by {
    before.has_no_node_yet(other)
  }

  prove every other: NodeId { part_ids.has(other) == (first <= other < first + parts.size) } by {
    prove if first <= other < first + parts.size { part_ids[other - first] == other }
  }

  prove every (saved, node) in shared { after.current(saved) == node }
  prove after.current(id) == Node { ..whole, parent: none, parts: part_ids }
  prove every i, part_id in part_ids {
    after.current(part_id) is some(part)
      and part == Node { ..whole, name: part.name, weight: parts[i].weight, lead: part.lead }
  }

  prove every held, _ in milestones { saves(shared, held) }
  prove every held, was in milestones {
    after.current(held) is some(node)
      and node.parent is some(part)
      and part_ids.has(part)
      and node == Node { ..was, parent: part }
  }

  prove every (saved, _) in changed { saved == id or milestones.has(saved) or part_ids.has(saved) }
  prove every other: NodeId {
    other == id
      or milestones.has(other)
      or part_ids.has(other)
      or after.current(other) == before.current(other)
  }

  prove part_ids.sum(part => after.current(part)?.weight.units else 0) == whole.weight.units
  prove after.is_whole_division(before, id)
  prove after.keeps_shape_of(before, id)
  prove every part in part_ids { after.keeps_shape_of(before, part) }
  prove every held, _ in milestones { after.keeps_shape_of(before, held) }
  prove every other: NodeId {
    other == id
      or milestones.has(other)
      or part_ids.has(other)
      or after.keeps_shape_of(before, other)
  }

  after.stays_valid(before)
}
