// Divides a project into new ones, which are its parts.
part of planning

// A part keeps the project's lead unless it names another.
data NewPart { name: Name, weight: Weight, lead: Text?, milestones: List<NodeId> }
pub data NewDivision is Json { based_on: Revision, parts: List<NewPart> }
pub data Divided is Json { revision: Revision, parts: List<NodeId> }

// Replaces a project by new ones, which share out its weight and its milestones. The milestones
// keep their ids, and so their progress.
pub fn divide(
  edit state: State,
  stamp: Stamp,
  people: Members,
  id: NodeId,
  new: NewDivision,
) -> Divided {
  // So `keeps_shape` isn't met by leaving the project whole.
  claim if succeeds and (old state).is_valid() {
    (old state).parts_of(id).size == 0
      and state.parts_of(id) == result.parts
      and result.parts.size == new.parts.size >= 2
      and every i, part in result.parts { state.current(part)?.weight == new.parts[i].weight }
  }

  // Wherever a part differs from the project, it replaces a value that the planner saw at
  // `based_on`. The weight isn't replaced, but shared out.
  claim if succeeds and (old state).is_valid() {
    (old state).node_as_of(id, new.based_on) is some(shown)
      and (old state).current(id) is some(was)
      and every part in result.parts {
        state.current(part) is some(now)
          and now.parent == was.parent
          and (now.name == was.name or shown.name == was.name)
          and (now.lead == was.lead or shown.lead == was.lead)
      }
  }

  claim if succeeds and (old state).is_valid() { state.is_valid() and state.keeps_shape(old state) }

  project = editable_node(state, id)
  leads = new.parts.map(part => part.lead_in(project, people))
  check_request(state, id, project, new, leads)
  milestones = Map.of_pairs(state.children_at(id, state.latest))
  check_parts(project.weight, milestones.keys(), new.parts)

  parts = make_parts(edit state, people, project, new.parts, leads)
  part_ids = parts.map(part => part.node)
  var changed = nodes_of(parts, project, milestones)
  spec (whole, made, shared) = (project, parts, changed)
  changed.push((id, Node { ..project, parent: none, parts: part_ids }))
  revision = state.save_plan(stamp, :divide(Division { node: id, parts }), changed)
  proof if (old state).is_valid() {
    division_keeps_shape(old state, state, id, whole, milestones, made, shared, part_ids)
  }

  Divided { revision, parts: part_ids }
}

// Who would lead this part, whatever their role is. It's none if the part names no real member.
fn NewPart.lead_in(self, project: Node, people: Members) -> Person? {
  name = @lead else return project.lead
  member_named(people, name)
}

fn check_request(state: State, id: NodeId, project: Node, new: NewDivision, leads: [Person?]) {
  error.check(project.level is :project, "Only a project can be divided.", code: "not_a_project")
  seen = node_as_seen(state, id, new.based_on)
  if new.parts.size < 2 or new.parts.any(part => part.milestones.is_empty()) {
    fail error.with_field(error.bad_request("must be two or more, each with a milestone"), "parts")
  }

  merging.check_division(seen, project, leads)
}

// This also refuses a division that was drawn up before someone else reweighted the project or
// added a milestone to it.
fn check_parts(weight: Weight, milestones: [NodeId], parts: [NewPart]) {
  claim if succeeds { parts.sum(part => part.weight.units) == weight.units }
  claim if succeeds {
    every id in milestones {
      any part in parts { part.milestones.has(id) }
    }
  }

  if parts.sum(part => part.weight.units) != weight.units {
    fail error.conflict("The parts' weights must add up to the project's.", code: "weights_differ")
  }

  if parts.flat_map(part => part.milestones).sorted() != milestones.sorted() {
    fail error.conflict(
      "Each of the project's milestones must go to one part.",
      code: "milestones_differ",
    )
  }
}

// Gives each part its id and its lead. Whether they may lead is checked here, and not when they're
// looked up, because the other refusals come first.
fn make_parts(
  edit state: State,
  people: Members,
  project: Node,
  asked: [NewPart],
  leads: [Person?],
) -> List<Part> {
  spec first = old state.last_node_id + 1
  claim if succeeds {
    state.has_same_rows(old state) and state.last_node_id + 1 == first + asked.size
  }

  claim if succeeds and (old state).is_valid() { state.is_valid() }
  claim if succeeds {
    result.size == asked.size and are_as_asked(result, asked, leads, first)
  }

  var parts = List<Part>()
  for at, NewPart { name, weight, milestones, .. } in asked {
    invariant state.has_same_rows(old state) and state.last_node_id + 1 == first + at

    lead = checked_lead(people, leads[at], project.lead)
    parts.push(Part { node: allot_id(edit state), name, weight, lead, milestones })
  }

  parts
}

// The nodes that the parts stand for: each new project, and each milestone under its new parent.
fn nodes_of(parts: [Part], project: Node, milestones: Map<NodeId, Node>) -> List<(NodeId, Node)> {
  spec first = parts.first()?.node else 0
  proved require every i, part in parts { part.node == first + i }
  claim are_shared_out(result, project, milestones, parts, first, parts.size)
  claim has_parts_up_to(result, parts, first, parts.size)

  var changed = List<(NodeId, Node)>()
  for at, Part { node: part_id, name, weight, lead, milestones: held } in parts {
    invariant has_parts_up_to(changed, parts, first, at)

    changed.push((part_id, Node { ..project, name, weight, lead }))
    for milestone_id in held {
      milestone = milestones.get(milestone_id) else panic("the parts were checked")
      changed.push((milestone_id, Node { ..milestone, parent: part_id }))
    }
  }

  changed
}
