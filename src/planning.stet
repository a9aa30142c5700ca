// The edits that planners make. Each is either refused, or saved as one revision.
import error
import json { Json }
import server/members { Members }
import ./access
import ./edits { Addition, Revision, Stamp }
import ./nodes { Name, Node, NodeId, Weight }
import ./state { State }

// The ministry's quota, which keeps a read of the whole tree to a few seconds.
const max_nodes = 100_000

pub data NewNode is Json { parent: NodeId, name: Name, weight: Weight, lead: Text? }
pub data Added is Json { revision: Revision, id: NodeId }

pub fn add(edit state: State, stamp: Stamp, people: Members, new: NewNode) -> Added {
  parent = error.check_field("parent", state.node_at(new.parent, state.latest), "doesn't exist")
  level = error.check_field("parent", nodes.level_below(parent.level), "is a milestone")
  if (new.lead is not none) != (level is :project) {
    fail error.with_field(error.bad_request("is needed for a project, and only for one"), "lead")
  }

  lead = new.lead.map(name => access.lead_named(people, name))
  id = allot_id(edit state)
  node = Node { level, name: new.name, parent: new.parent, weight: new.weight, lead }
  addition = Addition {
    node: id,
    level,
    name: new.name,
    parent: new.parent,
    weight: new.weight,
    lead,
  }

  Added { revision: state.save_plan(stamp, :add(addition), [(id, node)]), id }
}

fn allot_id(edit state: State) -> NodeId {
  if state.last_node_id >= max_nodes {
    fail error.conflict("The tree already has {max_nodes} nodes.", code: "tree_full")
  }

  state.new_node_id()
}
