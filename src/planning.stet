// The edits that planners make. Each is either refused, or saved as one revision.
part dividing, planning_lemmas, undoing

import error
import json { Json }
import server/members { Members }
import ./access { Person, member_named }
import ./edits { Addition, Division, Edit, Part, Revision, Stamp }
import ./merging { Wish }
import ./nodes { Field, Name, Node, NodeId, Weight }
import ./state { State }

// The ministry's quota, which keeps a read of the whole tree to a few seconds.
const max_nodes = 100_000

pub data NewNode is Json { parent: NodeId, name: Name, weight: Weight, lead: Text? }
pub data Added is Json { revision: Revision, id: NodeId }

pub fn add(edit state: State, stamp: Stamp, people: Members, new: NewNode) -> Added {
  claim if succeeds and (old state).is_valid() {
    (old state).current(result.id) is none
      and state.current(result.id) is some(added)
      and added.parent == new.parent
      and added.name == new.name
      and added.weight == new.weight
      and every other: NodeId {
        other == result.id or state.current(other) == (old state).current(other)
      }
  }

  claim if succeeds and (old state).is_valid() { state.is_valid() and state.keeps_shape(old state) }

  parent = error.check_field("parent", state.node_at(new.parent, state.latest), "doesn't exist")
  check_undivided(parent)
  level = error.check_field("parent", nodes.level_below(parent.level), "is a milestone")
  if (new.lead is not none) != (level is :project) {
    fail error.with_field(error.bad_request("is needed for a project, and only for one"), "lead")
  }

  lead = new.lead.map(name => checked_lead(people, member_named(people, name), present: none))
  id = allot_id(edit state)
  node = Node { level, name: new.name, parent: new.parent, weight: new.weight, lead }
  addition = Addition {
    node: id,
    level,
    name: new.name,
    parent: new.parent,
    weight: new.weight,
    lead,
  }

  revision = state.save_plan(stamp, :add(addition), [(id, node)])
  proof state.stays_valid(old state)
  Added { revision, id }
}

// `based_on` is the revision that the planner was looking at.
pub data Changes { based_on: Revision, parent: NodeId?, weight: Weight?, name: Name?, lead: Text? }
pub Changes is Json { null_is_none = false }

pub data Saved is Json { revision: Revision }

// Moves, reweights, renames or reassigns a node. If it's already as asked, no revision is made.
pub fn change(
  edit state: State,
  stamp: Stamp,
  people: Members,
  id: NodeId,
  asked: Changes,
) -> Saved {
  spec before = old state

  // It sets what was asked for, only over values that the planner saw at `based_on`.
  claim if succeeds and before.is_valid() {
    before.node_as_of(id, asked.based_on) is some(shown)
      and before.current(id) is some(was)
      and state.current(id) is some(now)
      and now.parent == (asked.parent else was.parent)
      and now.weight == (asked.weight else was.weight)
      and now.name == (asked.name else was.name)
      and (asked.lead is not none or now.lead == was.lead)
      and (now.parent == was.parent or shown.parent == was.parent)
      and (now.weight == was.weight or shown.weight == was.weight)
      and (now.name == was.name or shown.name == was.name)
      and (now.lead == was.lead or shown.lead == was.lead)
  }

  claim if succeeds and before.is_valid() {
    every other: NodeId { other == id or state.current(other) == before.current(other) }
  }

  claim if succeeds and before.is_valid() { state.is_valid() and state.keeps_shape(before) }

  current = editable_node(state, id)
  if asked.parent is some(parent) { check_move(state, current, parent) }
  if asked.lead is not none and current.level is not :project {
    fail error.with_field(error.bad_request("is only for a project"), "lead")
  }

  lead = asked.lead.map(name => checked_lead(people, member_named(people, name), current.lead))
  wish = Wish { parent: asked.parent, weight: asked.weight, name: asked.name, lead }
  seen = node_as_seen(state, id, asked.based_on)
  save_change(edit state, stamp, id, current, merging.merge(seen, current, wish))
}

fn save_change(edit state: State, stamp: Stamp, id: NodeId, current: Node, wanted: Node) -> Saved {
  proved require state.current(id) == current and is_fair_change(state, id, wanted)

  proof if state.is_valid() { state.has_no_node_yet(id) }
  if wanted == current { return Saved { revision: state.latest } }
  action: Edit = :change(edits.change_between(id, current, wanted))
  changed = [(id, wanted)]
  revision = state.save_plan(stamp, action, changed)
  proof if (old state).is_valid() {
    change_keeps_shape(old state, state, changed[0].0, changed[0].1)
  }

  Saved { revision }
}

fn editable_node(state: State, id: NodeId) -> Node {
  claim if succeeds {
    id != nodes.root_id and state.current(id) == result and result.parts.is_empty()
  }

  error.check(id != nodes.root_id, "The root can't be changed.", code: "is_root")
  node = error.found(state.node_at(id, state.latest))
  check_undivided(node)
  node
}

fn check_undivided(node: Node) {
  if node.is_divided() {
    fail error.conflict("The project has been divided.", code: "divided")
  }
}

fn node_as_seen(state: State, id: NodeId, based_on: Revision) -> Node {
  state.check_revision("based_on", based_on)
  error.check_field("based_on", state.node_at(id, based_on), "is before the node was added")
}

// `found` is none if the planner gave a name that no member has.
fn checked_lead(people: Members, take found: Person?, present: Person?) -> Person {
  if found is some(person) and access.may_lead(people, person, present) { return person }
  fail error.with_field(error.bad_request("isn't a member who can lead a project"), "lead")
}

// A node keeps its level, so a move can't make a cycle. A milestone stays in its project, where a
// late report will look for it.
fn check_move(state: State, node: Node, parent_id: NodeId) {
  claim if succeeds {
    state.current(parent_id) is some(parent)
      and Int(node.level) == Int(parent.level) + 1
      and (node.level is not :milestone or node.parent == parent_id)
  }

  if node.level is :milestone and node.parent != parent_id {
    fail error.with_field(error.bad_request("can't be changed for a milestone"), "parent")
  }

  parent = error.check_field("parent", state.node_at(parent_id, state.latest), "doesn't exist")
  if nodes.level_below(parent.level) != node.level {
    fail error.with_field(error.bad_request("isn't one level above the node"), "parent")
  }
}

fn allot_id(edit state: State) -> NodeId {
  if state.last_node_id >= max_nodes {
    fail error.conflict("The tree already has {max_nodes} nodes.", code: "tree_full")
  }

  state.new_node_id()
}
