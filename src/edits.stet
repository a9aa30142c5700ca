// What the log records about each revision.
import json { Json }
import server/saved_state { Tx }
import ./access { Person }
import ./nodes { Level, Name, Node, NodeId, Weight }
import ./reports { Report }

// Each edit makes the next revision. At revision 0 there's only the root.
pub type Revision = Int where it >= 0

// Who made an edit, and when it was saved.
pub data Stamp { author: Person, at: Moment }

// `settle` is a planner's decision on a report that was waiting.
pub type Edit = add(Addition) | change(Change) | divide(Division) | report(Report) | settle(Report)
pub Edit is Json { tag = :member("type") }

pub data Addition {
  node: NodeId,
  level: Level,
  name: Name,
  parent: NodeId,
  weight: Weight,
  lead: Person?,
}

// This has just the fields that changed. A new parent is a move.
pub data Change {
  node: NodeId,
  parent: Shift<NodeId?>?,
  weight: Shift<Weight>?,
  name: Shift<Name>?,
  lead: Shift<Person?>?,
}

pub data Shift<T> { from: T, to: T }

pub fn change_between(id: NodeId, before: Node, after: Node) -> Change {
  Change {
    node: id,
    parent: shift(before.parent, after.parent),
    weight: shift(before.weight, after.weight),
    name: shift(before.name, after.name),
    lead: shift(before.lead, after.lead),
  }
}

// Puts back the fields that this change altered, and leaves the node's others as they are.
pub fn Change.undone_in(self, node: Node) -> Node {
  Node {
    ..node,
    parent: @parent?.from else node.parent,
    weight: @weight?.from else node.weight,
    name: @name?.from else node.name,
    lead: @lead?.from else node.lead,
  }
}

fn shift<T: Equal + Copy>(from: T, to: T) -> Shift<T>? {
  if from == to { none } else { Shift { from, to } }
}

pub data Division { node: NodeId, parts: List<Part> }
pub data Part { node: NodeId, name: Name, weight: Weight, lead: Person?, milestones: List<NodeId> }

pub data Entry { stamp: Stamp, action: Edit }

pub data EntryView { revision: Revision, author: Person, at: Moment, action: Edit }
pub EntryView is Json { action as "edit" }

pub fn Entry.view(self, revision: Revision) -> EntryView {
  EntryView { revision, author: @stamp.author, at: @stamp.at, action: @action }
}

pub fn stamp(tx: Tx) -> Stamp {
  member = tx.members.get(tx.user_id) else panic("only members make edits")
  Stamp { author: Person { id: tx.user_id, name: member.name }, at: tx.now }
}
