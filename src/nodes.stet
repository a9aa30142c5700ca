// What the plan is made of. The ministry holds objectives, which hold programs, then projects and
// then milestones.
import json { Json }
import ./access { Person }

pub type NodeId = Int where it >= 0
pub type Name = Text where 1 <= it.size <= 400 and not it.is_blank()

// A weight only has meaning beside those of the node's siblings.
pub type Weight = Decimal(4) where 0 <= it <= 1_000_000_000

pub type Level = ministry | objective | program | project | milestone
pub Level is Json

pub table level_below(level: Level) -> Level? {
  :ministry  => :objective
  :objective => :program
  :program   => :project
  :project   => :milestone
  :milestone => none
}

// `State.rules` saves no other tree. Testing it again on the way up or down is what proves that
// such a walk ends, whatever the rows are.
pub fn expect_one_above(parent: Level, child: Level) {
  claim Int(child) == Int(parent) + 1

  if level_below(parent) != child { panic("a parent is one level above its child") }
}

// A node as planners have set it at one revision. Only a project has a lead. A project that's been
// divided has left the tree, so it has parts and no parent.
pub data Node {
  level: Level,
  name: Name,
  parent: NodeId?,
  weight: Weight,
  lead: Person? = none,
  parts: List<NodeId> = [],
}

pub fn Node.is_divided(self) -> Bool { not @parts.is_empty() }

// The fields that a change can set.
pub type Field = parent | weight | name | lead

// Whether taking that field from the other node would leave this one as it is.
pub spec fn Node.has_same(self, field: Field, other: Node) -> Bool {
  self == match field {
    :parent => Node { ..self, parent: other.parent }
    :weight => Node { ..self, weight: other.weight }
    :name => Node { ..self, name: other.name }
    :lead => Node { ..self, lead: other.lead }
  }
}

pub fn Node.agrees_on(self, field: Field, other: Node) -> Bool {
  claim result == @has_same(field, other)

  match field {
    :parent => @parent == other.parent
    :weight => @weight == other.weight
    :name => @name == other.name
    :lead => @lead == other.lead
  }
}

pub const root_id: NodeId = 0
pub const root = Node { level: :ministry, name: "Ministry", parent: none, weight: 1 }
