// Merges a planner's edit with those that others have made since the planner last looked.
import error
import ./access { Person }
import ./nodes { Field, Name, Node, NodeId, Weight }

// The fields that a planner wants to set.
pub data Wish { parent: NodeId?, weight: Weight?, name: Name?, lead: Person? }

// Whether saving `wanted` would replace a value of this field that its planner hasn't seen.
pub fn overwrites_unseen(field: Field, seen: Node, current: Node, wanted: Node) -> Bool {
  not current.agrees_on(field, wanted) and not current.agrees_on(field, seen)
}

// `seen` is the node as the planner saw it. Changes to different fields don't conflict.
pub fn merge(seen: Node, current: Node, wish: Wish) -> Node {
  // What the planner asked for is done, and what they didn't mention keeps its current value.
  claim if succeeds {
    result == Node {
      ..current,
      parent: wish.parent else current.parent,
      weight: wish.weight else current.weight,
      name: wish.name else current.name,
      lead: wish.lead else current.lead,
    }
  }

  // A value is only replaced by someone who has seen it.
  claim if succeeds {
    (result.parent == current.parent or seen.parent == current.parent)
      and (result.weight == current.weight or seen.weight == current.weight)
      and (result.name == current.name or seen.name == current.name)
      and (result.lead == current.lead or seen.lead == current.lead)
  }

  // It's only refused over a field that both have touched.
  claim if fails {
    (wish.parent is not none and seen.parent != current.parent)
      or (wish.weight is not none and seen.weight != current.weight)
      or (wish.name is not none and seen.name != current.name)
      or (wish.lead is not none and seen.lead != current.lead)
  }

  merged = Node {
    ..current,
    parent: wish.parent else current.parent,
    weight: wish.weight else current.weight,
    name: wish.name else current.name,
    lead: wish.lead else current.lead,
  }

  for field in Field.all {
    if overwrites_unseen(field, seen, current, merged) { fail conflict_on(field) }
  }

  merged
}

// A division replaces the project's name, and gives its parts these leads. The parts go wherever
// the project now is, so a move is no conflict.
pub fn check_division(seen: Node, current: Node, leads: [Person?]) {
  if seen.name != current.name { fail conflict_on(:name) }
  if seen.lead != current.lead and leads.any(lead => lead != current.lead) {
    fail conflict_on(:lead)
  }
}

fn conflict_on(field: Field) -> error.Error {
  error.conflict("Its {field} has changed since `based_on`.", code: "conflict")
}
