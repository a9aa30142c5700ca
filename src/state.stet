// The stored data, and the rules that every change to it follows.
import server/saved_state { Tx }
import server/store
import ./access
import ./nodes { Node, NodeId }

// Each edit makes the next revision. At revision 0 there's only the root.
pub type Revision = Int where it >= 0

pub type State {
  pub readonly latest: Revision = 0,
  pub readonly last_node_id: NodeId = 0,

  // Each node, as of each revision that changed it.
  versions: store.Table<(NodeId, Revision), Node> = store.Table(),
}

pub State is store.Tables

pub const database = saved_state.Database<State>.new()

// Returns none if the node hadn't been added by then.
pub fn State.node_at(self, id: NodeId, revision: Revision) -> Node? {
  if id == nodes.root_id { return nodes.root }
  @versions.all().under(id).through((id, revision)).reversed().limit(1).values().first()
}

pub fn State.new_node_id(edit self) -> NodeId {
  @last_node_id += 1
  @last_node_id
}

// Saves a planner's edit as the next revision.
pub fn State.save_plan(edit self, changed: [(NodeId, Node)]) -> Revision {
  @latest += 1
  for (id, node) in changed { @versions.insert((id, @latest), node) }
  @latest
}

pub State is saved_state.Stored {
  keeps_members = true

  // This runs after every change, whichever route made it. If a rule is broken, nothing is saved.
  fn rules(before: State, after: State, edit tx: Tx) {
    // A new table won't compile until it's listed here.
    State { latest, last_node_id: _, versions } = after

    past_is_fixed = latest >= before.latest
      and versions.all_changes(before.versions, ((_, revision), was, _) => {
        was is none and revision > before.latest
      })

    tx.guard_rule("a past revision never changes", past_is_fixed)

    is_planner = tx.role >= access.planner_rank
    only_planners = versions.all_changes(before.versions, (_, _, _) => is_planner)
    tx.guard_rule("only planners change the plan", only_planners)
  }
}
