// The routes that show the tree, as it is or as it was.
import error
import json { Json }
import server/http { Request, Response }
import server/verbs { Verbs }
import ./access { Reader }
import ./nodes { Level, NodeId, Weight }
import ./scores { Percent, Tree }
import ./state { database, Revision, State }

pub fn add_routes(edit router: http.Router<Text>) { router.read("GET /nodes/:id", show_node) }

// Returns the revision that a query's field names, or the latest if it's left out.
fn chosen_revision(state: State, field: Str, asked: Revision?) -> Revision {
  revision = asked else return state.latest
  state.check_revision(field, revision)
  revision
}

data WantedNode is http.Query { revision: Revision?, depth: Size? }

data NodeView is Json {
  id: NodeId,
  level: Level,
  name: Text,
  parent: NodeId?,
  weight: Weight,
  score: Percent,
  children: List<NodeView>?,  // This is left out below the depth that was asked for.
}

data NodeReply is Json { revision: Revision, node: NodeView }

fn show_node(_: Reader, request: Request, id: NodeId, wanted: WantedNode) -> Response {
  body = database.read(request, state => {
    revision = chosen_revision(state, "revision", wanted.revision)
    tree = error.found(state.tree_at(id, revision))
    node = view(state, tree, revision, wanted.depth else Level.all.size)
    json.encode_deep(NodeReply { revision, node }) catch _ { panic("the tree has five levels") }
  })

  http.json(200, body)
}

fn view(state: State, tree: Tree, revision: Revision, depth: Size) -> NodeView {
  node = state.node_at(tree.id, revision) else panic("the tree was read at this revision")
  NodeView {
    id: tree.id,
    level: node.level,
    name: node.name,
    parent: node.parent,
    weight: node.weight,
    score: tree.score(),
    children: if depth == 0 or node.level is :milestone {
      none
    } else {
      tree.children.map(child => view(state, child, revision, depth - 1))
    },
  }
}
