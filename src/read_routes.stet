// The routes that show the tree, as it is or as it was, and the edits that made it.
import error
import json { Json }
import server/http { Request, Response }
import server/verbs { Verbs }
import ./access { Person, Reader }
import ./edits { EntryView, Revision }
import ./nodes { Level, NodeId, Weight }
import ./paging { PageSize }
import ./scores { Percent, Tree }
import ./state { all_at, database, State }

pub fn add_routes(edit router: http.Router<Text>) {
  // A whole tree can take longer than the usual limit, even when the server is busy.
  router.with(http.Options { slow: :finish }, group => group.read("GET /nodes/:id", show_node))
  router.read("GET /revisions", list_revisions)
}

data WantedNode is http.Query { revision: Revision?, depth: Size? }

data NodeView is Json {
  id: NodeId,
  level: Level,
  name: Text,
  parent: NodeId?,
  weight: Weight,
  lead: Person?,
  divided_into: List<NodeId>?,
  score: Percent,
  as_of: Moment?,             // The time that a milestone's progress is about.
  children: List<NodeView>?,  // This is left out below the depth that was asked for.
}

data NodeReply is Json { revision: Revision, node: NodeView }

fn show_node(_: Reader<WantedNode>, request: Request, id: NodeId, wanted: WantedNode) -> Response {
  body = database.read(request, state => {
    reply = node_reply(state, id, wanted)
    json.encode_deep(reply) catch _ { panic("the tree has five levels") }
  })

  http.json(200, body)
}

fn node_reply(state: State, id: NodeId, wanted: WantedNode) -> NodeReply {
  spec asked = wanted.revision else state.latest
  claim succeeds == (asked <= state.latest and state.node_as_of(id, asked) is not none)
  claim if succeeds { result.revision == asked and result.node.id == id }
  claim if succeeds and state.is_valid() { is_true_of(result.node, state, asked) }

  revision = wanted.revision else state.latest
  state.check_revision("revision", revision)
  tree = error.found(state.tree_at(id, revision))
  NodeReply { revision, node: view(state, tree, revision, wanted.depth else Level.all.size) }
}

// Each node is shown as it was at the revision, with its score, and with all of its children or
// none.
spec fn is_true_of(shown: NodeView, state: State, revision: Revision) -> Bool {
  node = state.node_as_of(shown.id, revision) else return false
  (shown.level, shown.name, shown.parent, shown.weight, shown.lead)
      == (node.level, node.name, node.parent, node.weight, node.lead)
    and (shown.divided_into else []) == node.parts
    and shown.as_of == state.reading_as_of(shown.id, revision)?.as_of
    and shown.score.units == state.score_in(shown.id, all_at(revision))
    and if shown.children is some(children) {
      children.map(child => child.id) == state.children_as_of(shown.id, revision)
        and every child in children { is_true_of(child, state, revision) }
    } else {
      true
    }
}

fn view(state: State, tree: Tree, revision: Revision, depth: Size) -> NodeView {
  spec is_read =
    state.is_valid() and revision <= state.latest and state.matches(tree, all_at(revision))
  claim result.id == tree.id
  claim if is_read { is_true_of(result, state, revision) }

  proof if is_read { state.scores_the_same(tree, all_at(revision)) }
  node = state.node_at(tree.id, revision) else panic("the tree was read at this revision")
  NodeView {
    id: tree.id,
    level: node.level,
    name: node.name,
    parent: node.parent,
    weight: node.weight,
    lead: node.lead,
    divided_into: if node.is_divided() { node.parts } else { none },
    score: tree.score(),
    as_of: state.reading_at(tree.id, revision)?.as_of,
    children: if depth == 0 or node.level is :milestone {
      none
    } else {
      tree.children.map(child => view(state, child, revision, depth - 1))
    },
  }
}

data WantedRevisions is http.Query { after: Revision = 0, limit: PageSize = paging.usual_size }
data RevisionPage is Json { latest: Revision, revisions: List<EntryView>, next: Revision? }

fn list_revisions(
  _: Reader<WantedRevisions>,
  request: Request,
  wanted: WantedRevisions,
) -> RevisionPage {
  database.read(request, state => {
    rows = state.log.all().after(wanted.after).limit(wanted.limit + 1)
    var revisions = rows.map(row => row.value().view(row.key()))
    next = paging.cut(edit revisions, wanted.limit, entry => entry.revision)
    RevisionPage { latest: state.latest, revisions, next }
  })
}
