// The route that says which projects, programs or objectives made a score change.
import error
import json { Json }
import server/http { Request }
import server/verbs { Verbs }
import ./access { Reader }
import ./comparing { Comparison }
import ./contributions { Below, Parts, Status }
import ./edits { Revision }
import ./explanation_routes { End }
import ./nodes { Level, NodeId }
import ./scores { Points }
import ./state { database, State }

pub fn add_routes(edit router: http.Router<Text>) {
  // A whole tree can take longer than the usual limit, even when the server is busy.
  router.with(
    http.Options { slow: :finish },
    group => group.read("GET /nodes/:id/contributions", list),
  )
}

table By    | level: Level {
  objective | :objective
  program   | :program
  project   | :project
}

data Wanted is http.Query { from: Revision, to: Revision?, by: By = :project }

data Amounts { work: Points, weights: Points, reorganization: Points, change: Points }
data Row { id: NodeId, amounts: Amounts }

data RowView {
  id: NodeId,
  name: Text,
  level: Level,
  status: Status,
  work: Points,
  weights: Points,
  reorganization: Points,
  change: Points,
}

data Page is Json {
  node: NodeId,
  from: End,
  to: End,
  rows: List<RowView>,
  row_count: Int,
  total: Amounts,
}

fn list(_: Reader, request: Request, id: NodeId, wanted: Wanted) -> Page {
  database.read(request, state => page_of(state, id, wanted))
}

fn page_of(state: State, id: NodeId, wanted: Wanted) -> Page {
  to = wanted.to else state.latest
  state.check_revision("from", wanted.from)
  state.check_revision("to", to)
  if wanted.from > to {
    fail error.with_field(error.bad_request("is later than `to`"), "from")
  }

  level = error.found(state.node_at(id, to)).level
  levels_between = Int(wanted.by.level) - Int(level) - 1
  height = error.check_field("by", Size.of(levels_between), "isn't below the node's level")

  compared = comparing.compare(state, id, wanted.from, to) else panic("the node exists at `to`")
  below = Below(compared)
  rows = contributions.find(state, compared, below, height)
    .entry_list()
    .map(entry => Row { id: entry.key, amounts: with_change(entry.value) })
    .sorted_by(row => (-row.amounts.change.units.abs(), row.id))

  Page {
    node: id,
    from: End { revision: wanted.from, score: compared.before.score() },
    to: End { revision: to, score: compared.after.score() },
    rows: rows.map(row => view(state, compared, below, row)),
    row_count: rows.size,
    total: total_of(rows),
  }
}

fn with_change(parts: Parts) -> Amounts {
  Parts { work, weights, reorganization } = parts
  Amounts { work, weights, reorganization, change: work + weights + reorganization }
}

fn total_of(rows: [Row]) -> Amounts {
  with_change(Parts {
    work: rows.sum(row => row.amounts.work),
    weights: rows.sum(row => row.amounts.weights),
    reorganization: rows.sum(row => row.amounts.reorganization),
  })
}

fn view(state: State, compared: Comparison, below: Below, row: Row) -> RowView {
  node = state.node_at(row.id, compared.to) else panic("nothing is deleted")
  status = contributions.status(row.id, state.node_at(row.id, compared.from), node, below)
  Amounts { work, weights, reorganization, change } = row.amounts
  RowView {
    id: row.id,
    name: node.name,
    level: node.level,
    status,
    work,
    weights,
    reorganization,
    change,
  }
}
