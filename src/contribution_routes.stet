// The route that says which projects, programs or objectives made a score change.
import error
import json { Json }
import server/http { Request }
import server/verbs { Verbs }
import ./access { Reader }
import ./comparing { Comparison }
import ./contributions { Below, Parts, Status }
import ./edits { Revision }
import ./explanation_routes { End }
import ./nodes { Level, NodeId }
import ./paging { PageSize }
import ./scores { Points }
import ./state { database, State }

pub fn add_routes(edit router: http.Router<Text>) {
  // A whole tree can take longer than the usual limit, even when the server is busy.
  router.with(
    http.Options { slow: :finish },
    group => group.read("GET /nodes/:id/contributions", list),
  )
}

table By    | level: Level {
  objective | :objective
  program   | :program
  project   | :project
}

type Sort = change | work | weights | reorganization

// `after` is the last row of the page before. The root is never a row, so it asks for the first.
data Wanted is http.Query {
  from: Revision,
  to: Revision?,
  by: By = :project,
  sort: Sort = :change,
  after: NodeId = nodes.root_id,
  limit: PageSize = paging.usual_size,
}

data Amounts { work: Points, weights: Points, reorganization: Points, change: Points }
data Row { id: NodeId, amounts: Amounts }

data RowView {
  id: NodeId,
  name: Text,
  level: Level,
  status: Status,
  work: Points,
  weights: Points,
  reorganization: Points,
  change: Points,
}

data Page is Json {
  node: NodeId,
  from: End,
  to: End,
  rows: List<RowView>,
  row_count: Int,
  total: Amounts,
  others: Amounts,
  next: NodeId?,
}

fn list(_: Reader, request: Request, id: NodeId, wanted: Wanted) -> Page {
  database.read(request, state => page_of(state, id, wanted))
}

fn page_of(state: State, id: NodeId, wanted: Wanted) -> Page {
  to = wanted.to else state.latest
  state.check_revision("from", wanted.from)
  state.check_revision("to", to)
  if wanted.from > to {
    fail error.with_field(error.bad_request("is later than `to`"), "from")
  }

  level = error.found(state.node_at(id, to)).level
  levels_between = Int(wanted.by.level) - Int(level) - 1
  height = error.check_field("by", Size.of(levels_between), "isn't below the node's level")

  compared = comparing.compare(state, id, wanted.from, to) else panic("the node exists at `to`")
  below = Below(compared)
  rows = contributions.find(state, compared, below, height)
    .entry_list()
    .map(entry => Row { id: entry.key, amounts: with_change(entry.value) })
    .sorted_by(row => (-row.amounts.get(wanted.sort).units.abs(), row.id))

  start = position_after(rows, wanted.after)
  var page = copy rows[start..]
  next = paging.cut(edit page, wanted.limit, row => row.id)
  Page {
    node: id,
    from: End { revision: wanted.from, score: compared.before.score() },
    to: End { revision: to, score: compared.after.score() },
    rows: page.map(row => view(state, compared, below, row)),
    row_count: rows.size,
    total: total_of(rows),
    others: total_of(rows[..start] + rows[start + page.size..]),
    next,
  }
}

fn position_after(rows: [Row], after: NodeId) -> Int {
  if after == nodes.root_id { return 0 }
  error.check_field("after", rows.find_where(row => row.id == after), "isn't one of the rows") + 1
}

fn Amounts.get(self, sort: Sort) -> Points {
  match sort {
    :change => @change
    :work => @work
    :weights => @weights
    :reorganization => @reorganization
  }
}

fn with_change(parts: Parts) -> Amounts {
  Parts { work, weights, reorganization } = parts
  Amounts { work, weights, reorganization, change: work + weights + reorganization }
}

fn total_of(rows: [Row]) -> Amounts {
  with_change(Parts {
    work: rows.sum(row => row.amounts.work),
    weights: rows.sum(row => row.amounts.weights),
    reorganization: rows.sum(row => row.amounts.reorganization),
  })
}

fn view(state: State, compared: Comparison, below: Below, row: Row) -> RowView {
  node = state.node_at(row.id, compared.to) else panic("nothing is deleted")
  status = contributions.status(row.id, state.node_at(row.id, compared.from), node, below)
  Amounts { work, weights, reorganization, change } = row.amounts
  RowView {
    id: row.id,
    name: node.name,
    level: node.level,
    status,
    work,
    weights,
    reorganization,
    change,
  }
}
