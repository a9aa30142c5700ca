// The route that says which projects, programs or objectives made a score change.
import error
import format { Flat }
import json { Json }
import server/http { Request }
import server/verbs { Verbs }
import ./access { Reader }
import ./comparing { Comparison }
import ./contributions { Amounts, Below, Status }
import ./edits { Revision }
import ./explanation_routes { End, explanation }
import ./nodes { Level, NodeId }
import ./paging { PageSize }
import ./ranking { Row, Sort, exact_sums, ranked, total_of }
import ./state { all_at, database, Mix, State }

pub fn add_routes(edit router: http.Router<Text>) {
  // A whole tree can take longer than the usual limit, even when the server is busy.
  router.with(
    http.Options { slow: :finish },
    group => group.read("GET /nodes/:id/contributions", list),
  )
}

table By    | level: Level {
  objective | :objective
  program   | :program
  project   | :project
}

// `after` is the last row of the page before. The root is never a row, so it asks for the first.
data Wanted is http.Query {
  from: Revision,
  to: Revision?,
  by: By = :project,
  sort: Sort = :change,
  after: NodeId = nodes.root_id,
  limit: PageSize = paging.usual_size,
}

data RowView { id: NodeId, name: Text, level: Level, status: Status, amounts: Flat<Amounts> }

data Page is Json {
  node: NodeId,
  from: End,
  to: End,
  rows: List<RowView>,
  row_count: Int,
  total: Amounts,
  others: Amounts,
  next: NodeId?,
}

fn list(_: Reader<Wanted>, request: Request, id: NodeId, wanted: Wanted) -> Page {
  database.read(request, state => page_of(state, id, wanted))
}

fn page_of(state: State, id: NodeId, wanted: Wanted) -> Page {
  spec asked = wanted.to else state.latest
  claim if succeeds {
    (result.from.revision, result.to.revision) == (wanted.from, asked)
  }

  claim if wanted.after == nodes.root_id {
    succeeds
      == (wanted.from <= asked <= state.latest
        and state.node_as_of(id, asked) is some(node)
        and Int(node.level) < Int(wanted.by.level))
  }

  claim if succeeds and state.is_valid() {
    (first, last) = (all_at(wanted.from), all_at(asked))
    worked = state.score_in(id, Mix { ..first, progress: last.progress })
    reweighted = state.score_in(id, Mix { ..last, shape: first.shape })
    result.from.score.units == state.score_in(id, first)
      and result.to.score.units == state.score_in(id, last)
      and result.total.work.units == worked - result.from.score.units
      and result.total.weights.units == reweighted - worked
      and result.total.reorganization.units == result.to.score.units - reweighted
  }

  claim if succeeds {
    Page { rows: shown, total, others, .. } = result
    shown.sum(row => row.amounts.value.work.units) + others.work.units == total.work.units
      and shown.sum(row => row.amounts.value.weights.units) + others.weights.units
        == total.weights.units
      and shown.sum(row => row.amounts.value.reorganization.units) + others.reorganization.units
        == total.reorganization.units
      and total.change == total.work + total.weights + total.reorganization
  }

  to = wanted.to else state.latest
  state.check_revision("from", wanted.from)
  state.check_revision("to", to)
  if wanted.from > to {
    fail error.with_field(error.bad_request("is later than `to`"), "from")
  }

  level = error.found(state.node_at(id, to)).level
  levels_between = Int(wanted.by.level) - Int(level) - 1
  height = error.check_field("by", Size.of(levels_between), "isn't below the node's level")

  compared = comparing.compare(state, id, wanted.from, to) else panic("the node exists at `to`")
  below = Below(compared)
  rows = ranked(contributions.find(state, compared, below, height), wanted.sort)

  start = position_after(rows, wanted.after)
  var page = copy rows[start..]
  next = paging.cut(edit page, wanted.limit, row => row.id)
  views = page.map(row => view(state, compared, below, row))
  prove rows == rows[..start] + page + rows[start + page.size..]
  prove views.sum(row => row.amounts.value.work.units) == exact_sums(page).0
  prove views.sum(row => row.amounts.value.weights.units) == exact_sums(page).1
  prove views.sum(row => row.amounts.value.reorganization.units) == exact_sums(page).2
  Page {
    node: id,
    from: End { revision: wanted.from, score: compared.before.score() },
    to: End { revision: to, score: compared.after.score() },
    rows: views,
    row_count: rows.size,
    total: total_of(rows),
    others: total_of(rows[..start] + rows[start + page.size..]),
    next,
  }
}

// The same rule, said by comparing the two routes' replies and without defining a score.
pub proof fn totals_are_the_explanation(state: State, id: NodeId, wanted: Wanted) {
  spec span = explanation_routes.Wanted { from: wanted.from, to: wanted.to }

  require state.is_valid()

  claim if page_of(state, id, wanted) returns page and explanation(state, id, span) returns told {
    (page.from, page.to, page.total.change) == (told.from, told.to, told.change)
      and page.total.work == told.work.change
      and page.total.weights == told.weights.change
      and page.total.reorganization == told.reorganization.change
  }
}

fn position_after(rows: [Row], after: NodeId) -> Int {
  if after == nodes.root_id { return 0 }
  error.check_field("after", rows.find_where(row => row.id == after), "isn't one of the rows") + 1
}

fn view(state: State, compared: Comparison, below: Below, row: Row) -> RowView {
  claim result.amounts.value == row.amounts

  node = state.node_at(row.id, compared.to) else panic("nothing is deleted")
  status = contributions.status(row.id, state.node_at(row.id, compared.from), node, below)
  RowView { id: row.id, name: node.name, level: node.level, status, amounts: Flat(row.amounts) }
}
