// Compares the server's contributions with the model's, and with what it showed earlier.
import json
import sim
import ../office { parts_of }
import ../sample { Office, first_plan }
import ../scores { Points }
import ./expected { Row, amount_names, expected_rows, levels }
import ./plain { Model, all_ids, is_under }

// Follows `next` to the end, in any of the orders.
pub fn check_contributions(model: Model, staff: Office, id: Int, from: Int, to: Int, by: Int) {
  (sort, limit) = (Sim.below(amount_names.size), 1 + Sim.below(8))
  query = "from={from}&to={to}&by={levels[by]}&sort={amount_names[sort]}&limit={limit}"
  path = "/nodes/{id}/contributions?{query}"
  if id >= model.past[to].size {
    expect staff.eve.get(path).status() == 404
    return
  }

  all = expected_rows(model, id, from, to, by)
    .sorted_by(row => (-row.amounts[sort].units.abs(), row.id))
  var after = 0, seen = 0
  loop {
    body = staff.eve.get("{path}&after={after}").body
    (shown, page) = (json.parse(body), all[seen..].first_items(limit))
    expect rows_in(body) == page and shown.at("row_count").int() == all.size
    expect amounts_in(shown.at("total")) == total_of(all)
    expect amounts_in(shown.at("others")) == total_of(all.filter(row => not page.has(row)))

    seen += page.size
    next = shown.at("next").opt_int()
    expect next == if seen < all.size { page.last()?.id } else { none }
    after = next else break
  }

  // These would hold however the model had defined the steps.
  explained = staff.eve.get("/nodes/{id}/explanation?from={from}&to={to}")
  expect total_of(all)[..3] == parts_of(explained)
  (a, b) = (model.past[from], model.past[to])
  for row in all {
    expect row.amounts[0] == 0
      or all_ids(a).any(each => is_under(a, each, row.id) and a[each].progress != b[each].progress)
  }
}

// Whatever planners have done since the last look, the same progress gives each row the same work.
// `contributed` collects the root's contributions up to each revision, from when it was the latest.
pub fn check_work(model: Model, staff: Office, edit contributed: Map<Int, Text>) {
  body = contributions_up_to(staff, model.latest())
  if contributed.keys().last() is some(last) {
    is_same = all_ids(model.past[first_plan])
      .all(id => model.past[last][id].progress == model.now[id].progress)
    if is_same { expect work_in(body) == work_in(contributed[last]) }
  }

  contributed[model.latest()] = body
}

pub fn check_past_contributions(staff: Office, contributed: Map<Int, Text>) {
  for revision, body in contributed { expect contributions_up_to(staff, revision) == body }
}

fn contributions_up_to(staff: Office, revision: Int) -> Text {
  staff.eve.get("/nodes/0/contributions?from={first_plan}&to={revision}").body
}

fn amounts_in(shown: json.Node) -> List<Points> {
  amount_names.map(name => shown.at(name).decode<Points>())
}

fn rows_in(body: Str) -> List<Row> {
  json.parse(body).at("rows").items().map(shown => Row {
    id: shown.at("id").int(),
    name: shown.at("name").text(),
    level: shown.at("level").text(),
    status: shown.at("status").text(),
    amounts: amounts_in(shown),
  })
}

fn work_in(body: Str) -> Map<Int, Points> {
  Map.of(rows_in(body).filter(row => row.amounts[0] != 0), row => (row.id, row.amounts[0]))
}

fn total_of(rows: [Row]) -> List<Points> {
  List.filled_by(amount_names.size, i => rows.sum(row => row.amounts[i]))
}
