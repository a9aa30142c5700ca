// Compares the server's explanations with the model's.
import json
import sim
import ../office { edits_of, parts_of, points_at }
import ../sample { Office }
import ../scores { Points }
import ./expected { expected_causes, expected_parts }
import ./plain { Model }

pub fn check_explanation(model: Model, staff: Office, id: Int, from: Int, to: Int) {
  reply = staff.eve.get("/nodes/{id}/explanation?from={from}&to={to}")
  if id >= model.past[max(from, to)].size {
    expect reply.status() == 404
    return
  }

  (parts, listed) = (parts_of(reply), edits_of(reply))
  expect parts == expected_parts(model, id, from, to)
  expect listed == expected_causes(model, id, from, to)

  // These would hold however the model had defined the parts.
  expect parts.sum() == shown_score(staff, id, to) - shown_score(staff, id, from)
  for i, part in parts { expect part == 0 or not listed[i].is_empty() }
  for i in 0..listed[0].size {
    expect reply.text_at("work.edits.{i}.edit.status") == "applied"
  }
}

// Follows `next` to the end, a few edits at a time.
pub fn check_pages(model: Model, staff: Office, id: Int, from: Int, to: Int) {
  limit = 1 + Sim.below(8)
  path = "/nodes/{id}/explanation?from={from}&to={to}&limit={limit}"
  (parts, causes) = (expected_parts(model, id, from, to), expected_causes(model, id, from, to))
  all = Set.of(causes.flat_map(listed => listed)).keys().sorted()
  var after = 0
  loop {
    reply = staff.eve.get("{path}&after={after}")
    left = all.filter(revision => revision > after)
    page = left.first_items(limit)
    expect edits_of(reply) == causes.map(listed => listed.filter(revision => page.has(revision)))
    expect parts_of(reply) == parts
    expect ["work", "weights", "reorganization"].map(part => reply.int_at("{part}.edit_count"))
      == causes.map(listed => listed.size)

    next = json.parse(reply.body).at("next").opt_int()
    expect next == if left.size > limit { page.last() } else { none }
    after = next else return
  }
}

fn shown_score(staff: Office, id: Int, revision: Int) -> Points {
  reply = staff.eve.get("/nodes/{id}?depth=0&revision={revision}")
  if reply.status() == 404 { 0 } else { points_at(reply, "node.score") }
}
