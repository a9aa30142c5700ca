// Compares the server's tree with the model's, and with what it showed earlier.
import json
import ../office { Weight }
import ../sample { Office }
import ../scores { Points }
import ./plain { Model, Snapshot, children, milestone_depth, score }

// `trees` collects the whole tree at each revision, from when it was the latest.
pub fn check_tree(model: Model, staff: Office, edit trees: Map<Int, Text>) {
  body = staff.eve.get("/nodes/0").body
  check_node(model.now, 0, json.parse(body).at("node"))
  trees[model.latest()] = body
}

pub fn check_past_trees(staff: Office, trees: Map<Int, Text>) {
  for revision, body in trees {
    expect staff.eve.get("/nodes/0?revision={revision}").body == body
  }
}

fn check_node(items: Snapshot, id: Int, shown: json.Node) {
  item = items[id]
  expect shown.at("id").int() == id and shown.at("parent").opt_int() == item.parent
  expect shown.at("name").text() == item.name and shown.at("weight").decode<Weight>() == item.weight
  expect shown.at("lead").at("name").as_text() == item.lead
  expect shown.at("score").decode<Points>().units == score(items, items, items, id)
  if item.depth == milestone_depth { return }
  below = children(items, id)
  expect shown.at("children").items().count() == below.size
  for i, child in below { check_node(items, child, shown.at("children").item(i)) }
}
