// Replays the server's log, and compares each revision with the model's.
import json
import ../office { Weight }
import ../sample { Office }
import ../scores { Points }
import ./plain { Item, Model, Snapshot, project_depth }

// An explanation lists the log's entries, so each has to say what its edit really did.
pub fn check_log(model: Model, staff: Office) {
  log = json.parse(staff.eve.get("/revisions?limit=1000").body)
  var items = copy model.past[0]
  for revision in 1..model.past.size {
    entry = log.at("revisions").item(revision - 1)
    logged = entry.at("edit")
    is_report = logged.at("type").text() == "report"
    planner = model.changes.get(revision)?.author else "pia"
    expect entry.at("author").at("name").text()
      == if is_report { logged.at("lead").at("name").text() } else { planner }

    replay(edit items, logged)
    expect items == model.past[revision].map(item => Item { ..item, report: none })
  }
}

// Makes an edit again, knowing only what the log says of it.
fn replay(edit items: Snapshot, logged: json.Node) {
  match logged.at("type").text() {
    "add" => {
      parent = logged.at("parent").int()
      expect logged.at("node").int() == items.size
      items.push(logged_item(items[parent].depth + 1, parent, logged))
    }
    "change" => {
      edit item = items[logged.at("node").int()]
      expect shifted(item, logged, "from") == item
      item = shifted(item, logged, "to")
    }
    "divide" => {
      program = items[logged.at("node").int()].parent.take()
      for part in logged.at("parts").items() {
        expect part.at("node").int() == items.size
        for held in part.at("milestones").items() { items[held.int()].parent = items.size }
        items.push(logged_item(project_depth, program, part))
      }
    }
    else => if logged.at("status").text() == "applied" {
      items[logged.at("milestone").int()].progress = logged.at("progress").decode<Points>()
    }
  }
}

fn logged_item(depth: Int, parent: Int?, logged: json.Node) -> Item {
  Item {
    depth,
    parent,
    weight: logged.at("weight").decode<Weight>(),
    name: logged.at("name").text(),
    lead: logged.at("lead").at("name").as_text().map(name => copy name),
  }
}

// Sets the fields that a logged change has to their values on one side, "from" or "to".
fn shifted(take item: Item, logged: json.Node, side: Str) -> Item {
  if logged.at("parent").at(side).as_int() is some(parent) { item.parent = parent }
  if logged.at("name").at(side).as_text() is some(name) { item.name = name }
  if logged.at("lead").at(side).at("name").as_text() is some(lead) { item.lead = lead }
  weight = logged.at("weight").at(side)
  if weight.as_float() is not none { item.weight = weight.decode<Weight>() }
  item
}
