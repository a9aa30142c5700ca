// Makes each kind of edit on both the server and the model, and checks the server's reply.
import json
import sim
import server/scenarios { Reply }
import ../office { edits_of, is_bad_field, parts_of }
import ../sample { Office }
import ./draws { draw_based_on, draw_lead, draw_name, draw_node, draw_parts, draw_planner }
import ./draws { draw_progress, draw_weight, is_heads }
import ./plain { Item, Model, Report, children, milestone_depth, project_depth }

pub fn add(edit model: Model, staff: Office, parent: Int) {
  depth = model.now[parent].depth + 1
  lead = if depth == project_depth { draw_lead() } else { none }
  item = Item { depth, parent, weight: draw_weight(), name: draw_name(), lead }
  var body = json.object().put("parent", parent).put("name", item.name).put("weight", item.weight)
  if lead is some(name) { body = body.put("lead", name) }
  expect staff.pia.post("/nodes", body.finish()).int_at("id") == model.now.size
  model.save_addition(item)
}

// Sets any of a node's fields at once.
pub fn change(edit model: Model, staff: Office, id: Int) {
  (depth, based_on) = (model.now[id].depth, draw_based_on(model))
  parent = if depth != milestone_depth and is_heads() { draw_node(model, depth - 1) } else { none }
  weight = if is_heads() { draw_weight() } else { none }
  name = if is_heads() { draw_name() } else { none }
  lead = if depth == project_depth and is_heads() { draw_lead() } else { none }
  (author, planner) = draw_planner(staff)
  (reply, demoted) =
    with_demotion(staff, () => office.change(planner, id, parent, weight, name, lead, based_on))

  current = model.now[id]
  wanted = Item {
    ..current,
    parent: parent else current.parent,
    weight: weight else current.weight,
    name: name else current.name,
    lead: lead else current.lead,
  }

  if model.change_refusal(id, based_on, wanted, demoted) is some(code) {
    return check_refusal(reply, code)
  }

  expect reply.status() == 200
  model.save_change(id, wanted, author)
}

// Changes a node a few times, and then mostly tries to undo one of its changes. Now and then, a
// lead is without that role meanwhile.
pub fn undo(edit model: Model, staff: Office, id: Int) {
  for _ in 0..1 + Sim.below(4) { change(edit model, staff, id) }
  own = model.changes.keys().filter(revision => model.changes[revision].node == id)
  all = List.filled_by(model.past.size + 1, revision => revision)
  for choices in [own, own, model.changes.keys(), all] {
    if choices.is_empty() { continue }
    (revision, (author, planner)) = (choices[Sim.below(choices.size)], draw_planner(staff))
    (reply, demoted) = with_demotion(staff, () => office.undo(planner, revision))
    if model.undo_refusal(revision, author, demoted) is some(code) {
      check_refusal(reply, code)
      continue
    }

    (node, from) = (model.changes[revision].node, model.latest())
    model.save_change(node, model.undone(node, revision), author)
    expect reply.status() == 200 and reply.int_at("revision") == model.latest()

    // This would hold however the model had defined an undo.
    explained = staff.eve.get("/nodes/0/explanation?from={from}")
    expect parts_of(explained)[0] == 0 and edits_of(explained)[0].is_empty()
  }
}

// The project has often just been changed, and a planner who is refused looks again.
pub fn divide(edit model: Model, staff: Office) {
  (id, count) = (draw_node(model, project_depth), 2 + Sim.below(2))
  size = count + Sim.below(2)
  while children(model.now, id).size < size { add(edit model, staff, id) }
  for _ in 0..Sim.below(4) { change(edit model, staff, id) }

  (parts, slip) = draw_parts(model, id, count)
  for based_on in [draw_based_on(model), model.latest()] {
    (reply, demoted) = with_demotion(staff, () => office.divide(staff.pia, id, parts, based_on))
    if model.division_refusal(id, based_on, parts, slip, demoted) is some(code) {
      check_refusal(reply, code)
      continue
    }

    expect reply.status() == 201
    return model.save_division(id, parts)
  }
}

// The lead sends it to the project that had the milestone at some revision, perhaps long ago.
pub fn report(edit model: Model, staff: Office, milestone: Int) {
  projects = model.past.filter_map(items => items.get(milestone)?.parent)
  project = projects[Sim.below(projects.size)]
  (progress, day) = (draw_progress(), 1 + Sim.below(3))
  (lead, other) = if model.now[project].lead == "lena" {
    (staff.lena, staff.leo)
  } else {
    (staff.leo, staff.lena)
  }

  expect office.report(other, project, milestone, progress, day).status() == 403
  reply = office.report(lead, project, milestone, progress, day)
  sent = Report { id: model.latest() + 1, author: lead.name, project, milestone, progress, day }
  expect reply.text_at("status") == model.save_report(sent)
}

// A planner who is refused looks again.
pub fn settle(edit model: Model, staff: Office, accepts: Bool) {
  if model.waiting.is_empty() { return }
  held = model.waiting[Sim.below(model.waiting.size)]
  unmade = model.latest() + 1
  (recent, any_one) = (draw_based_on(model), Sim.below(unmade))
  drawn = sim.one_of<Int?>([none, none, recent, any_one, unmade])
  for based_on in [drawn, some(model.latest())] {
    reply = office.decide(staff.pia, held.id, if accepts { "accept" } else { "reject" }, based_on)
    if based_on == unmade {
      expect is_bad_field(reply, "based_on")
    } else if accepts and model.acceptance_conflict(held, based_on) is some(facts) {
      check_refusal(reply, "conflict")
      expect facts.all(fact => reply.text_at("message").contains(fact))
    } else {
      expect reply.text_at("status") == model.save_decision(held, accepts)
      return
    }
  }
}

// A milestone's old and new leads all report on it, while a planner accepts some of what waits.
pub fn contest(edit model: Model, staff: Office) {
  divide(edit model, staff)
  id = children(model.now, model.now.size - 1).first() else return
  for _ in 0..3 {
    for _ in 0..2 { report(edit model, staff, id) }
    settle(edit model, staff, accepts: true)
  }
}

// Now and then, a lead is without that role while a request is sent. Returns which, if any.
fn with_demotion(staff: Office, send: fn() -> Reply) -> (Reply, Text?) {
  if Sim.below(3) != 0 { return (send(), none) }
  name = draw_lead()
  office.give_role(staff.ada, name, if is_heads() { :executive } else { :applicant })
  reply = send()
  office.give_role(staff.ada, name, :lead)
  (reply, name)
}

fn check_refusal(reply: Reply, code: Str) {
  expect reply.text_at("error") == code
  expect reply.status() == match code {
    "bad_request" => 400
    "not_found" => 404
    else => 409
  }
}
