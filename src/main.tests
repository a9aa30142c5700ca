// Tests of the whole server: failures, access, and a search for a request that breaks a rule.
import json
import tasks
import server/access_test { Customer }
import server/request_search
import server/scenarios { Reply, TestClient, as_user, kill, main_host, power_loss, start }
import ./office { NewPart, hire, log_in, with_server }
import ./sample { Office, divide_highway, set_up_plan }
import ./sample { bridge, deck, first_plan, highway, paving, rail }

with scenarios

// Three people's edits, none of which depends on another.
fn send_edit(staff: Office, i: Int) -> Reply {
  client = [staff.lena, staff.pia, staff.ada][i].with_header("idempotency-key", "key-{i}")
  match i {
    0 => office.report(client, bridge, deck, 40)
    1 => office.change(client, bridge, parent: rail, based_on: first_plan)
    else => divide_highway(client, leads: [none, "leo"], based_on: first_plan)
  }
}

test "whatever fails, an acknowledged edit is kept and a retry doesn't make it twice" {
  with_server(() => {
    staff = set_up_plan()
    replies = simulate(() => tasks.map_index(3, i => send_edit(staff, i)))

    log = staff.eve.get("/revisions?after={first_plan}")
    for i, reply in replies {
      if reply.end is :status(200 | 201) { expect log.contains(["report", "change", "divide"][i]) }
    }

    expect [0, 1, 2].map(i => send_edit(staff, i).status()) == [201, 200, 201]
    expect staff.eve.get("/revisions").int_at("latest") == first_plan + 3
    expect office.score(staff.eve, rail) == 20
  })
}

test "an explanation and a waiting report are the same after later edits and a power failure" {
  with_server(() => {
    staff = set_up_plan()
    for i in 0..3 { _ = send_edit(staff, i) }
    waiting = office.report(staff.lena, highway, paving, 70).int_at("id")
    path = "/nodes/0/explanation?from={first_plan}&to={waiting}"
    explained = staff.eve.get(path).body

    power_loss()
    start([])
    expect office.decide(staff.pia, waiting, "accept").text_at("status") == "applied"
    expect office.change(staff.pia, bridge, weight: 9).status() == 200
    expect staff.eve.get(path).body == explained
  })
}

// Divides a project in two, with the first of its milestones in one part and the rest in the other.
fn divide_in_two(planner: TestClient, name: Str, project: Int, milestones: [Int]) {
  parts = [milestones[..1], milestones[1..]].map(held => {
    NewPart { name, weight: 1, milestones: copy held, lead: "{name}-lead" }
  })

  expect office.divide(planner, project, parts).status() == 201
}

// The search copies the set-up's requests, but can't work out new milestones for a division, and a
// project can only be divided once. So this shows it one, and then restores the data from before.
fn show_a_division(planner: TestClient, name: Str, program: Int) {
  project = office.add(planner, program, name, 2, lead: "{name}-lead")
  milestones = [1, 2].map(weight => office.add(planner, project, name, weight))
  kill()
  backup = main_host().edit_disk(disk => copy disk.files)
  start([])
  divide_in_two(planner, name, project, milestones)
  kill()
  main_host().edit_disk(disk => { disk.files = backup })
  start([])
  expect planner.get("/nodes/{project}").int_at("node.children.size") == 2
}

// The password stays the same, so that the search can send this again.
fn renew_password(client: TestClient, name: Str) -> TestClient {
  body = json.object().put("old_password", "{name} password").put("password", "{name} password")
  as_user(name).with_login(client.put("/password", body.finish()))
}

// One person in each role, and a project that has been through every kind of edit.
fn set_up_team(name: Str) -> Customer {
  admin = log_in("ada")
  planner = hire(admin, "{name}-planner", :planner)
  lead = hire(admin, "{name}-lead", :lead)
  executive = hire(admin, "{name}-executive", :executive)
  applicant = renew_password(hire(admin, "{name}-applicant", :applicant), "{name}-applicant")

  program = office.add(planner, office.add(planner, 0, name, 1), name, 1)
  show_a_division(planner, name, program)

  project = office.add(planner, program, name, 2, lead: "{name}-lead")
  milestones = [1, 2, 3].map(weight => office.add(planner, project, name, weight))
  filed = office.report(lead, project, milestones[0], 10).int_at("id")
  reweighted = office.change(planner, program, weight: 2, based_on: filed).int_at("revision")
  expect office.undo(planner, reweighted).status() == 200
  _ = office.change(planner, project, lead: "{name}-lead", based_on: filed)
  divide_in_two(planner, name, project, milestones)
  waiting = milestones.map(id => office.report(lead, project, id, 20).int_at("id"))
  _ = office.decide(planner, waiting[0], "accept")
  _ = executive.get("/nodes/{program}/explanation?from={filed}")
  _ = executive.get("/nodes/{program}/contributions?from={filed}&by=project")
  _ = executive.get("/nodes/0/contributions?from={filed}&by=program&sort=work")

  planners_only = "POST PATCH /nodes/* /reports/* /revisions/* except /nodes/:id/reports"
  Customer {
    people: [admin, planner, lead, executive, applicant],
    refused: [
      (applicant, "/* except /join /login /logout /password /healthz"),
      (executive, "POST PATCH /nodes/* /reports/* /revisions/*"),
      (executive, "/members/*"),
      (lead, planners_only),
      (lead, "/members/*"),
      (planner, "PUT /members/*"),
    ],
  }
}

test "each role is refused the routes that aren't for it" {
  set_time_limit(5m)
  access_test.run(with_server, set_up_team, [:shared("/*")])
}

test "no sequence of requests breaks a rule or gets a 500" (seed: request_search.Seed) {
  set_time_limit(5m)
  request_search.run(with_server, seed, set_up_team)
}
