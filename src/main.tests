// Tests of the whole server: failures, access, and a search for a request that breaks a rule.
import json
import tasks
import server/access_test { Customer }
import server/request_search
import server/scenarios { Reply, power_loss, start }
import ./office { Office, hire, log_in, set_up, with_server }
import ./office { bridge, deck, first_plan, highway, rail }

with scenarios

// Three people's edits, none of which depends on another.
fn send_edit(staff: Office, i: Int) -> Reply {
  client = [staff.leo, staff.pia, staff.ada][i].with_header("idempotency-key", "key-{i}")
  match i {
    0 => office.report(client, bridge, deck, 40)
    1 => office.move(client, bridge, rail)
    else => office.divide_highway(client)
  }
}

test "whatever fails, an acknowledged edit is kept and a retry doesn't make it twice" {
  with_server(() => {
    staff = set_up()
    replies = simulate(() => tasks.map_index(3, i => send_edit(staff, i)))

    log = staff.eve.get("/revisions?after={first_plan}")
    for i, reply in replies {
      if reply.end is :status(200 | 201) { expect log.contains(["report", "change", "divide"][i]) }
    }

    expect [0, 1, 2].map(i => send_edit(staff, i).status()) == [201, 200, 201]
    expect staff.eve.get("/revisions").int_at("latest") == first_plan + 3
    expect office.score(staff.eve, rail) == 20
  })
}

test "an explanation and a waiting report are the same after later edits and a power failure" {
  with_server(() => {
    staff = set_up()
    for i in 0..3 { _ = send_edit(staff, i) }
    waiting = office.report(staff.lena, highway, office.north, 70).int_at("id")
    path = "/nodes/0/explanation?from={first_plan}&to={waiting}"
    explained = staff.eve.get(path).body

    power_loss()
    start([])
    expect office.decide(staff.pia, waiting, "accept").text_at("status") == "applied"
    expect office.reweight(staff.pia, bridge, 9).status() == 200
    expect staff.eve.get(path).body == explained
  })
}

// One person in each role, and a project that has been through every kind of edit.
fn set_up_team(name: Str) -> Customer {
  admin = log_in("ada")
  planner = hire(admin, "{name}-planner", :planner)
  lead = hire(admin, "{name}-lead", :lead)
  executive = hire(admin, "{name}-executive", :executive)
  applicant = hire(admin, "{name}-applicant", :applicant)

  program = office.add(planner, office.add(planner, 0, name, 1), name, 1)
  project = office.add_project(planner, program, name, 2, "{name}-lead")
  milestones = [1, 2, 3].map(weight => office.add(planner, project, name, weight))
  filed = office.report(lead, project, milestones[0], 10).int_at("id")
  _ = office.reweight(planner, program, 2, based_on: filed)
  reassigned = json.object().put("based_on", filed).put("lead", "{name}-lead")
  _ = planner.patch("/nodes/{project}", reassigned.finish())
  parts = [milestones[..1], milestones[1..]].map(held => {
    json.object().put("name", name).put("weight", 1).put("milestones", copy held).finish()
  })

  _ = planner.post("/nodes/{project}/divide", "\{\"parts\":[{parts.join(",")}]}")
  waiting = milestones.map(id => office.report(lead, project, id, 20).int_at("id"))
  _ = office.decide(planner, waiting[0], "accept")
  _ = executive.get("/nodes/{program}/explanation?from={filed}")

  spare = hire(admin, "{name}-spare", :applicant)
  passwords =
    json.object().put("old_password", "{name}-spare password").put("password", "a new phrase")
  _ = spare.put("/password", passwords.finish())

  planners_only = "POST PATCH /nodes/* /reports/* except /nodes/:id/reports"
  Customer {
    people: [admin, planner, lead, executive, applicant],
    refused: [
      (applicant, "/* except /join /login /logout /password /healthz"),
      (executive, "POST PATCH /nodes/* /reports/*"),
      (executive, "/members/*"),
      (lead, planners_only),
      (lead, "/members/*"),
      (planner, "PUT /members/*"),
    ],
  }
}

test "each role is refused the routes that aren't for it" {
  set_time_limit(5m)
  access_test.run(with_server, set_up_team, [:shared("/*")])
}

test "no sequence of requests breaks a rule or gets a 500" (seed: request_search.Seed) {
  set_time_limit(5m)
  request_search.run(with_server, seed, set_up_team)
}
