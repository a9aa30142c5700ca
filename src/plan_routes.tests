import json
import tasks
import server/scenarios { anonymous, kill, start }
import ./nodes { Weight }
import ./office { Office, divide_highway, is_bad_field, is_refused, log_in, report, score, set_up }
import ./office { with_server }
import ./office { connect, first_plan, highway, metro, north, north_part, rail, roads, south_part }

with scenarios

test "nodes are added level by level, and outlast a crash" {
  with_server(() => {
    ada = log_in("ada")
    for parent in 0..4 {
      lead = if parent == 2 { `,"lead":"ada"` } else { "" }
      added = ada.post("/nodes", "\{\"parent\":{parent},\"name\":\"Roads\",\"weight\":1.5{lead}}")
      expect added.status() == 201
      expect added.int_at("id") == parent + 1 and added.int_at("revision") == parent + 1
      kill()
      start([])
    }

    expect ada.post("/nodes", `{"parent":4,"name":"Too deep","weight":1}`).status() == 400
    expect ada.post("/nodes", `{"parent":9,"name":"Orphan","weight":1}`).status() == 400
    expect ada.post("/nodes", `{"parent":0,"name":" ","weight":1}`).status() == 400
    expect ada.post("/nodes", `{"parent":0,"name":"Debt","weight":-1}`).status() == 400
    expect anonymous().post("/nodes", `{"parent":0,"name":"Mine","weight":1}`).status() == 401
  })
}

test "a project needs a lead who has that role, and nothing else takes one" {
  with_server(() => {
    pia = set_up().pia
    for body in [
      `{"parent":2,"name":"Ferry","weight":1}`,
      `{"parent":2,"name":"Ferry","weight":1,"lead":"eve"}`,
      `{"parent":2,"name":"Ferry","weight":1,"lead":"nobody"}`,
      `{"parent":1,"name":"Ports","weight":1,"lead":"lena"}`,
    ] {
      refused = pia.post("/nodes", body)
      expect is_bad_field(refused, "lead")
    }
  })
}

test "a report, a move and a new weight from the same revision all take effect" {
  with_server(() => {
    Office { ada, pia, lena, eve, .. } = set_up()
    expect report(lena, highway, north, 80).status() == 201
    expect office.change(pia, highway, parent: rail, based_on: first_plan).status() == 200
    expect office.change(ada, highway, weight: 4, based_on: first_plan).status() == 200
    expect [roads, rail, connect].map(id => score(eve, id)) == [0, 32, 16]
    expect eve.get("/revisions?after=11").json_at("revisions.0.edit")
      == `{"type":"change","node":3,"parent":{"from":2,"to":8}}`
    expect eve.get("/nodes/{roads}?revision=11").json_at("node.score") == "30.000000"
  })
}

test "a change to a field that someone else has just changed is refused whole" {
  with_server(() => {
    Office { ada, pia, eve, .. } = set_up()
    seen = office.change(ada, highway, weight: 5, based_on: first_plan).int_at("revision")
    refused = office.change(pia, highway, parent: rail, weight: 7, based_on: first_plan)
    expect is_refused(refused, "conflict")
    expect eve.get("/nodes/{highway}").int_at("node.parent") == roads

    // They agree, so nothing changes.
    expect office.change(pia, highway, weight: 5, based_on: first_plan).int_at("revision") == seen
    expect office.change(pia, highway, weight: 7, based_on: seen).int_at("revision") == seen + 1
  })
}

test "when two planners set one weight at once, only one succeeds" {
  with_server(() => {
    Office { ada, pia, eve, .. } = set_up()
    planners = [ada, pia]
    statuses = simulate(only: [], () => {
      tasks.map_index(2, i => {
        office.change(planners[i], highway, weight: Weight(5 + i), based_on: first_plan).status()
      })
    })

    winner = statuses.find(200) else panic("neither succeeded")
    expect statuses[1 - winner] == 409
    expect eve.get("/nodes/{highway}").json_at("node.weight") == "{5 + winner}.0000"
  })
}

test "a change that makes no sense is refused" {
  with_server(() => {
    Office { pia, eve, .. } = set_up()
    for (id, parent) in [
      (highway, connect),
      (roads, highway),
      (roads, roads),
      (north, metro),
      (highway, 99),
    ] {
      expect office.change(pia, id, parent).text_at("field") == "parent"
    }

    expect office.change(pia, 0, weight: 2).text_at("error") == "is_root"
    expect office.change(pia, 99, weight: 2).status() == 404
    for based_on in [0, first_plan + 1] {
      expect is_bad_field(office.change(pia, highway, weight: 2, based_on: based_on), "based_on")
    }

    expect office.change(pia, roads, lead: "lena").text_at("field") == "lead"
    expect pia.patch("/nodes/{north}", `{"based_on":10,"progress":100}`).status() == 400
    expect eve.get("/nodes/0").int_at("revision") == first_plan
  })
}

test "a division replaces a project where it now is, and its milestones keep their progress" {
  with_server(() => {
    Office { pia, lena, eve, .. } = set_up()
    _ = report(lena, highway, north, 80)
    _ = office.change(pia, highway, parent: rail)
    expect divide_highway(pia).json_at("parts") == "[{north_part},{south_part}]"
    expect [north_part, south_part, rail].map(id => score(eve, id)) == [80, 0, 40]
    expect eve.get("/nodes/{north_part}").text_at("node.lead.name") == "lena"
    expect eve.get("/nodes/{south_part}").text_at("node.lead.name") == "leo"
    expect eve.get("/nodes/{highway}").json_at("node.divided_into") == "[11,12]"

    expect divide_highway(pia).text_at("error") == "divided"
    expect office.change(pia, highway, weight: 2).text_at("error") == "divided"
    expect pia.post("/nodes", `{"parent":3,"name":"Signs","weight":1}`).text_at("error")
      == "divided"
  })
}

fn parts(shares: [(Int, List<Int>)]) -> Text {
  listed = shares.map(((weight, milestones)) => {
    json.object().put("name", "Part").put("weight", weight).put("milestones", milestones).finish()
  })

  "\{\"based_on\":{first_plan},\"parts\":[{listed.join(",")}]}"
}

test "a division can't make or lose weight or milestones" {
  with_server(() => {
    Office { pia, eve, .. } = set_up()
    for (body, refusal) in [
      (parts([(3, [4, 5])]), "bad_request"),
      (parts([(2, [4, 5]), (1, [])]), "bad_request"),
      (parts([(2, [4]), (2, [5])]), "weights_differ"),
      (parts([(2, [4]), (1, [4])]), "milestones_differ"),
      (parts([(2, [4]), (1, [4, 5])]), "milestones_differ"),
      (parts([(2, [4]), (1, [7])]), "milestones_differ"),
    ] {
      expect pia.post("/nodes/{highway}/divide", body).text_at("error") == refusal
    }

    program_parts = parts([(1, [3]), (0, [6])])
    expect pia.post("/nodes/{roads}/divide", program_parts).text_at("error") == "not_a_project"
    expect eve.get("/nodes/0").int_at("revision") == first_plan

    _ = office.add(pia, highway, "Signs", 1)
    expect divide_highway(pia).text_at("error") == "milestones_differ"
  })
}
