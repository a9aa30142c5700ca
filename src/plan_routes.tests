import tasks
import server/scenarios { anonymous, kill, start }
import ./office { NewPart, Weight, is_bad_field, is_refused, latest, lead_of, log_in, report }
import ./office { score, with_server }
import ./sample { Office, divide_highway, set_up_plan, set_up_reported }
import ./sample { bridge, connect, deck, first_plan, highway, lighting, metro, north, paving, rail }
import ./sample { roads, south }

with scenarios

test "nodes are added level by level, and outlast a crash" {
  with_server(() => {
    ada = log_in("ada")
    for parent in 0..4 {
      lead = if parent == 2 { `,"lead":"ada"` } else { "" }
      added = ada.post("/nodes", "\{\"parent\":{parent},\"name\":\"Roads\",\"weight\":1.5{lead}}")
      expect added.status() == 201
      expect added.int_at("id") == parent + 1 and added.int_at("revision") == parent + 1
      kill()
      start([])
    }

    expect ada.post("/nodes", `{"parent":4,"name":"Too deep","weight":1}`).status() == 400
    expect ada.post("/nodes", `{"parent":9,"name":"Orphan","weight":1}`).status() == 400
    expect ada.post("/nodes", `{"parent":0,"name":" ","weight":1}`).status() == 400
    expect ada.post("/nodes", `{"parent":0,"name":"Debt","weight":-1}`).status() == 400
    expect anonymous().post("/nodes", `{"parent":0,"name":"Mine","weight":1}`).status() == 401
  })
}

test "a project needs a lead who has that role, and nothing else takes one" {
  with_server(() => {
    pia = set_up_plan().pia
    for body in [
      `{"parent":2,"name":"Ferry","weight":1}`,
      `{"parent":2,"name":"Ferry","weight":1,"lead":"eve"}`,
      `{"parent":2,"name":"Ferry","weight":1,"lead":"nobody"}`,
      `{"parent":1,"name":"Ports","weight":1,"lead":"lena"}`,
    ] {
      refused = pia.post("/nodes", body)
      expect is_bad_field(refused, "lead")
    }
  })
}

test "a report, a move and a new weight from the same revision all take effect" {
  with_server(() => {
    Office { ada, pia, lena, eve, .. } = set_up_plan()
    expect report(lena, highway, paving, 90).status() == 201
    expect office.change(pia, highway, parent: rail, based_on: first_plan).status() == 200
    expect office.change(ada, highway, weight: 4, based_on: first_plan).status() == 200
    expect [roads, rail, connect].map(id => score(eve, id)) == [0, 36, 18]
    expect eve.get("/revisions?after=11").json_at("revisions.0.edit")
      == `{"type":"change","node":4,"parent":{"from":2,"to":3}}`
    expect eve.get("/nodes/{roads}?revision=11").json_at("node.score") == "30.000000"
  })
}

test "a change to a field that someone else has just changed is refused whole" {
  with_server(() => {
    Office { ada, pia, eve, .. } = set_up_plan()
    seen = office.change(ada, highway, weight: 5, based_on: first_plan).int_at("revision")
    refused = office.change(pia, highway, parent: rail, weight: 7, based_on: first_plan)
    expect is_refused(refused, "conflict")
    expect eve.get("/nodes/{highway}").int_at("node.parent") == roads

    // They agree, so nothing changes.
    expect office.change(pia, highway, weight: 5, based_on: first_plan).int_at("revision") == seen
    expect office.change(pia, highway, weight: 7, based_on: seen).int_at("revision") == seen + 1
  })
}

test "a conflict names the first field that would be overwritten unseen" {
  with_server(() => {
    Office { ada, pia, .. } = set_up_reported()
    expect office.change(pia, bridge, weight: 3, name: "Span").int_at("revision") == 15
    expect office.change(ada, bridge, weight: 4, name: "Viaduct").int_at("revision") == 16
    for (weight, field) in [(Weight(5), "weight"), (4, "name")] {
      refused = office.change(pia, bridge, weight: weight, name: "Crossing", based_on: 15)
      expect is_refused(refused, "conflict")
      expect refused.text_at("message") == "Its {field} has changed since `based_on`."
    }

    undone = office.undo(pia, 15)
    expect is_refused(undone, "conflict")
    expect undone.text_at("message") == "Someone else has changed its weight since."
    expect latest(pia) == 16
  })
}

test "when two planners set one weight at once, only one succeeds" {
  with_server(() => {
    Office { ada, pia, eve, .. } = set_up_plan()
    planners = [ada, pia]
    statuses = simulate(only: [], () => {
      tasks.map_index(2, i => {
        office.change(planners[i], highway, weight: Weight(5 + i), based_on: first_plan).status()
      })
    })

    winner = statuses.find(200) else panic("neither succeeded")
    expect statuses[1 - winner] == 409
    expect eve.get("/nodes/{highway}").json_at("node.weight") == "{5 + winner}.0000"
  })
}

test "a change that makes no sense is refused" {
  with_server(() => {
    Office { pia, eve, .. } = set_up_plan()
    for (id, parent) in [
      (highway, connect),
      (roads, highway),
      (roads, roads),
      (paving, metro),
      (highway, 99),
    ] {
      expect office.change(pia, id, parent).text_at("field") == "parent"
    }

    expect office.change(pia, 0, weight: 2).text_at("error") == "is_root"
    expect office.change(pia, 99, weight: 2).status() == 404
    for based_on in [0, first_plan + 1] {
      expect is_bad_field(office.change(pia, highway, weight: 2, based_on: based_on), "based_on")
    }

    expect office.change(pia, roads, lead: "lena").text_at("field") == "lead"
    expect pia.patch("/nodes/{paving}", `{"based_on":10,"progress":100}`).status() == 400
    expect eve.get("/nodes/0").int_at("revision") == first_plan
  })
}

test "a name has up to 400 bytes, and a weight is up to a billion, with four places" {
  with_server(() => {
    pia = set_up_reported().pia
    longest = "é".repeat(200)
    expect is_bad_field(office.change(pia, bridge, name: "{longest}x"), "name")
    for body in [`{"based_on":14,"weight":0.00001}`, `{"based_on":14,"weight":1000000000.0001}`] {
      expect is_bad_field(pia.patch("/nodes/{bridge}", body), "weight")
    }

    changed = office.change(pia, bridge, weight: 1_000_000_000, name: longest)
    expect changed.status() == 200 and changed.int_at("revision") == 15
    expect score(pia, roads) == 30
  })
}

test "a division replaces a project where it now is, and its milestones keep their progress" {
  with_server(() => {
    Office { pia, lena, eve, .. } = set_up_plan()
    _ = report(lena, highway, paving, 80)
    _ = office.change(pia, highway, parent: rail)
    divided = divide_highway(pia, weights: [1.5, 0.5], leads: [none, "leo"], based_on: first_plan)
    expect divided.json_at("parts") == "[{north},{south}]"
    expect [north, south, rail].map(id => score(eve, id)) == [80, 0, 40]
    expect lead_of(eve, north) == "lena" and lead_of(eve, south) == "leo"
    expect eve.get("/nodes/{highway}").json_at("node.divided_into") == "[{north},{south}]"

    expect divide_highway(pia, based_on: first_plan).text_at("error") == "divided"
    expect office.change(pia, highway, weight: 2).text_at("error") == "divided"
    expect pia.post("/nodes", `{"parent":4,"name":"Signs","weight":1}`).text_at("error")
      == "divided"
  })
}

fn part(weight: Weight, take milestones: List<Int>) -> NewPart { NewPart { weight, milestones } }

test "a division can't make or lose weight or milestones" {
  with_server(() => {
    Office { pia, eve, .. } = set_up_plan()
    slips: List<(List<NewPart>, Text)> = [
      ([part(2, [paving, lighting])], "bad_request"),
      ([part(1, [paving, lighting]), part(1, [])], "bad_request"),
      ([part(2, [paving]), part(1, [lighting])], "weights_differ"),
      ([part(1, [paving]), part(1, [paving])], "milestones_differ"),
      ([part(1, [paving]), part(1, [paving, lighting])], "milestones_differ"),
      ([part(1, [paving]), part(1, [deck])], "milestones_differ"),
    ]

    for (parts, refusal) in slips {
      expect office.divide(pia, highway, parts).text_at("error") == refusal
    }

    program_parts = [part(1, [highway]), part(0, [bridge])]
    expect office.divide(pia, roads, program_parts).text_at("error") == "not_a_project"
    expect eve.get("/nodes/0").int_at("revision") == first_plan

    _ = office.add(pia, highway, "Signs", 1)
    expect divide_highway(pia, based_on: first_plan).text_at("error") == "milestones_differ"
  })
}

test "a division's weights are checked before its leads, and a refusal uses up no ids" {
  with_server(() => {
    pia = set_up_reported().pia
    expect is_refused(divide_highway(pia, weights: [1, 2], leads: [none, "eve"]), "weights_differ")
    for name in ["eve", "nobody"] {
      expect is_bad_field(divide_highway(pia, leads: [none, name]), "lead")
    }

    divided = divide_highway(pia, leads: [none, "leo"])
    expect divided.status() == 201 and divided.body == `{"revision":15,"parts":[11,12]}`
    expect score(pia, roads) == 50
  })
}
