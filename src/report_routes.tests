import tasks
import server/scenarios
import ./office { change, decide, report, score, with_server }
import ./sample { Office, divide_highway, set_up_plan }
import ./sample { bridge, connect, deck, first_plan, highway, lighting, north, paving, rail, roads }
import ./sample { south }
import ./scores { Points }

with scenarios

test "a report changes every level above it, and no earlier revision" {
  with_server(() => {
    Office { lena, eve, .. } = set_up_plan()
    expect report(lena, highway, paving, 90).text_at("status") == "applied"
    expect [paving, highway, roads, connect, 0].map(id => score(eve, id)) == [90, 45, 30, 15, 15]
    expect eve.get("/nodes/0?revision={first_plan}").json_at("node.score") == "0.000000"
  })
}

test "a late report doesn't overwrite one about a later time, but a correction does" {
  with_server(() => {
    Office { lena, eve, .. } = set_up_plan()
    _ = report(lena, highway, paving, 60, day: 20)
    expect report(lena, highway, paving, 30, day: 10).text_at("status") == "superseded"
    expect score(eve, paving) == 60
    expect report(lena, highway, paving, 50, day: 20).text_at("status") == "applied"
    expect score(eve, paving) == 50
  })
}

test "only a project's lead reports on it, and only on its milestones" {
  with_server(() => {
    Office { pia, lena, leo, eve, .. } = set_up_plan()
    reassigned = change(pia, bridge, lead: "leo").int_at("revision")
    for other in [pia, leo, eve] { expect report(other, highway, paving, 10).status() == 403 }
    expect report(lena, bridge, deck, 10).status() == 403
    expect report(lena, highway, deck, 10).status() == 400
    expect report(lena, highway, 99, 10).status() == 400
    expect report(lena, roads, highway, 10).status() == 400
    expect report(lena, 99, paving, 10).status() == 404
    expect eve.get("/nodes/0").int_at("revision") == reassigned
  })
}

test "a report can't be about the future, or outside 0 to 100" {
  with_server(() => {
    lena = set_up_plan().lena
    ahead = `{"milestone":7,"progress":10,"as_of":"2027-03-02T00:00:00Z"}`
    expect lena.post("/nodes/{highway}/reports", ahead).text_at("field") == "as_of"
    for progress in [Points(-1), -0.000001, 100.000001, 101] {
      expect report(lena, highway, paving, progress).status() == 400
    }
  })
}

test "a late report follows its project to a new program" {
  with_server(() => {
    Office { pia, lena, eve, .. } = set_up_plan()
    _ = change(pia, highway, parent: rail)
    expect report(lena, highway, paving, 90, day: 1).text_at("status") == "applied"
    expect score(eve, roads) == 0 and score(eve, rail) == 30
  })
}

test "a project's reports pass to its new lead" {
  with_server(() => {
    Office { pia, lena, leo, .. } = set_up_plan()
    expect change(pia, highway, lead: "leo").status() == 200
    expect report(lena, highway, paving, 10).status() == 403
    expect report(leo, highway, paving, 10).status() == 201
  })
}

test "a report on a divided project waits until a planner accepts it" {
  with_server(() => {
    Office { pia, lena, leo, eve, .. } = set_up_plan()
    _ = divide_highway(pia, leads: [none, "leo"])
    late = report(lena, highway, lighting, 60, day: 1)
    id = late.int_at("id")
    expect late.status() == 202 and score(eve, 0) == 0
    expect pia.get("/reports?status=waiting").int_at("reports.0.id") == id
    for lead in [lena, leo] { expect decide(lead, id, "accept").status() == 403 }

    // It follows the part that has its milestone, even if that has moved since.
    _ = change(pia, south, parent: rail)
    expect decide(pia, id, "accept").text_at("status") == "applied"
    expect score(eve, south) == 60 and score(eve, rail) == 30
    expect lena.get("/reports/{id}").text_at("status") == "applied"
    expect pia.get("/reports?status=waiting").int_at("reports.size") == 0
    expect decide(pia, id, "reject").text_at("error") == "not_waiting"
  })
}

test "a waiting report changes nothing if it's rejected, or a newer one has come" {
  with_server(() => {
    Office { pia, lena, eve, .. } = set_up_plan()
    _ = divide_highway(pia)
    ids = [9, 4, 5].map(day => report(lena, highway, paving, 90, day).int_at("id"))
    expect report(lena, north, paving, 20, day: 5).text_at("status") == "applied"
    expect decide(pia, ids[0], "reject").text_at("status") == "rejected"
    expect decide(pia, ids[1], "accept").text_at("status") == "superseded"
    expect decide(pia, ids[2], "accept").text_at("status") == "superseded"
    expect score(eve, paving) == 20

    expect report(lena, north, lighting, 20).status() == 400
    expect decide(pia, 99, "accept").status() == 404
    expect pia.get("/reports?status=superseded&limit=1").int_at("next") == ids[1]
    expect pia.get("/reports?after={ids[1]}").int_at("reports.size") == 2
  })
}

test "a report that races a division is either applied before it or waits" {
  with_server(() => {
    Office { pia, lena, eve, .. } = set_up_plan()
    replies = simulate(only: [], () => {
      tasks.map_index(2, i => if i == 0 {
        report(lena, highway, paving, 70)
      } else {
        divide_highway(pia)
      })
    })

    came_first = replies[0].int_at("id") < replies[1].int_at("revision")
    expect replies[0].text_at("status") == if came_first { "applied" } else { "waiting" }
    expect score(eve, north) == if came_first { 70 } else { 0 }
  })
}

test "when two planners settle one report at once, only one decides" {
  with_server(() => {
    Office { ada, pia, lena, eve, .. } = set_up_plan()
    _ = divide_highway(pia)
    id = report(lena, highway, paving, 70).int_at("id")
    statuses = simulate(only: [], () => {
      tasks.map_index(2, i => decide([ada, pia][i], id, ["accept", "reject"][i]).status())
    })

    expect statuses.has(200) and statuses.has(409)
    expect score(eve, paving) == if statuses[0] == 200 { 70 } else { 0 }
  })
}

test "a report from when the clock was fast supersedes new ones until its date comes" {
  with_server(() => {
    Office { lena, eve, .. } = set_up_plan()
    scenarios.move_clock(48h)
    expect report(lena, highway, paving, 10).text_at("status") == "applied"
    scenarios.move_clock(-48h)
    expect report(lena, highway, paving, 20).text_at("status") == "superseded"

    scenarios.wait(49h)
    expect score(eve, paving) == 10
    expect report(lena, highway, paving, 30).text_at("status") == "applied"
  })
}
