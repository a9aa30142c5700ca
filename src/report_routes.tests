import server/scenarios
import ./office { Office, move, report, score, set_up, with_server }
import ./office { bridge, connect, deck, first_plan, highway, north, rail, roads }

with scenarios

test "a report changes every level above it, and no earlier revision" {
  with_server(() => {
    Office { lena, eve, .. } = set_up()
    expect report(lena, highway, north, 80).text_at("status") == "applied"
    expect [north, highway, roads, connect, 0].map(id => score(eve, id)) == [80, 40, 30, 15, 15]
    expect eve.get("/nodes/0?revision={first_plan}").json_at("node.score") == "0.000000"
  })
}

test "a late report doesn't overwrite one about a later time, but a correction does" {
  with_server(() => {
    Office { lena, eve, .. } = set_up()
    _ = report(lena, highway, north, 60, day: 20)
    expect report(lena, highway, north, 30, day: 10).text_at("status") == "superseded"
    expect score(eve, north) == 60
    expect report(lena, highway, north, 50, day: 20).text_at("status") == "applied"
    expect score(eve, north) == 50
  })
}

test "only a project's lead reports on it, and only on its milestones" {
  with_server(() => {
    Office { pia, lena, leo, eve, .. } = set_up()
    for other in [pia, leo, eve] { expect report(other, highway, north, 10).status() == 403 }
    expect report(lena, bridge, deck, 10).status() == 403
    expect report(lena, highway, deck, 10).status() == 400
    expect report(lena, highway, 99, 10).status() == 400
    expect report(lena, roads, highway, 10).status() == 400
    expect report(lena, 99, north, 10).status() == 404
    expect eve.get("/nodes/0").int_at("revision") == first_plan
  })
}

test "a report can't be about the future, or outside 0 to 100" {
  with_server(() => {
    lena = set_up().lena
    ahead = `{"milestone":4,"progress":10,"as_of":"2027-03-02T00:00:00Z"}`
    expect lena.post("/nodes/{highway}/reports", ahead).text_at("field") == "as_of"
    for progress in [-1, 101] {
      expect report(lena, highway, north, progress).status() == 400
    }
  })
}

test "a late report follows its project to a new program" {
  with_server(() => {
    Office { pia, lena, eve, .. } = set_up()
    _ = move(pia, highway, rail)
    expect report(lena, highway, north, 80, day: 1).text_at("status") == "applied"
    expect score(eve, roads) == 0 and score(eve, rail) == 30
  })
}

test "a project's reports pass to its new lead" {
  with_server(() => {
    Office { pia, lena, leo, .. } = set_up()
    expect pia.patch("/nodes/{highway}", `{"based_on":10,"lead":"leo"}`).status() == 200
    expect report(lena, highway, north, 10).status() == 403
    expect report(leo, highway, north, 10).status() == 201
  })
}
