// Undoing a change, and what stops an undo.
import tasks
import server/scenarios { TestClient, kill, start }
import ./nodes { Field }
import ./office { change, decide, edits_of, give_role, is_refused, latest, parts_of, points_at }
import ./office { report, score, undo, with_server }
import ./sample { Office, divide_highway, set_up_reported }
import ./sample { bridge, connect, deck, highway, north, paving, rail, roads }

with scenarios

fn plan_of(reader: TestClient, project: Int) -> Text {
  shown = reader.get("/nodes/{project}")
  (name, parent) = (shown.text_at("node.name"), shown.int_at("node.parent"))
  weight = points_at(shown, "node.weight").text().without_trailing_zeros()
  "{name} in {parent}, weighing {weight}, led by {shown.text_at("node.lead.name")}"
}

test "an undo puts back a move and a weight, in a revision of its own" {
  with_server(() => {
    Office { pia, eve, .. } = set_up_reported()
    expect change(pia, bridge, parent: rail, weight: 3).int_at("revision") == 15
    undone = undo(pia, 15)
    expect undone.status() == 200 and undone.body == `{"revision":16}`
    expect plan_of(eve, bridge) == "Bridge in {roads}, weighing 1, led by lena"
    expect score(eve, connect) == 35
    expect points_at(eve.get("/nodes/{connect}?revision=15"), "node.score") == 43.75

    explained = eve.get("/nodes/{connect}/explanation?from=14")
    expect parts_of(explained) == [0, 0, 0] and edits_of(explained) == [[], [15, 16], [15, 16]]
  })
}

test "an undo keeps later progress, isn't work, and is logged as its planner's change" {
  with_server(() => {
    Office { ada, pia, lena, eve, .. } = set_up_reported()
    expect change(pia, bridge, parent: rail, weight: 3).status() == 200
    expect report(lena, bridge, deck, 90).int_at("id") == 16
    expect undo(ada, 15).int_at("revision") == 17

    log = eve.get("/revisions?after=16")
    expect log.text_at("revisions.0.author.name") == "ada"
    expect log.json_at("revisions.0.edit")
      == `{"type":"change","node":5,"parent":{"from":3,"to":2},"weight":{"from":3.0000,"to":1.0000}}`
    expect [roads, connect].map(id => score(eve, id)) == [70, 45]
    expect parts_of(eve.get("/nodes/{connect}/explanation?from=14")) == [10, 0, 0]
    expect parts_of(eve.get("/nodes/{connect}/explanation?from=16")) == [0, -8.75, -12.5]
  })
}

test "an undo leaves the other fields alone, and outlasts a restart" {
  with_server(() => {
    Office { ada, pia, eve, .. } = set_up_reported()
    expect change(pia, highway, weight: 5).int_at("revision") == 15
    expect change(ada, highway, name: "Motorway").int_at("revision") == 16
    expect undo(pia, 15).int_at("revision") == 17
    kill()
    start([])
    expect plan_of(eve, highway) == "Motorway in {roads}, weighing 2, led by lena"
    expect score(eve, roads) == 50

    expect undo(pia, 16).int_at("revision") == 18
    expect plan_of(eve, highway) == "Highway in {roads}, weighing 2, led by lena"
  })
}

test "a second undo makes no revision, and an undo can be undone" {
  with_server(() => {
    Office { pia, eve, .. } = set_up_reported()
    expect change(pia, bridge, weight: 2).int_at("revision") == 15
    expect undo(pia, 15).int_at("revision") == 16
    expect undo(pia, 15).int_at("revision") == 16 and latest(eve) == 16
    expect undo(pia, 16).int_at("revision") == 17
    expect plan_of(eve, bridge) == "Bridge in {roads}, weighing 2, led by lena"
    expect score(eve, roads) == 45
  })
}

test "a retry with the same key gets the first reply, and doesn't undo the change again" {
  with_server(() => {
    Office { pia, eve, .. } = set_up_reported()
    retrying = pia.with_header("idempotency-key", "once")
    expect change(pia, bridge, weight: 2).status() == 200
    expect undo(retrying, 15).int_at("revision") == 16
    expect undo(pia, 16).int_at("revision") == 17
    expect undo(retrying, 15).int_at("revision") == 16
    expect is_refused(undo(retrying, 17), "key_reused")
    expect latest(eve) == 17
  })
}

test "a project isn't given back to someone who can no longer lead" {
  with_server(() => {
    Office { ada, pia, lena, leo, eve } = set_up_reported()
    expect change(pia, bridge, weight: 2, lead: "leo").int_at("revision") == 15
    give_role(ada, "lena", :executive)
    expect is_refused(undo(pia, 15), "cannot_lead")
    expect plan_of(eve, bridge) == "Bridge in {roads}, weighing 2, led by leo"

    give_role(ada, "lena", :lead)
    expect undo(pia, 15).int_at("revision") == 16
    expect plan_of(eve, bridge) == "Bridge in {roads}, weighing 1, led by lena"
    expect report(lena, bridge, deck, 50).text_at("status") == "applied"
    expect report(leo, bridge, deck, 60).status() == 403
  })
}

test "a lead's role doesn't matter to an undo that leaves them where they are" {
  with_server(() => {
    Office { ada, pia, eve, .. } = set_up_reported()
    expect change(pia, bridge, weight: 2, lead: "leo").int_at("revision") == 15
    expect change(pia, bridge, lead: "lena").int_at("revision") == 16
    expect change(pia, highway, weight: 5).int_at("revision") == 17
    give_role(ada, "lena", :applicant)
    expect [15, 15, 17].map(revision => undo(pia, revision).int_at("revision")) == [18, 18, 19]
    expect plan_of(eve, bridge) == "Bridge in {roads}, weighing 1, led by lena"
  })
}

test "only a change can be undone, by a planner, and not once its project is divided" {
  with_server(() => {
    Office { pia, lena, eve, .. } = set_up_reported()
    expect change(pia, highway, parent: rail).int_at("revision") == 15
    expect divide_highway(pia).status() == 201
    expect is_refused(undo(pia, 15), "divided")
    for revision in [10, 14, 16] { expect is_refused(undo(pia, revision), "not_a_change") }
    for revision in [-1, 0, 17, Int.max_value()] { expect undo(pia, revision).status() == 404 }
    for revision in [0, 10, 14, 15, 16, 17] { expect undo(lena, revision).status() == 403 }
    expect latest(eve) == 16

    waiting = report(lena, highway, paving, 90).int_at("id")
    expect decide(pia, waiting, "accept").status() == 200 and latest(eve) == 18
    expect is_refused(undo(pia, 18), "not_a_change")
  })
}

test "a milestone's change is undone in the part that it has gone to" {
  with_server(() => {
    Office { pia, eve, .. } = set_up_reported()
    expect change(pia, paving, weight: 4).int_at("revision") == 15
    expect divide_highway(pia).status() == 201
    expect undo(pia, 15).int_at("revision") == 17
    shown = eve.get("/nodes/{paving}")
    expect shown.int_at("node.parent") == north and points_at(shown, "node.weight") == 1
    expect score(eve, paving) == 80
  })
}

test "an undo doesn't overwrite another planner's later change, until that's undone" {
  with_server(() => {
    Office { ada, pia, eve, .. } = set_up_reported()
    trade = office.add(pia, connect, "Trade", 1)
    made =
      change(pia, bridge, parent: rail, weight: 5, name: "Span", lead: "leo").int_at("revision")
    for field in Field.all {
      overlaid = match field {
        :parent => change(ada, bridge, parent: trade)
        :weight => change(ada, bridge, weight: 7)
        :name => change(ada, bridge, name: "Viaduct")
        :lead => change(ada, bridge, lead: "pia")
      }

      later = overlaid.int_at("revision")
      expect is_refused(undo(pia, made), "conflict") and latest(eve) == later
      expect undo(ada, later).status() == 200
      expect plan_of(eve, bridge) == "Span in {rail}, weighing 5, led by leo"
    }

    // Ada has already put this one back, so they agree.
    expect change(ada, bridge, weight: 1).status() == 200
    expect undo(pia, made).status() == 200
    expect plan_of(eve, bridge) == "Bridge in {roads}, weighing 1, led by lena"
  })
}

test "an undo may overwrite its own planner's later change" {
  with_server(() => {
    Office { ada, pia, eve, .. } = set_up_reported()
    expect change(pia, bridge, weight: 5).int_at("revision") == 15
    expect change(ada, bridge, weight: 7).int_at("revision") == 16

    // Pia has changed the project since, but that doesn't show that she saw its weight.
    expect change(pia, bridge, name: "Span", based_on: 15).status() == 200
    expect is_refused(undo(pia, 15), "conflict")

    expect change(pia, bridge, weight: 9).int_at("revision") == 18
    expect change(ada, bridge, parent: rail).int_at("revision") == 19
    expect is_refused(undo(ada, 15), "conflict")
    expect undo(pia, 15).int_at("revision") == 20
    expect plan_of(eve, bridge) == "Span in {rail}, weighing 1, led by lena"
  })
}

test "an undo that's sent along with another planner's change never wipes it out" {
  with_server(() => {
    Office { ada, pia, eve, .. } = set_up_reported()
    expect change(pia, bridge, weight: 5).int_at("revision") == 15
    statuses = simulate(only: [], () => {
      tasks.map_index(2, i => if i == 0 {
        change(ada, bridge, weight: 7, based_on: 15).status()
      } else {
        undo(pia, 15).status()
      })
    })

    expect statuses == [200, 409] or statuses == [409, 200]
    expect points_at(eve.get("/nodes/{bridge}"), "node.weight")
      == if statuses[0] == 200 { 7 } else { 1 }
    expect latest(eve) == 16
  })
}

test "when two planners undo a change at once, whatever fails, it's undone once" {
  with_server(() => {
    Office { ada, pia, eve, .. } = set_up_reported()
    expect change(pia, bridge, weight: 5).int_at("revision") == 15
    planners = [ada, pia]
    replies = simulate(() => tasks.map_index(2, i => undo(planners[i], 15)))
    for reply in replies {
      if reply.end is :status(200) { expect reply.int_at("revision") == 16 and latest(eve) == 16 }
    }

    expect undo(pia, 15).int_at("revision") == 16
    expect plan_of(eve, bridge) == "Bridge in {roads}, weighing 1, led by lena"
  })
}
