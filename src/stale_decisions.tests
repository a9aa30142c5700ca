// Decisions on a waiting report, when its milestone has been reported on since the division.
import json
import tasks
import server/scenarios
import ./office { NewPart, add, decide, divide, edits_of, hire, is_bad_field, is_refused, latest }
import ./office { parts_of, report, score, with_server }
import ./sample { Office, divide_highway, set_up_reported, highway, lighting, north, paving, roads }

with scenarios

// At revision 15, Lena's Highway is divided, and both parts go to Leo.
fn set_up_divided() -> Office {
  staff = set_up_reported()
  expect divide_highway(staff.pia, leads: ["leo", "leo"]).int_at("revision") == 15
  staff
}

test "a waiting report only replaces the new lead's progress once the planner has seen that" {
  with_server(() => {
    Office { pia, lena, leo, .. } = set_up_divided()
    expect report(leo, north, paving, 90).int_at("id") == 16
    expect report(lena, highway, paving, 10).status() == 202
    for based_on in [none, some(0), some(15)] {
      refused = decide(pia, 17, "accept", based_on)
      expect is_refused(refused, "conflict")
      expect refused.text_at("message")
        == "The progress 90.000000, reported by leo, took effect at revision 16."
    }

    ahead = decide(pia, 17, "accept", based_on: 18)
    expect is_bad_field(ahead, "based_on")
    expect pia.get("/reports/17").text_at("status") == "waiting"
    expect latest(pia) == 17 and score(pia, roads) == 53.333333

    expect decide(pia, 17, "accept", based_on: 16).text_at("status") == "applied"
    expect latest(pia) == 18 and score(pia, roads) == 26.666666
  })
}

test "a report that repeats a figure is no work, but can be a conflict" {
  with_server(() => {
    Office { pia, lena, leo, .. } = set_up_divided()
    expect report(leo, north, paving, 80).int_at("id") == 16
    expect report(lena, highway, paving, 10).int_at("id") == 17
    refused = decide(pia, 17, "accept")
    expect is_refused(refused, "conflict")
    expect refused.text_at("message")
      == "The progress 80.000000, reported by leo, took effect at revision 16."

    explained = pia.get("/nodes/{roads}/explanation?from=15")
    expect parts_of(explained)[0] == 0 and edits_of(explained)[0].is_empty()
  })
}

test "there's no conflict if a report is rejected or superseded, or replaces its author's own" {
  with_server(() => {
    Office { pia, lena, leo, .. } = set_up_divided()
    _ = report(leo, north, paving, 90)
    late = `{"milestone":7,"progress":10,"as_of":"2026-12-01T00:00:00Z"}`
    expect lena.post("/nodes/{highway}/reports", late).int_at("id") == 17
    expect report(lena, highway, lighting, 50).int_at("id") == 18
    expect report(lena, highway, lighting, 60).int_at("id") == 19
    expect report(lena, highway, paving, 5).int_at("id") == 20

    for (id, decision, status) in [
      (17, "accept", "superseded"),
      (18, "accept", "applied"),
      (19, "accept", "applied"),
      (20, "reject", "rejected"),
    ] {
      decided = decide(pia, id, decision)
      expect decided.status() == 200 and decided.text_at("status") == status
    }

    expect score(pia, roads) == 60
  })
}

test "a decision's other refusals come before a conflict" {
  with_server(() => {
    Office { pia, lena, leo, .. } = set_up_divided()
    _ = report(leo, north, paving, 90)
    _ = report(lena, highway, paving, 10)
    decision = each("accept", "reject")
    expect decide(leo, 17, decision).status() == 403
    expect decide(pia, 99, decision, based_on: 99).status() == 404
    expect decide(pia, 11, decision, based_on: 99).text_at("error") == "not_waiting"
    expect decide(pia, 17, decision, based_on: each(-1, 99)).text_at("field") == "based_on"
  })
}

test "progress that waited took effect when it was accepted, and not when it came in" {
  with_server(() => {
    Office { ada, pia, lena, .. } = set_up_reported()
    name = "mía@roads"
    mia = hire(ada, name, :lead)
    extra = add(pia, highway, "Signs", 1)
    mias_part = divide(pia, highway, [
      NewPart { name: "North", weight: 1, milestones: [paving, extra], lead: name },
      NewPart { name: "South", weight: 1, milestones: [lighting] },
    ]).int_at("parts.0")

    _ = divide(pia, mias_part, [
      NewPart { name: "Paving", weight: 1, milestones: [paving] },
      NewPart { name: "Signs", weight: 0, milestones: [extra] },
    ])

    expect report(mia, mias_part, paving, 90).int_at("id") == 18
    expect report(lena, highway, paving, 10).int_at("id") == 19

    // This replaces Lena's 80, which is from before the division.
    expect is_refused(decide(ada, 18, "accept", based_on: 10), "conflict")
    expect decide(ada, 18, "accept").text_at("status") == "applied"

    refused = decide(pia, 19, "accept", based_on: 19)
    expect is_refused(refused, "conflict")
    expect refused.text_at("message")
      == `The progress 90.000000, reported by "mía@roads", took effect at revision 20.`
    expect decide(pia, 19, "accept", based_on: 20).text_at("status") == "applied"
  })
}

test "an acceptance that races the new lead's report never replaces it" {
  with_server(() => {
    Office { pia, lena, leo, .. } = set_up_divided()
    expect report(lena, highway, paving, 10).int_at("id") == 16
    earlier = pia.get("/reports/11").text_at("as_of")
    body = json.object().put("milestone", paving).put("progress", 90).put("as_of", earlier).finish()
    replies = simulate(only: [], () => {
      tasks.map_index(2, i => if i == 0 {
        leo.post("/nodes/{north}/reports", body)
      } else {
        decide(pia, 16, "accept", based_on: 16)
      })
    })

    came_first = replies[0].int_at("id") == 17
    expect replies[0].text_at("status") == if came_first { "applied" } else { "superseded" }
    expect replies[1].status() == if came_first { 409 } else { 200 }
    expect score(pia, paving) == if came_first { 90 } else { 10 }
  })
}
