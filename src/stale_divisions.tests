// Divisions that were drawn up before someone else's edit.
import json
import tasks
import server/scenarios
import ./office { change, divide, give_role, is_bad_field, is_refused, latest, lead_of, report }
import ./office { score, with_server }
import ./sample { Office, divide_highway, highway_parts, set_up_plan }
import ./sample { first_plan, highway, north, paving, rail, south }

with scenarios

test "a division can't put back a lead whom another planner has replaced" {
  with_server(() => {
    Office { ada, pia, .. } = set_up_plan()
    expect change(ada, highway, lead: "leo").status() == 200
    expect is_refused(divide_highway(pia, leads: ["lena", none], based_on: first_plan), "conflict")
    expect latest(pia) == 11

    divided = divide_highway(pia, leads: ["lena", none], based_on: 11)
    expect divided.status() == 201
    expect divided.int_at("revision") == 12 and divided.json_at("parts") == "[{north},{south}]"
    expect lead_of(pia, north) == "lena" and lead_of(pia, south) == "leo"
  })
}

test "a move, a report and a new lead whom it agrees with don't stop a division" {
  with_server(() => {
    Office { ada, pia, leo, .. } = set_up_plan()
    expect change(ada, highway, parent: rail, lead: "leo").status() == 200
    expect report(leo, highway, paving, 60).status() == 201

    divided = divide_highway(pia, leads: ["leo", none], based_on: first_plan)
    expect divided.status() == 201 and divided.int_at("revision") == 13
    for part in [north, south] {
      expect pia.get("/nodes/{part}").int_at("node.parent") == rail and lead_of(pia, part) == "leo"
    }

    expect score(pia, north) == 60 and score(pia, rail) == 20
  })
}

test "a division is refused while its project has a name that the planner hasn't seen" {
  with_server(() => {
    Office { ada, pia, .. } = set_up_plan()
    expect change(ada, highway, name: "Motorway").status() == 200
    expect is_refused(divide_highway(pia, based_on: first_plan), "conflict")

    expect change(ada, highway, name: "Highway").status() == 200
    divided = divide_highway(pia, based_on: first_plan)
    expect divided.status() == 201 and divided.int_at("revision") == 13
  })
}

test "a new lead is no conflict for parts that name nobody, or spell that lead's name another way" {
  with_server(() => {
    Office { ada, pia, .. } = set_up_plan()
    expect change(ada, highway, lead: "leo").status() == 200
    named = each<Text?>(none, "Leo")
    expect divide_highway(pia, leads: [none, named], based_on: first_plan).status() == 201
    expect lead_of(pia, north) == "leo" and lead_of(pia, south) == "leo"
  })
}

test "naming a replaced lead is a conflict even if they can no longer lead" {
  with_server(() => {
    Office { ada, pia, .. } = set_up_plan()
    expect change(ada, highway, lead: "leo").status() == 200
    give_role(ada, "lena", :applicant)
    named = each<Text>("lena", "nobody")
    expect is_refused(divide_highway(pia, leads: [none, named], based_on: first_plan), "conflict")
    expect is_bad_field(divide_highway(pia, leads: [none, named], based_on: 11), "lead")
  })
}

test "a conflict comes after `divided`, and before the weights and the milestones" {
  with_server(() => {
    Office { ada, pia, .. } = set_up_plan()
    expect change(ada, highway, name: "Motorway").status() == 200
    part = highway_parts()[0]
    expect is_bad_field(divide(pia, highway, [part], based_on: first_plan), "parts")
    expect is_refused(divide_highway(pia, weights: [1, 2], based_on: first_plan), "conflict")
    expect is_refused(divide(pia, highway, [part, part], based_on: first_plan), "conflict")

    expect divide_highway(ada).status() == 201
    expect is_refused(divide_highway(pia, based_on: first_plan), "divided")
  })
}

test "of a division and a new lead that are sent at once, only one is saved" {
  with_server(() => {
    Office { ada, pia, .. } = set_up_plan()
    (changer, divider) = each((ada, pia), (pia, ada))
    statuses = simulate(only: [], () => {
      tasks.map_index(2, i => if i == 0 {
        change(changer, highway, lead: "leo", based_on: first_plan).status()
      } else {
        divide_highway(divider, leads: ["lena", none], based_on: first_plan).status()
      })
    })

    expect statuses == [200, 409] or statuses == [409, 201]
    expect latest(pia) == 11
  })
}

test "a division has to be based on a revision that had its project" {
  with_server(() => {
    pia = set_up_plan().pia
    baseless = json.object().put("parts", highway_parts()).finish()
    expect is_bad_field(pia.post("/nodes/{highway}/divide", baseless), "based_on")
    for revision in [3, 11] {
      expect is_bad_field(divide_highway(pia, based_on: revision), "based_on")
    }

    expect latest(pia) == first_plan
    expect divide_highway(pia, based_on: 4).status() == 201
  })
}
