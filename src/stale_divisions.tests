// Divisions that were drawn up before someone else's edit.
import json { Json }
import tasks
import server/scenarios { Reply, TestClient }
import ./office { add, change, hire, is_bad_field, is_refused, latest, lead_of, with_server }

with scenarios

// The ids in the tree that `set_up` makes.
const roads = 2
const rail = 3
const highway = 4     // It's in Roads, weighs 2 and is led by Lena.
const first_plan = 6  // The revision at which it has its milestones, 5 and 6.

data Staff { ada: TestClient, pia: TestClient, pat: TestClient, leo: TestClient }

fn set_up() -> Staff {
  ada = office.log_in("ada")
  (pia, pat) = (hire(ada, "pia", :planner), hire(ada, "pat", :planner))
  (_, leo) = (hire(ada, "lena", :lead), hire(ada, "leo", :lead))
  objective = add(pia, 0, "Connect the regions", 1)
  expect add(pia, objective, "Roads", 1) == roads
  expect add(pia, objective, "Rail", 1) == rail
  expect add(pia, roads, "Highway", 2, lead: "lena") == highway
  expect add(pia, highway, "North section", 1) == 5
  expect add(pia, highway, "South section", 1) == 6
  Staff { ada, pia, pat, leo }
}

data Part { name: Text, weight: Int = 1, milestones: List<Int>, lead: Text? = none }
data Division is Json { based_on: Int?, parts: List<Part> }

const north = Part { name: "North", milestones: [5] }
const south = Part { name: "South", milestones: [6] }

fn divide(planner: TestClient, based_on: Int?, parts: List<Part> = [north, south]) -> Reply {
  planner.post("/nodes/{highway}/divide", json.encode(Division { based_on, parts }))
}

test "a division can't put back a lead whom another planner has replaced" {
  with_server(() => {
    Staff { pia, pat, .. } = set_up()
    expect change(pat, highway, lead: "leo", based_on: 6).status() == 200
    parts = [Part { ..north, lead: "lena" }, south]
    expect is_refused(divide(pia, 6, parts), "conflict")
    expect latest(pia) == 7

    divided = divide(pia, 7, parts)
    expect divided.status() == 201
    expect divided.int_at("revision") == 8 and divided.json_at("parts") == "[7,8]"
    expect lead_of(pia, 7) == "lena" and lead_of(pia, 8) == "leo"
  })
}

test "a move, a report and a new lead whom it agrees with don't stop a division" {
  with_server(() => {
    Staff { pia, pat, leo, .. } = set_up()
    expect change(pat, highway, parent: rail, lead: "leo", based_on: 6).status() == 200
    expect office.report(leo, highway, 5, 40).status() == 201

    divided = divide(pia, 6, [Part { ..north, lead: "leo" }, south])
    expect divided.status() == 201 and divided.int_at("revision") == 9
    for part in [7, 8] {
      expect pia.get("/nodes/{part}").int_at("node.parent") == rail and lead_of(pia, part) == "leo"
    }

    expect office.score(pia, 7) == 40 and office.score(pia, rail) == 20
  })
}

test "a division is refused while its project has a name that the planner hasn't seen" {
  with_server(() => {
    Staff { pia, pat, .. } = set_up()
    expect change(pat, highway, name: "Motorway", based_on: 6).status() == 200
    expect is_refused(divide(pia, 6), "conflict")

    expect change(pat, highway, name: "Highway", based_on: 7).status() == 200
    divided = divide(pia, 6)
    expect divided.status() == 201 and divided.int_at("revision") == 9
  })
}

test "a new lead is no conflict for parts that name nobody, or spell that lead's name another way" {
  with_server(() => {
    Staff { pia, pat, .. } = set_up()
    expect change(pat, highway, lead: "leo", based_on: 6).status() == 200
    expect divide(pia, 6, [north, Part { ..south, lead: each<Text?>(none, "Leo") }]).status() == 201
    expect lead_of(pia, 7) == "leo" and lead_of(pia, 8) == "leo"
  })
}

test "naming a replaced lead is a conflict even if they can no longer lead" {
  with_server(() => {
    Staff { ada, pia, pat, .. } = set_up()
    lena_id = pia.get("/nodes/{highway}").text_at("node.lead.id")
    expect change(pat, highway, lead: "leo", based_on: 6).status() == 200
    expect office.set_role(ada, lena_id, :applicant).status() == 200
    parts = [north, Part { ..south, lead: each("lena", "nobody") }]
    expect is_refused(divide(pia, 6, parts), "conflict")
    expect divide(pia, 7, parts).text_at("field") == "lead"
  })
}

test "a conflict comes after `divided`, and before the weights and the milestones" {
  with_server(() => {
    Staff { pia, pat, .. } = set_up()
    expect change(pat, highway, name: "Motorway", based_on: 6).status() == 200
    expect divide(pia, 6, [north]).text_at("field") == "parts"
    expect is_refused(divide(pia, 6, [north, Part { ..south, weight: 2 }]), "conflict")
    expect is_refused(divide(pia, 6, [north, north]), "conflict")

    expect divide(pat, 7).status() == 201
    expect divide(pia, 6).text_at("error") == "divided"
  })
}

test "of a division and a new lead that are sent at once, only one is saved" {
  with_server(() => {
    Staff { pia, pat, .. } = set_up()
    statuses = simulate(only: [], () => {
      tasks.map_index(2, i => if i == 0 {
        change(pat, highway, lead: "leo", based_on: 6).status()
      } else {
        divide(pia, 6, [Part { ..north, lead: "lena" }, south]).status()
      })
    })

    expect statuses == [200, 409] or statuses == [409, 201]
    expect latest(pia) == 7
  })
}

test "a division has to be based on a revision that had its project" {
  with_server(() => {
    pia = set_up().pia
    for based_on in [none, some(3), some(7)] {
      refused = divide(pia, based_on)
      expect is_bad_field(refused, "based_on")
    }

    expect latest(pia) == first_plan
    expect divide(pia, 4).status() == 201
  })
}
