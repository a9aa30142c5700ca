// Divisions that were drawn up before someone else's edit.
import json { Json }
import server/scenarios { Reply, TestClient }
import ./office { add, add_project, hire, with_server }

with scenarios

// The ids in the tree that `set_up` makes.
const roads = 2
const rail = 3
const highway = 4     // It's in Roads, weighs 2 and is led by Lena.
const first_plan = 6  // The revision at which it has its milestones, 5 and 6.

data Staff { ada: TestClient, pia: TestClient, pat: TestClient, leo: TestClient }

fn set_up() -> Staff {
  ada = office.log_in("ada")
  (pia, pat) = (hire(ada, "pia", :planner), hire(ada, "pat", :planner))
  (_, leo) = (hire(ada, "lena", :lead), hire(ada, "leo", :lead))
  objective = add(pia, 0, "Connect the regions", 1)
  expect add(pia, objective, "Roads", 1) == roads
  expect add(pia, objective, "Rail", 1) == rail
  expect add_project(pia, roads, "Highway", 2, "lena") == highway
  expect add(pia, highway, "North section", 1) == 5
  expect add(pia, highway, "South section", 1) == 6
  Staff { ada, pia, pat, leo }
}

data Part { name: Text, weight: Int = 1, milestones: List<Int>, lead: Text? = none }
data Division is Json { based_on: Int?, parts: List<Part> }

const north = Part { name: "North", milestones: [5] }
const south = Part { name: "South", milestones: [6] }

fn divide(planner: TestClient, based_on: Int?, parts: List<Part> = [north, south]) -> Reply {
  planner.post("/nodes/{highway}/divide", json.encode(Division { based_on, parts }))
}

fn latest(reader: TestClient) -> Int { reader.get("/revisions").int_at("latest") }

test "a division has to be based on a revision that had its project" {
  with_server(() => {
    pia = set_up().pia
    for based_on in [none, some(3), some(7)] {
      refused = divide(pia, based_on)
      expect refused.status() == 400 and refused.text_at("field") == "based_on"
    }

    expect latest(pia) == first_plan
    expect divide(pia, 4).status() == 201
  })
}
