// A sample tree whose milestones have all been reported on. The tickets' cases start from it.
import json { Json }
import server/scenarios { Reply, TestClient }
import ./nodes { Weight }
import ./office { Office, add, hire, log_in, report }
import ./scores { Points }

pub const connect = 1
pub const roads = 2
pub const rail = 3
pub const highway = 4  // In Roads, with the milestones 7 and 8.
pub const bridge = 5   // In Roads, with 9.
pub const metro = 6    // In Rail, with 10.

// The plan is complete at revision 10. At 14, Roads scores 50, Rail 20 and Connect 35.
pub fn set_up() -> Office {
  ada = log_in("ada")
  (pia, lena) = (hire(ada, "pia", :planner), hire(ada, "lena", :lead))
  expect add(pia, 0, "Connect", 1) == connect
  expect add(pia, connect, "Roads", 1) == roads
  expect add(pia, connect, "Rail", 1) == rail
  expect add(pia, roads, "Highway", 2, lead: "lena") == highway
  expect add(pia, roads, "Bridge", 1, lead: "lena") == bridge
  expect add(pia, rail, "Metro", 1, lead: "lena") == metro

  reports: List<(Int, Int, Points)> = [
    (highway, 7, 80),
    (highway, 8, 40),
    (bridge, 9, 30),
    (metro, 10, 20),
  ]
  for (project, id, _) in reports { expect add(pia, project, "Milestone", 1) == id }
  for (project, id, progress) in reports { _ = report(lena, project, id, progress) }
  Office { ada, pia, lena, leo: hire(ada, "leo", :lead), eve: hire(ada, "eve", :executive) }
}

pub data NewPart is Json { name: Text, weight: Weight, milestones: List<Int>, lead: Text? = none }

fn send_division(planner: TestClient, project: Int, parts: List<NewPart>) -> Reply {
  body = json.object().put("based_on", office.latest(planner)).put("parts", parts)
  planner.post("/nodes/{project}/divide", body.finish())
}

// Returns the parts' ids.
pub fn divide(planner: TestClient, project: Int, parts: List<NewPart>) -> List<Int> {
  json.decode<List<Int>>(send_division(planner, project, parts).json_at("parts"))
}

// Divides Highway into North and South, which weigh the same and name these leads.
pub fn halve_highway(planner: TestClient, north_lead: Text?, south_lead: Text? = none) -> Reply {
  send_division(planner, highway, [
    NewPart { name: "North", weight: 1, milestones: [7], lead: north_lead },
    NewPart { name: "South", weight: 1, milestones: [8], lead: south_lead },
  ])
}

pub fn divide_highway(planner: TestClient) -> List<Int> {
  north = NewPart { name: "North", weight: 1.5, milestones: [7] }
  divide(planner, highway, [north, NewPart { name: "South", weight: 0.5, milestones: [8] }])
}
