// The sample tree that the server's tests start from, as do the tickets' cases. Lena leads all
// three projects. Highway weighs 2, and every other node 1.
import server/scenarios { Reply, TestClient }
import ./office { NewPart, Weight, add, divide, hire, log_in, report }

pub const connect = 1   // objective
pub const roads = 2     //   program
pub const highway = 4   //     project
pub const paving = 7    //       milestone
pub const lighting = 8  //       milestone
pub const bridge = 5    //     project
pub const deck = 9      //       milestone
pub const rail = 3      //   program
pub const metro = 6     //     project
pub const track = 10    //       milestone

// The revision at which all of it is there.
pub const first_plan = 10

// Ada is an admin, Pia a planner, Lena and Leo are leads, and Eve is an executive.
pub data Office {
  ada: TestClient,
  pia: TestClient,
  lena: TestClient,
  leo: TestClient,
  eve: TestClient,
}

// Hires the staff and adds the tree. Nothing has been reported, so every score is 0.
pub fn set_up_plan() -> Office {
  ada = log_in("ada")
  (pia, lena) = (hire(ada, "pia", :planner), hire(ada, "lena", :lead))
  expect add(pia, 0, "Connect", 1) == connect
  expect add(pia, connect, "Roads", 1) == roads
  expect add(pia, connect, "Rail", 1) == rail
  expect add(pia, roads, "Highway", 2, lead: "lena") == highway
  expect add(pia, roads, "Bridge", 1, lead: "lena") == bridge
  expect add(pia, rail, "Metro", 1, lead: "lena") == metro
  expect add(pia, highway, "Paving", 1) == paving
  expect add(pia, highway, "Lighting", 1) == lighting
  expect add(pia, bridge, "Deck", 1) == deck
  expect add(pia, metro, "Track", 1) == track
  Office { ada, pia, lena, leo: hire(ada, "leo", :lead), eve: hire(ada, "eve", :executive) }
}

// Goes on to revision 14, where Highway scores 60, Roads 50, Rail 20 and Connect 35.
pub fn set_up_reported() -> Office {
  staff = set_up_plan()
  expect report(staff.lena, highway, paving, 80).int_at("id") == 11
  expect report(staff.lena, highway, lighting, 40).int_at("id") == 12
  expect report(staff.lena, bridge, deck, 30).int_at("id") == 13
  expect report(staff.lena, metro, track, 20).int_at("id") == 14
  staff
}

// The ids of Highway's parts, if they're the next nodes to be made.
pub const north = 11
pub const south = 12

// North has Paving, and South has Lighting. Their weights and leads are given in that order.
pub fn highway_parts(
  weights: [Weight; 2] = [1, 1],
  leads: [Text?; 2] = [none, none],
) -> List<NewPart> {
  [
    NewPart { name: "North", weight: weights[0], milestones: [paving], lead: leads[0] },
    NewPart { name: "South", weight: weights[1], milestones: [lighting], lead: leads[1] },
  ]
}

pub fn divide_highway(
  planner: TestClient,
  weights: [Weight; 2] = [1, 1],
  leads: [Text?; 2] = [none, none],
  based_on: Int? = none,
) -> Reply {
  divide(planner, highway, highway_parts(weights, leads), based_on)
}
