// Helpers for the tests that run the real server on a simulated network, disk and clock. They
// work on any tree, and sample.tests has the one that most tests start from.
import json { Json }
import server/scenarios { Reply, TestClient, anonymous, as_user }
import ./access { Role }
import ./main
import ./scores { Points }

// Unlike the server's, this has no limits, so a test can send one that should be refused.
pub type Weight = Decimal(4)

pub fn with_server(scene: fn()) {
  scenarios.run(main.main, settings: ["ADMIN_NAME=ada", "ADMIN_PASSWORD=ada password"], scene)
}

pub fn log_in(name: Str) -> TestClient {
  as_user(name)
    .with_login(anonymous().post("/login", "name={name}&password={name}+password", :form))
}

pub fn join(name: Str) -> Reply {
  anonymous().post("/join", "name={name}&password={name}+password", :form)
}

pub fn set_role(admin: TestClient, member_id: Str, role: Role) -> Reply {
  admin.put("/members/{member_id}/role", "\{\"role\":\"{role}\"}")
}

pub fn give_role(admin: TestClient, name: Str, role: Role) {
  listed = json.parse(admin.get("/members").body)
  member = listed.at("members").items().first_where(it => it.at("name").text() == name)
    else panic("no such member")
  expect set_role(admin, member.at("id").text(), role).status() == 200
}

pub fn hire(admin: TestClient, name: Str, role: Role) -> TestClient {
  joined = join(name)
  expect set_role(admin, joined.text_at("id"), role).status() == 200
  as_user(name).with_login(joined)
}

// Returns the new node's id. Only a project has a lead.
pub fn add(planner: TestClient, parent: Int, name: Str, weight: Int, lead: Text? = none) -> Int {
  var body = json.object().put("parent", parent).put("name", name).put("weight", weight)
  if lead is some(named) { body = body.put("lead", named) }
  planner.post("/nodes", body.finish()).int_at("id")
}

// A scene begins on 2027-03-01, so `day` is a day of the February before, or none for now.
pub fn report(
  lead: TestClient,
  project: Int,
  milestone: Int,
  progress: Points,
  day: Int? = none,
) -> Reply {
  var body = json.object().put("milestone", milestone).put("progress", progress)
  if day is some(number) {
    body = body.put("as_of", "2027-02-{number.zero_pad(2)}T00:00:00Z")
  }

  lead.post("/nodes/{project}/reports", body.finish())
}

pub fn points_at(reply: Reply, path: Str) -> Points { json.decode<Points>(reply.json_at(path)) }

pub fn score(reader: TestClient, id: Int) -> Points {
  points_at(reader.get("/nodes/{id}?depth=0"), "node.score")
}

pub fn latest(reader: TestClient) -> Int { reader.get("/revisions").int_at("latest") }

pub fn lead_of(reader: TestClient, id: Int) -> Text {
  reader.get("/nodes/{id}").text_at("node.lead.name")
}

pub fn is_refused(reply: Reply, code: Str) -> Bool {
  reply.status() == 409 and reply.text_at("error") == code
}

pub fn is_bad_field(reply: Reply, field: Str) -> Bool {
  reply.status() == 400 and reply.text_at("field") == field
}

data Changes is Json { based_on: Int, parent: Int?, weight: Weight?, name: Text?, lead: Text? }

// Sets the fields that are given. Without `based_on`, the planner has seen the latest revision.
pub fn change(
  planner: TestClient,
  id: Int,
  parent: Int? = none,
  weight: Weight? = none,
  name: Text? = none,
  lead: Text? = none,
  based_on: Int? = none,
) -> Reply {
  changes = Changes { based_on: based_on else latest(planner), parent, weight, name, lead }
  planner.patch("/nodes/{id}", json.encode(changes))
}

pub fn undo(planner: TestClient, revision: Int) -> Reply {
  planner.post("/revisions/{revision}/undo", "")
}

pub data NewPart is Json {
  name: Text = "Part",
  weight: Weight,
  milestones: List<Int>,
  lead: Text? = none,
}

// Without `based_on`, the planner has seen the latest revision.
pub fn divide(
  planner: TestClient,
  project: Int,
  parts: List<NewPart>,
  based_on: Int? = none,
) -> Reply {
  body = json.object().put("based_on", based_on else latest(planner)).put("parts", parts)
  planner.post("/nodes/{project}/divide", body.finish())
}

pub fn decide(planner: TestClient, report_id: Int, decision: Str, based_on: Int? = none) -> Reply {
  var body = json.object().put("decision", decision)
  if based_on is some(revision) { body = body.put("based_on", revision) }
  planner.post("/reports/{report_id}/settle", body.finish())
}

// The revisions that an explanation lists under work, weights and reorganization.
pub fn edits_of(explanation: Reply) -> List<List<Int>> {
  body = json.parse(explanation.body)
  ["work", "weights", "reorganization"].map(part => {
    body.at(part).at("edits").items().map(entry => entry.at("revision").int())
  })
}

// An explanation's work, weights and reorganization.
pub fn parts_of(explanation: Reply) -> List<Points> {
  ["work", "weights", "reorganization"].map(part => points_at(explanation, "{part}.change"))
}
