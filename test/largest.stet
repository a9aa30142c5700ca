// Fills the built server to its quota with the longest names, from many clients at once. Then it
// kills the server, and reads and explains the whole tree.
import exec
import json { Json }
import settings
import tasks
import web

pub type Points = Decimal(6)

pub data Session is Json { token: Text }
data NewNode is Json { parent: Int, name: Text, weight: Int, lead: Text? }
data Added is Json { id: Int }
pub data NewReport is Json { milestone: Int, progress: Int }
pub data Filed is Json { id: Int }
data NewPart { name: Text, weight: Int, milestones: List<Int> }
data NewDivision is Json { based_on: Int, parts: List<NewPart> }
data Divided is Json { revision: Int }
pub data Part { change: Points, edit_count: Int }
pub data Explanation is Json { change: Points, work: Part, weights: Part, reorganization: Part }
data Amounts { work: Points, weights: Points, reorganization: Points }
data Contributions is Json { row_count: Int, total: Amounts }

pub const max_nodes = 100_000
const longest_name = "n".repeat(400)
pub const clients = 64

// About as many milestones as one request's body can list.
const largest_division = 10_000

pub fn start() -> exec.Child {
  program = settings.program("PROGRAM") else panic("PROGRAM isn't set")
  options = exec.Start {
    output: :pipe,
    settings: [
      exec.EnvVar { name: "ADMIN_NAME", value: "ada" },
      exec.EnvVar { name: "ADMIN_PASSWORD", value: "ada password" },
    ],
    overrides: exec.any_environment(),
  }

  :started(server) = exec.start(program, options) else panic("the server didn't start")
  if Exec.stream(server, :output)?.next() is none { panic("the server didn't start") }
  server
}

// Adds `count` nodes, dealing them out among the parents, and returns their ids.
pub fn add(api: web.Client, parents: [Int], count: Int, lead: Text? = none) -> List<Int> {
  tasks.map_index(count, max_tasks: clients, i => {
    new = NewNode {
      parent: parents[i % parents.size],
      name: longest_name,
      weight: 1_000_000_000,
      lead,
    }

    api.post_json<Added>("/nodes", json.encode(new)).id
  })
}

fn divide(api: web.Client, project: Int, based_on: Int, held: [Int]) {
  parts = [held[..held.size / 2], held[held.size / 2..]].map(ids => NewPart {
    name: "Part",
    weight: 500_000_000,
    milestones: copy ids,
  })

  body = json.encode(NewDivision { based_on, parts })
  began = Clock.monotonic()
  _ = api.post_json<Divided>("/nodes/{project}/divide", body)
  Console.print("divided {held.size} milestones in {Clock.monotonic() - began}")
}

pub fn explain(api: web.Client, from: Int) -> Explanation {
  began = Clock.monotonic()
  explained = api.get_json<Explanation>("/nodes/0/explanation?from={from}&limit=1000")
  Console.print("explained from {from} in {Clock.monotonic() - began}")
  explained
}

// Checks that the root's contributions come in time, and add up to its explanation.
pub fn count_rows(api: web.Client, from: Int, by: Str, explained: Explanation) -> Int {
  began = Clock.monotonic()
  listed = api.get_json<Contributions>("/nodes/0/contributions?from={from}&by={by}&limit=1000")
  took = Clock.monotonic() - began
  Console.print("listed {listed.row_count} contributions by {by} in {took}")
  if took > 10s { panic("the contributions are too slow") }

  Explanation { work, weights, reorganization, .. } = explained
  parts = Amounts {
    work: work.change,
    weights: weights.change,
    reorganization: reorganization.change,
  }

  if listed.total != parts { panic("the contributions don't add up") }
  listed.row_count
}

fn main() {
  url = settings.url("URL") else panic("URL isn't set")
  var api = web.Client { site: web.site(url), timeout: 60s }, server = start()
  token = api.post_json<Session>("/login", `{"name":"ada","password":"ada password"}`).token
  api.auth = web.bearer_from_secret(copy token, url)

  // This leaves room for the parts of two divisions.
  programs = add(api, add(api, [0], 10), 100)
  projects = add(api, programs, 10_000, lead: "ada")
  crowded = add(api, [projects[1]], largest_division)
  milestones = add(api, projects, max_nodes - 10_114 - largest_division)
  planned = max_nodes - 4

  // Every tenth milestone is under the first of the ten objectives.
  reported = milestones.size.ceil_div(10)
  _ = tasks.map_index(reported, max_tasks: clients, n => {
    i = n * 10
    report = NewReport { milestone: milestones[i], progress: 40 }
    api.post_json<Filed>("/nodes/{projects[i % projects.size]}/reports", json.encode(report)).id
  })

  divide(api, projects[0], planned, List.filled_by(8, i => milestones[i * projects.size]))
  divide(
    api,
    projects[1],
    planned,
    crowded + List.filled_by(8, i => milestones[i * projects.size + 1]),
  )
  extra = web.Request { method: "POST", body: :json(`{"parent":0,"name":"One more","weight":1}`) }
  if api.send("/nodes", extra) is not :response(web.Response { status: 409, .. }) {
    panic("the quota isn't kept")
  }

  _ = exec.stop(server, :kill, 0s)
  server = start()

  work = explain(api, planned)
  if work.change != 4 or work.work != (Part { change: 4, edit_count: reported }) {
    panic("some work is lost")
  }

  if work.reorganization != (Part { change: 0, edit_count: 2 }) { panic("a division is lost") }
  if explain(api, 0).reorganization.edit_count != planned + reported + 2 {
    panic("some edits aren't listed")
  }

  if count_rows(api, planned, "project", work) != 1_000 { panic("some projects aren't listed") }

  began = Clock.monotonic()
  whole = api.request("/nodes/0", web.Request { max_body: 100 << 20 }).text()
  Console.print("read {whole.size} bytes of tree in {Clock.monotonic() - began}")
  if whole.count(`"level":"milestone"`) != milestones.size + crowded.size {
    panic("some milestones are lost")
  }

  if exec.stop(server, :term, 10s) is not :exited(0) { panic("the server didn't stop cleanly") }
}
