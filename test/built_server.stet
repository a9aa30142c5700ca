// Helpers for the scripts here and in slow/, which run the built server. This isn't a script.
import exec
import json { Json }
import settings
import tasks
import web

pub type Points = Decimal(6)

data Session is Json { token: Text }
data NewNode is Json { parent: Int, name: Text, weight: Int, lead: Text? }
data Added is Json { id: Int }
data NewReport is Json { milestone: Int, progress: Points, as_of: Moment? }
pub data Filed is Json { id: Int, status: Text }
pub data Listed { revision: Int }
pub data Part { change: Points, edit_count: Int, edits: List<Listed> }
pub data Explanation is Json { change: Points, work: Part, weights: Part, reorganization: Part }
data Amounts { work: Points, weights: Points, reorganization: Points }
data Contributions is Json { row_count: Int, total: Amounts }

pub const max_nodes = 100_000
const longest_name = "n".repeat(400)
pub const clients = 64

pub fn start() -> exec.Child {
  program = settings.program("PROGRAM") else panic("PROGRAM isn't set")
  options = exec.Start {
    output: :pipe,
    settings: [
      exec.EnvVar { name: "ADMIN_NAME", value: "ada" },
      exec.EnvVar { name: "ADMIN_PASSWORD", value: "ada password" },
    ],
    overrides: exec.any_environment(),
  }

  :started(server) = exec.start(program, options) else panic("the server didn't start")
  if Exec.stream(server, :output)?.next() is none { panic("the server didn't start") }
  server
}

pub fn stop(server: exec.Child, patience: Duration = 10s) {
  if exec.stop(server, :term, patience) is not :exited(0) {
    panic("the server didn't stop cleanly")
  }
}

// Returns a client for Ada, the admin.
pub fn log_in() -> web.Client {
  url = settings.url("URL") else panic("URL isn't set")
  var api = web.Client { site: web.site(url), timeout: 60s }
  token = api.post_json<Session>("/login", `{"name":"ada","password":"ada password"}`).token
  api.auth = web.bearer_from_secret(copy token, url)
  api
}

// Adds `count` nodes, dealing them out among the parents, and returns their ids.
pub fn add(api: web.Client, parents: [Int], count: Int, lead: Text? = none) -> List<Int> {
  tasks.map_index(count, max_tasks: clients, i => {
    new = NewNode {
      parent: parents[i % parents.size],
      name: longest_name,
      weight: 1_000_000_000,
      lead,
    }

    api.post_json<Added>("/nodes", json.encode(new)).id
  })
}

pub fn report(
  api: web.Client,
  project: Int,
  milestone: Int,
  progress: Points,
  as_of: Moment? = none,
) -> Filed {
  body = json.encode(NewReport { milestone, progress, as_of })
  api.post_json<Filed>("/nodes/{project}/reports", body)
}

pub fn explain(api: web.Client, from: Int) -> Explanation {
  began = Clock.monotonic()
  explained = api.get_json<Explanation>("/nodes/0/explanation?from={from}&limit=1000")
  Console.print("explained from {from} in {Clock.monotonic() - began}")
  explained
}

// Checks that the root's contributions come in time, and add up to its explanation.
pub fn count_rows(api: web.Client, from: Int, by: Str, explained: Explanation) -> Int {
  began = Clock.monotonic()
  listed = api.get_json<Contributions>("/nodes/0/contributions?from={from}&by={by}&limit=1000")
  took = Clock.monotonic() - began
  Console.print("listed {listed.row_count} contributions by {by} in {took}")
  if took > 10s { panic("the contributions are too slow") }

  Explanation { work, weights, reorganization, .. } = explained
  parts = Amounts {
    work: work.change,
    weights: weights.change,
    reorganization: reorganization.change,
  }

  if listed.total != parts { panic("the contributions don't add up") }
  listed.row_count
}
