// Sends the built server five million reports, which is about a year of weekly ones for the largest
// tree, and explains them all at once. It takes ten minutes and 2 GB, so the gate leaves it out:
//
//     stet build && stet build slow/long_history.stet -o tmp/long_history
//     PROGRAM=$PWD/tmp/main DATA=$(mktemp -d) URL=http://127.0.0.1:8080 tmp/long_history
import exec
import json { Json }
import settings
import tasks
import web

type Points = Decimal(6)

data Session is Json { token: Text }
data NewNode is Json { parent: Int, name: Text, weight: Int, lead: Text? }
data Added is Json { id: Int }
data NewReport is Json { milestone: Int, progress: Points }
data Listed { revision: Int }
data Part { change: Points, edit_count: Int, edits: List<Listed> }
data Explanation is Json { work: Part }

const milestone_count = 500
const reports_each = 10_000

fn start() -> exec.Child {
  program = settings.program("PROGRAM") else panic("PROGRAM isn't set")
  options = exec.Start {
    output: :pipe,
    settings: [
      exec.EnvVar { name: "ADMIN_NAME", value: "ada" },
      exec.EnvVar { name: "ADMIN_PASSWORD", value: "ada password" },
    ],
    overrides: exec.any_environment(),
  }

  :started(server) = exec.start(program, options) else panic("the server didn't start")
  if Exec.stream(server, :output)?.next() is none { panic("the server didn't start") }
  server
}

fn add(api: web.Client, parent: Int, lead: Text? = none) -> Int {
  api.post_json<Added>("/nodes", json.encode(NewNode { parent, name: "Roads", weight: 1, lead })).id
}

fn main() {
  url = settings.url("URL") else panic("URL isn't set")
  var api = web.Client { site: web.site(url), timeout: 60s }
  server = start()
  token = api.post_json<Session>("/login", `{"name":"ada","password":"ada password"}`).token
  api.auth = web.bearer_from_secret(copy token, url)

  project = add(api, add(api, add(api, 0)), lead: "ada")
  milestones = tasks.map_index(milestone_count, _ => add(api, project))
  planned = 3 + milestone_count

  // Each milestone climbs to 50, in equal steps.
  _ = tasks.map_index(milestone_count, max_tasks: milestone_count, i => {
    for step in 1..=reports_each {
      report = NewReport { milestone: milestones[i], progress: Points.units(step * 5_000) }
      _ = api.post_json<Added>("/nodes/{project}/reports", json.encode(report))
    }
  })

  count = milestone_count * reports_each
  last = planned + count
  began = Clock.monotonic()
  work = api.get_json<Explanation>("/nodes/0/explanation?from={planned}&after={last - 1}").work
  Console.print("explained {count} reports in {Clock.monotonic() - began}")
  if work != (Part { change: 50, edit_count: count, edits: [Listed { revision: last }] }) {
    panic("some work is lost")
  }

  if exec.stop(server, :term, 60s) is not :exited(0) { panic("the server didn't stop cleanly") }
}
