// Fills the built server to its quota with the longest names, from many clients at once. Then it
// kills the server, and reads and explains the whole tree.
import exec
import json { Json }
import tasks
import web
import ./built_server { add, clients, count_rows, explain, max_nodes, report }

data NewPart { name: Text, weight: Int, milestones: List<Int> }
data NewDivision is Json { based_on: Int, parts: List<NewPart> }
data Divided is Json { revision: Int }

// About as many milestones as one request's body can list.
const largest_division = 10_000

fn divide(api: web.Client, project: Int, based_on: Int, held: [Int]) {
  parts = [held[..held.size / 2], held[held.size / 2..]].map(ids => NewPart {
    name: "Part",
    weight: 500_000_000,
    milestones: copy ids,
  })

  body = json.encode(NewDivision { based_on, parts })
  began = Clock.monotonic()
  _ = api.post_json<Divided>("/nodes/{project}/divide", body)
  Console.print("divided {held.size} milestones in {Clock.monotonic() - began}")
}

fn main() {
  var server = built_server.start()
  api = built_server.log_in()

  // This leaves room for the parts of two divisions.
  programs = add(api, add(api, [0], 10), 100)
  projects = add(api, programs, 10_000, lead: "ada")
  crowded = add(api, [projects[1]], largest_division)
  milestones = add(api, projects, max_nodes - 10_114 - largest_division)
  planned = max_nodes - 4

  // Every tenth milestone is under the first of the ten objectives.
  reported = milestones.size.ceil_div(10)
  _ = tasks.map_index(reported, max_tasks: clients, n => {
    i = n * 10
    report(api, projects[i % projects.size], milestones[i], 40)
  })

  divide(api, projects[0], planned, List.filled_by(8, i => milestones[i * projects.size]))
  divide(
    api,
    projects[1],
    planned,
    crowded + List.filled_by(8, i => milestones[i * projects.size + 1]),
  )
  extra = web.Request { method: "POST", body: :json(`{"parent":0,"name":"One more","weight":1}`) }
  if api.send("/nodes", extra) is not :response(web.Response { status: 409, .. }) {
    panic("the quota isn't kept")
  }

  _ = exec.stop(server, :kill, 0s)
  server = built_server.start()

  explained = explain(api, planned)
  if explained.change != 4 or explained.work.change != 4 or explained.work.edit_count != reported {
    panic("some work is lost")
  }

  if explained.reorganization.change != 0 or explained.reorganization.edit_count != 2 {
    panic("a division is lost")
  }

  if explain(api, 0).reorganization.edit_count != planned + reported + 2 {
    panic("some edits aren't listed")
  }

  if count_rows(api, planned, "project", explained) != 1_000 {
    panic("some projects aren't listed")
  }

  began = Clock.monotonic()
  whole = api.request("/nodes/0", web.Request { max_body: 100 << 20 }).text()
  Console.print("read {whole.size} bytes of tree in {Clock.monotonic() - began}")
  if whole.count(`"level":"milestone"`) != milestones.size + crowded.size {
    panic("some milestones are lost")
  }

  built_server.stop(server)
}
