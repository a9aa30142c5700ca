// Fills the built server to its quota with projects that all have one parent. Then it reports on,
// reweights and moves every one of them, and asks which made the root's score change. Last, it
// undoes all of those changes.
import json { Json }
import tasks
import web
import ./built_server { Points, add, clients, count_rows, explain, max_nodes, report }

data Changes is Json { based_on: Int, parent: Int, weight: Int }
data Saved is Json { revision: Int }

// Returns the revision that it made.
fn change(api: web.Client, id: Int, changes: Changes) -> Int {
  request = web.Request { method: "PATCH", body: :json(json.encode(changes)) }
  json.decode<Saved>(api.request("/nodes/{id}", request).text()).revision
}

fn main() {
  server = built_server.start()
  api = built_server.log_in()

  programs = add(api, add(api, [0], 2), 2)
  projects = add(api, [programs[0]], (max_nodes - 4) / 2, lead: "ada")
  milestones = add(api, projects, projects.size)
  planned = max_nodes

  changes = tasks.map_index(projects.size, max_tasks: clients, i => {
    _ = report(api, projects[i], milestones[i], Points(1 + i % 100))
    change(api, projects[i], Changes { based_on: planned, parent: programs[1], weight: 1 + i })
  })

  explained = explain(api, planned)
  for (by, count) in [("project", projects.size), ("program", 2), ("objective", 2)] {
    if count_rows(api, planned, by, explained) != count { panic("some rows aren't listed") }
  }

  began = Clock.monotonic()
  _ = tasks.map_index(changes.size, max_tasks: clients, i => {
    _ = api.request("/revisions/{changes[i]}/undo", web.Request { method: "POST" })
  })

  Console.print("undid {changes.size} changes in {Clock.monotonic() - began}")
  undone = explain(api, planned)
  if undone.work != explained.work
      or undone.weights.change != 0
      or undone.reorganization.change != 0 {
    panic("more than the work is left")
  }

  built_server.stop(server)
}
