// Sends the built server five million reports, which is about a year of weekly ones for the largest
// tree, and explains them all at once. It takes ten minutes and 2 GB, so the gate leaves it out:
//
//     stet build && stet build slow/long_history.stet -o tmp/long_history
//     PROGRAM=$PWD/tmp/main DATA=$(mktemp -d) URL=http://127.0.0.1:8080 tmp/long_history
import tasks
import ../test/built_server { Explanation, Listed, Part, Points, add, report }

const milestone_count = 500
const reports_each = 10_000

fn main() {
  server = built_server.start()
  api = built_server.log_in()

  project = add(api, add(api, add(api, [0], 1), 1), 1, lead: "ada")[0]
  milestones = add(api, [project], milestone_count)
  planned = 3 + milestone_count

  // Each milestone climbs to 50, in equal steps.
  _ = tasks.map_index(milestone_count, max_tasks: milestone_count, i => {
    for step in 1..=reports_each {
      _ = report(api, project, milestones[i], Points.units(step * 5_000))
    }
  })

  count = milestone_count * reports_each
  last = planned + count
  began = Clock.monotonic()
  work = api.get_json<Explanation>("/nodes/0/explanation?from={planned}&after={last - 1}").work
  Console.print("explained {count} reports in {Clock.monotonic() - began}")
  if work != (Part { change: 50, edit_count: count, edits: [Listed { revision: last }] }) {
    panic("some work is lost")
  }

  built_server.stop(server, patience: 60s)
}
