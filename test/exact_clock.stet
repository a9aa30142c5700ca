// Dates reports by the built server's own clock. They come less than a millisecond apart, which a
// scene's clock is too coarse to show.
import web
import ./built_server { add, report }

fn check_applied(api: web.Client, project: Int, milestone: Int, as_of: Moment?) {
  if report(api, project, milestone, 50, as_of).status != "applied" {
    panic("a report lost to one about an earlier time")
  }
}

fn main() {
  server = built_server.start()
  api = built_server.log_in()

  project = add(api, add(api, add(api, [0], 1), 1), 1, lead: "ada")[0]
  milestone = add(api, [project], 1)[0]
  for _ in 0..200 {
    check_applied(api, project, milestone, Clock.now())
    check_applied(api, project, milestone, none)
  }

  for _ in 0..200 { check_applied(api, project, milestone, Clock.now() + 2s) }
  built_server.stop(server)
}
