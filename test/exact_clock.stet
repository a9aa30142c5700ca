// Dates reports by the built server's own clock. They come less than a millisecond apart, which a
// scene's clock is too coarse to show.
import exec
import json { Json }
import settings
import web
import ./largest { Session, add }

data NewReport is Json { milestone: Int, progress: Int, as_of: Moment? }
data Filed is Json { status: Text }

fn report(api: web.Client, project: Int, milestone: Int, as_of: Moment?) {
  body = json.encode(NewReport { milestone, progress: 50, as_of })
  if api.post_json<Filed>("/nodes/{project}/reports", body).status != "applied" {
    panic("a report lost to one about an earlier time")
  }
}

fn main() {
  url = settings.url("URL") else panic("URL isn't set")
  var api = web.Client { site: web.site(url), timeout: 60s }
  server = largest.start()
  token = api.post_json<Session>("/login", `{"name":"ada","password":"ada password"}`).token
  api.auth = web.bearer_from_secret(copy token, url)

  project = add(api, add(api, add(api, [0], 1), 1), 1, lead: "ada")[0]
  milestone = add(api, [project], 1)[0]
  for _ in 0..200 {
    report(api, project, milestone, Clock.now())
    report(api, project, milestone, none)
  }

  for _ in 0..200 { report(api, project, milestone, Clock.now() + 2s) }
  if exec.stop(server, :term, 10s) is not :exited(0) { panic("the server didn't stop cleanly") }
}
