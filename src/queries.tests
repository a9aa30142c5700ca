// Queries with a name that their route doesn't take.
import server/scenarios { Reply, anonymous }
import ./office { Office, latest, points_at, with_server }
import ./reported_plan { set_up }

with scenarios

fn is_unknown(reply: Reply, name: Str) -> Bool {
  reply.status() == 400
    and reply.text_at("error") == "unknown_name"
    and reply.text_at("field") == name
}

test "a misspelt query is refused, and saves nothing" {
  with_server(() => {
    Office { lena, .. } = set_up()
    report = `{"milestone":7,"progress":10}`
    for (method, path, body, name) in [
      ("GET", "/nodes/2/explanation?from=10&too=12", "", "too"),
      ("GET", "/nodes/2/explanation?form=10", "", "form"),
      ("GET", "/nodes/2?revison=12", "", "revison"),
      ("GET", "/reports?staus=waiting", "", "staus"),
      ("POST", "/nodes/4/reports?as_of=2026-12-01T00:00:00Z", report, "as_of"),
    ] {
      expect is_unknown(lena.call(method, path, body), name)
      expect anonymous().call(method, path, body).status() == 401
    }

    expect latest(lena) == 14
    for query in ["from=10&to=12", "&from=10&&%74o=12&"] {
      expect points_at(lena.get("/nodes/2/explanation?{query}"), "work.change") == 40
    }
  })
}

test "a route that needs no token ignores its query" {
  with_server(() => {
    expect anonymous().get("/healthz?x=1").status() == 200
    for path in ["/join?x=1", "/login?x=1"] {
      expect anonymous().post(path, "name=bo&password=bo+password", :form).status() == 200
    }
  })
}
