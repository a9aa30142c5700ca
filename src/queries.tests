// Queries with a name that their route doesn't take.
import server/scenarios { Reply, anonymous }
import ./access { Role }
import ./office { latest, points_at, with_server }
import ./sample { Office, set_up_reported }

with scenarios

fn is_unknown(reply: Reply, name: Str) -> Bool {
  reply.status() == 400
    and reply.text_at("error") == "unknown_name"
    and reply.text_at("field") == name
}

test "a misspelt query is refused, and saves nothing" {
  with_server(() => {
    Office { lena, .. } = set_up_reported()
    report = `{"milestone":7,"progress":10}`
    for (method, path, body, name) in [
      ("GET", "/nodes/2/explanation?from=10&too=12", "", "too"),
      ("GET", "/nodes/2/explanation?form=10", "", "form"),
      ("GET", "/nodes/2?revison=12", "", "revison"),
      ("GET", "/reports?staus=waiting", "", "staus"),
      ("POST", "/nodes/4/reports?as_of=2026-12-01T00:00:00Z", report, "as_of"),
    ] {
      expect is_unknown(lena.call(method, path, body), name)
      expect anonymous().call(method, path, body).status() == 401
    }

    expect latest(lena) == 14
    for query in ["from=10&to=12", "&from=10&&%74o=12&"] {
      expect points_at(lena.get("/nodes/2/explanation?{query}"), "work.change") == 40
    }
  })
}

test "a route that needs no token ignores its query" {
  with_server(() => {
    expect anonymous().get("/healthz?x=1").status() == 200
    for path in ["/join?x=1", "/login?x=1"] {
      expect anonymous().post(path, "name=bo&password=bo+password", :form).status() == 200
    }
  })
}

// From README.md: each route that needs a token, with its least role and the names that it takes.
const routes: List<(Text, Role, Text)> = [
  ("POST /logout", :applicant, ""),
  ("PUT /password", :applicant, ""),
  ("GET /members", :planner, "after limit"),
  ("PUT /members/:id/role", :admin, ""),
  ("POST /nodes", :planner, ""),
  ("PATCH /nodes/:id", :planner, ""),
  ("POST /revisions/:id/undo", :planner, ""),
  ("POST /nodes/:id/divide", :planner, ""),
  ("POST /nodes/:id/reports", :lead, ""),
  ("POST /reports/:id/settle", :planner, ""),
  ("GET /reports", :executive, "status after limit"),
  ("GET /reports/:id", :executive, ""),
  ("GET /nodes/:id", :executive, "revision depth"),
  ("GET /nodes/:id/explanation", :executive, "from to after limit"),
  ("GET /nodes/:id/contributions", :executive, "from to by sort after limit"),
  ("GET /revisions", :executive, "after limit"),
]

// A new route fails this until it's listed above.
test "every route refuses just the query names that it doesn't take, once its caller is let in" {
  with_server(() => {
    Office { ada, pia, lena, eve, .. } = set_up_reported()
    by_role = [office.hire(ada, "bo", :applicant), eve, lena, pia, ada]
    names =
      "after limit status revision depth from to by sort id based_on Limit to[] é".words().list()
    for (method, pattern) in scenarios.served_routes() {
      if pattern is "/join" | "/login" | "/healthz" { continue }
      (_, role, taken) = routes.first_where(route => route.0 == "{method} {pattern}")
        else panic("a route isn't listed")
      (path, caller) = (pattern.replace(":id", "4"), by_role[Int(role)])
      for name in names {
        reply = caller.call(method, "{path}?{name.percent_encode()}=1", "")
        expect is_unknown(reply, name) == not taken.words().has(name)
      }

      for query in ["x", "x=", "x=1&x=2&y=3"] {
        expect is_unknown(caller.call(method, "{path}?{query}", ""), "x")
      }

      expect anonymous().call(method, "{path}?x=1", "").status() == 401
      for lower in by_role[..Int(role)] {
        expect lower.call(method, "{path}?x=1", "").status() == 403
      }
    }
  })
}
