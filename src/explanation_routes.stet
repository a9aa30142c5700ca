// The route that explains a score's change.
import error
import json { Json }
import server/http { Request }
import server/verbs { Verbs }
import ./access { Reader }
import ./comparing
import ./edits { Revision }
import ./nodes { NodeId }
import ./scores { Percent, Points }
import ./state { database }

pub fn add_routes(edit router: http.Router<Text>) {
  router.read("GET /nodes/:id/explanation", explain)
}

data Wanted is http.Query { from: Revision, to: Revision? }

data End { revision: Revision, score: Percent }
data Part { change: Points }

data Explanation is Json {
  node: NodeId,
  from: End,
  to: End,
  change: Points,
  work: Part,
  weights: Part,
  reorganization: Part,
}

fn explain(_: Reader, request: Request, id: NodeId, wanted: Wanted) -> Explanation {
  database.read(request, state => {
    to = wanted.to else state.latest
    state.check_revision("from", wanted.from)
    state.check_revision("to", to)
    parts = error.found(comparing.compare(state, id, wanted.from, to)).breakdown()
    Explanation {
      node: id,
      from: End { revision: wanted.from, score: parts.before },
      to: End { revision: to, score: parts.after },
      change: parts.after - parts.before,
      work: Part { change: parts.work },
      weights: Part { change: parts.weights },
      reorganization: Part { change: parts.reorganization },
    }
  })
}
