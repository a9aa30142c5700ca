// The routes for progress reports.
import server/http { Created, Reply, Request, Response }
import server/verbs { Verbs }
import ./access { Lead }
import ./edits
import ./nodes { NodeId }
import ./reporting { NewReport }
import ./state { database }

pub fn add_routes(edit router: http.Router<Text>) {
  router.write("POST /nodes/:id/reports", submit)
}

fn submit(lead: Lead, request: Request, id: NodeId, new: NewReport) -> Response {
  database.write(request, lead.caller, (state, tx) => {
    Created(reporting.submit(edit state, edits.stamp(tx), id, new)).respond()
  })
}
