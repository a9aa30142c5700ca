// The routes for progress reports.
import error
import json { Json }
import server/http { Request, Response }
import server/verbs { Verbs }
import ./access { Lead, Planner, Reader }
import ./dating { Arrival }
import ./edits { Revision }
import ./nodes { NodeId }
import ./paging { PageSize }
import ./reporting { NewReport, Settlement }
import ./reports { Report, Status }
import ./state { database }

pub fn add_routes(edit router: http.Router<Text>) {
  router.write("POST /nodes/:id/reports", submit)
  router.write("POST /reports/:id/settle", settle)
  router.read("GET /reports", list)
  router.read("GET /reports/:id", show)
}

fn submit(lead: Lead, request: Request, id: NodeId, new: NewReport) -> Response {
  database.write(request, lead.caller, (state, tx) => {
    report = reporting.submit(edit state, Arrival(edits.stamp(tx), Clock.now()), id, new)
    http.json_of(if report.status is :waiting { 202 } else { 201 }, report)
  })
}

fn settle(planner: Planner, request: Request, id: Revision, asked: Settlement) -> Response {
  database.write(request, planner.caller, (state, tx) => {
    http.json_of(200, reporting.settle(edit state, edits.stamp(tx), id, asked))
  })
}

data WantedReports is http.Query {
  status: Status?,
  after: Revision = 0,
  limit: PageSize = paging.usual_size,
}

data ReportPage is Json { reports: List<Report>, next: Revision? }

fn list(_: Reader<WantedReports>, request: Request, wanted: WantedReports) -> ReportPage {
  database.read(request, state => {
    var found = if wanted.status is some(status) {
      rows = state.reports.all_with_key(it => it.status, status.name)
      rows.after(wanted.after).limit(wanted.limit + 1).values()
    } else {
      state.reports.all().after(wanted.after).limit(wanted.limit + 1).values()
    }

    next = paging.cut(edit found, wanted.limit, report => report.id)
    ReportPage { reports: found, next }
  })
}

fn show(_: Reader, id: Revision) -> Report { error.found(database.state().reports.get(id)) }
