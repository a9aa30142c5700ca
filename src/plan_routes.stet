// The routes by which planners edit the tree.
import server/http { Created, Reply, Request, Response }
import server/verbs { Verbs }
import ./access { Planner }
import ./edits { Revision }
import ./nodes { NodeId }
import ./planning { Changes, NewDivision, NewNode }
import ./state { database }

pub fn add_routes(edit router: http.Router<Text>) {
  router.write("POST /nodes", add)
  router.write("PATCH /nodes/:id", change)
  router.write("POST /nodes/:id/divide", divide)
  router.write("POST /revisions/:id/undo", undo)
}

fn add(planner: Planner, request: Request, new: NewNode) -> Response {
  database.write(request, planner.caller, (state, tx) => {
    Created(planning.add(edit state, edits.stamp(tx), tx.members, new)).respond()
  })
}

fn change(planner: Planner, request: Request, id: NodeId, asked: Changes) -> Response {
  database.write(request, planner.caller, (state, tx) => {
    http.json_of(200, planning.change(edit state, edits.stamp(tx), tx.members, id, asked))
  })
}

fn divide(planner: Planner, request: Request, id: NodeId, new: NewDivision) -> Response {
  database.write(request, planner.caller, (state, tx) => {
    Created(planning.divide(edit state, edits.stamp(tx), tx.members, id, new)).respond()
  })
}

fn undo(planner: Planner, request: Request, id: Revision) -> Response {
  database.write(request, planner.caller, (state, tx) => {
    http.json_of(200, planning.undo(edit state, edits.stamp(tx), tx.members, id))
  })
}
