// The routes by which planners edit the tree.
import server/http { Created, Reply, Request, Response }
import server/verbs { Verbs }
import ./access { Planner }
import ./edits
import ./planning { NewNode }
import ./state { database }

pub fn add_routes(edit router: http.Router<Text>) { router.write("POST /nodes", add) }

fn add(planner: Planner, request: Request, new: NewNode) -> Response {
  database.write(request, planner.caller, (state, tx) => {
    Created(planning.add(edit state, edits.stamp(tx), tx.members, new)).respond()
  })
}
