import server/scenarios { anonymous, kill, start }
import ./office { log_in, with_server }

with scenarios

test "nodes are added level by level, and outlast a crash" {
  with_server(() => {
    ada = log_in("ada")
    for parent in 0..4 {
      added = ada.post("/nodes", "\{\"parent\":{parent},\"name\":\"Roads\",\"weight\":1.5}")
      expect added.status() == 201
      expect added.int_at("id") == parent + 1 and added.int_at("revision") == parent + 1
      kill()
      start([])
    }

    expect ada.post("/nodes", `{"parent":4,"name":"Too deep","weight":1}`).status() == 400
    expect ada.post("/nodes", `{"parent":9,"name":"Orphan","weight":1}`).status() == 400
    expect ada.post("/nodes", `{"parent":0,"name":" ","weight":1}`).status() == 400
    expect ada.post("/nodes", `{"parent":0,"name":"Debt","weight":-1}`).status() == 400
    expect anonymous().post("/nodes", `{"parent":0,"name":"Mine","weight":1}`).status() == 401
  })
}
