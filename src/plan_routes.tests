import server/scenarios { anonymous, kill, start }
import ./office { log_in, set_up, with_server }

with scenarios

test "nodes are added level by level, and outlast a crash" {
  with_server(() => {
    ada = log_in("ada")
    for parent in 0..4 {
      lead = if parent == 2 { `,"lead":"ada"` } else { "" }
      added = ada.post("/nodes", "\{\"parent\":{parent},\"name\":\"Roads\",\"weight\":1.5{lead}}")
      expect added.status() == 201
      expect added.int_at("id") == parent + 1 and added.int_at("revision") == parent + 1
      kill()
      start([])
    }

    expect ada.post("/nodes", `{"parent":4,"name":"Too deep","weight":1}`).status() == 400
    expect ada.post("/nodes", `{"parent":9,"name":"Orphan","weight":1}`).status() == 400
    expect ada.post("/nodes", `{"parent":0,"name":" ","weight":1}`).status() == 400
    expect ada.post("/nodes", `{"parent":0,"name":"Debt","weight":-1}`).status() == 400
    expect anonymous().post("/nodes", `{"parent":0,"name":"Mine","weight":1}`).status() == 401
  })
}

test "a project needs a lead who has that role, and nothing else takes one" {
  with_server(() => {
    pia = set_up().pia
    for body in [
      `{"parent":2,"name":"Ferry","weight":1}`,
      `{"parent":2,"name":"Ferry","weight":1,"lead":"eve"}`,
      `{"parent":2,"name":"Ferry","weight":1,"lead":"nobody"}`,
      `{"parent":1,"name":"Ports","weight":1,"lead":"lena"}`,
    ] {
      refused = pia.post("/nodes", body)
      expect refused.status() == 400 and refused.text_at("field") == "lead"
    }
  })
}
