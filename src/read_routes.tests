import server/scenarios { as_user }
import ./office { add, hire, log_in, with_server }

with scenarios

test "the tree is shown at any revision, from any node and to any depth" {
  with_server(() => {
    ada = log_in("ada")
    eve = hire(ada, "eve", :executive)
    objective = add(ada, 0, "Connect the regions", 1)
    _ = add(ada, objective, "Roads", 3)
    _ = add(ada, objective, "Rail", 1)

    whole = eve.get("/nodes/0")
    expect whole.int_at("revision") == 3
    expect whole.text_at("node.children.0.children.1.name") == "Rail"
    expect whole.text_at("node.children.0.children.1.level") == "program"
    expect eve.get("/nodes/{objective}?revision=2").int_at("node.children.size") == 1
    expect eve.get("/nodes/0?revision=0").int_at("node.children.size") == 0
    expect not eve.get("/nodes/0?depth=1").contains("Roads")

    expect eve.get("/nodes/{objective}?revision=0").status() == 404
    expect eve.get("/nodes/0?revision=4").status() == 400
    expect as_user("bo").with_login(office.join("bo")).get("/nodes/0").status() == 403
  })
}
