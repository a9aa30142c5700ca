import server/scenarios { as_user }
import ./office { add, hire, log_in, with_server }

with scenarios

test "the tree is shown at any revision, from any node and to any depth" {
  with_server(() => {
    ada = log_in("ada")
    eve = hire(ada, "eve", :executive)
    objective = add(ada, 0, "Connect the regions", 1)
    _ = add(ada, objective, "Roads", 3)
    _ = add(ada, objective, "Rail", 1)

    whole = eve.get("/nodes/0")
    expect whole.int_at("revision") == 3
    expect whole.text_at("node.children.0.children.1.name") == "Rail"
    expect whole.text_at("node.children.0.children.1.level") == "program"
    expect eve.get("/nodes/{objective}?revision=2").int_at("node.children.size") == 1
    expect eve.get("/nodes/0?revision=0").int_at("node.children.size") == 0
    expect not eve.get("/nodes/0?depth=1").contains("Roads")

    expect eve.get("/nodes/{objective}?revision=0").status() == 404
    expect eve.get("/nodes/0?revision=4").status() == 400
    expect as_user("bo").with_login(office.join("bo")).get("/nodes/0").status() == 403
  })
}

test "the log says who made each edit, a page at a time" {
  with_server(() => {
    pia = hire(log_in("ada"), "pia", :planner)
    for name in ["Health", "Schools", "Transport"] { _ = add(pia, 0, name, 2) }

    first = pia.get("/revisions?limit=2")
    expect first.int_at("latest") == 3 and first.int_at("revisions.size") == 2
    expect first.text_at("revisions.1.author.name") == "pia"
    expect first.json_at("revisions.1.edit")
      == `{"type":"add","node":2,"level":"objective","name":"Schools","parent":0,"weight":2.0000}`

    second = pia.get("/revisions?limit=2&after={first.int_at("next")}")
    expect second.int_at("revisions.size") == 1 and second.int_at("revisions.0.revision") == 3
    expect not second.contains("next")
  })
}
