import server/scenarios { anonymous, as_user }
import ./office { hire, with_server }

with scenarios

const objective = `{"parent":0,"name":"Connect the regions","weight":1}`

test "a role applies from the moment that it's given until it's taken away" {
  with_server(() => {
    ada = office.log_in("ada")
    joined = office.join("pia")
    (pia, id) = (as_user("pia").with_login(joined), joined.text_at("id"))
    expect pia.post("/nodes", objective).status() == 403

    expect office.set_role(ada, id, :planner).text_at("role") == "planner"
    expect pia.post("/nodes", objective).status() == 201
    expect pia.get("/members").int_at("members.size") == 2

    expect office.set_role(ada, id, :lead).status() == 200
    expect pia.post("/nodes", objective).status() == 403
    expect pia.get("/members").status() == 403
  })
}

test "only an admin gives out roles, and no admin can be demoted" {
  with_server(() => {
    ada = office.log_in("ada")
    ada_id = ada.get("/members").text_at("members.0.id")
    pia = hire(ada, "pia", :planner)
    expect office.set_role(pia, office.join("bo").text_at("id"), :executive).status() == 403
    expect office.set_role(ada, ada_id, :planner).status() == 403
    expect office.set_role(ada, "nobody", :planner).status() == 404
  })
}

test "a new password ends the old sessions" {
  with_server(() => {
    ada = office.log_in("ada")
    changed = ada.put("/password", `{"old_password":"ada password","password":"quite another one"}`)
    expect ada.get("/members").status() == 401
    expect as_user("ada").with_login(changed).get("/members").status() == 200
    expect anonymous().post("/login", "name=ada&password=ada+password", :form).status() == 401
  })
}
