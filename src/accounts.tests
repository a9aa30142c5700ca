import tasks
import server/scenarios { TestClient, anonymous, as_user, start }
import ./office { change, hire, latest, with_server }
import ./sample { Office, set_up_plan, set_up_reported, rail, roads }

with scenarios

const objective = `{"parent":0,"name":"Connect the regions","weight":1}`

test "a role applies from the moment that it's given until it's taken away" {
  with_server(() => {
    ada = office.log_in("ada")
    joined = office.join("pia")
    (pia, id) = (as_user("pia").with_login(joined), joined.text_at("id"))
    expect pia.post("/nodes", objective).status() == 403

    expect office.set_role(ada, id, :planner).text_at("role") == "planner"
    expect pia.post("/nodes", objective).status() == 201
    expect pia.get("/members").int_at("members.size") == 2

    expect office.set_role(ada, id, :lead).status() == 200
    expect pia.post("/nodes", objective).status() == 403
    expect pia.get("/members").status() == 403
  })
}

test "only an admin gives out roles, and not to themselves" {
  with_server(() => {
    ada = office.log_in("ada")
    ada_id = ada.get("/members").text_at("members.0.id")
    pia = hire(ada, "pia", :planner)
    expect office.set_role(pia, office.join("bo").text_at("id"), :executive).status() == 403
    expect office.set_role(ada, ada_id, :planner).status() == 403
    expect office.set_role(ada, "nobody", :planner).status() == 404
  })
}

fn listed(planner: TestClient) -> List<MemberView> {
  json.decode<MemberPage>(planner.get("/members").body).members
}

fn id_of(planner: TestClient, name: Str) -> Text {
  listed(planner).first_where(member => member.name == name)?.id else panic("no such member")
}

fn admins(planner: TestClient) -> List<Text> {
  listed(planner).filter(member => member.role is :admin).map(member => member.name).sorted()
}

test "an admin who has left can be shut out, and the log still names him" {
  with_server(() => {
    Office { ada, pia, .. } = set_up_plan()
    pat = hire(ada, "pat", :admin)
    renamed = change(pat, rail, name: "Railways")
    expect renamed.int_at("revision") == 11

    expect office.set_role(ada, id_of(pia, "pat"), :applicant).status() == 200
    expect pat.get("/nodes/0").status() == 403
    expect pia.get("/revisions?after=10").text_at("revisions.0.author.name") == "pat"

    own = office.set_role(ada, id_of(pia, "ada"), :planner)
    expect own.status() == 403 and own.text_at("error") == "outranked"
    expect office.set_role(pia, id_of(pia, "ada"), :planner).status() == 403
    expect admins(pia) == ["ada"]
  })
}

test "when two admins demote each other at once, one of them is left" {
  with_server(() => {
    ada = office.log_in("ada")
    (pia, pat) = (hire(ada, "pia", :planner), hire(ada, "pat", :admin))
    (clients, rivals) = ([ada, pat], [id_of(pia, "pat"), id_of(pia, "ada")])
    statuses = simulate(only: [], () => {
      tasks.map_index(2, i => office.set_role(clients[i], rivals[i], :applicant).status())
    })

    winner = statuses.find(200) else panic("neither succeeded")
    expect statuses[1 - winner] == 403
    expect admins(pia) == [["ada", "pat"][winner]]
  })
}

test "a restart doesn't restore a demoted admin, but a new ADMIN_NAME can demote a thief" {
  with_server(() => {
    ada = office.log_in("ada")
    pat = hire(ada, "pat", :admin)
    expect office.set_role(pat, id_of(pat, "ada"), :applicant).status() == 200

    start([])
    expect listed(pat).any(member => member.name == "ada" and member.role is :applicant)
    expect office.log_in("ada").get("/nodes/0").status() == 403

    start(["ADMIN_NAME=ida", "ADMIN_PASSWORD=ida password"])
    ida = office.log_in("ida")
    expect office.set_role(ida, id_of(ida, "pat"), :applicant).status() == 200
    expect pat.get("/nodes/0").status() == 403

    // Nor does a name that has been used, or that someone has joined under.
    start(["ADMIN_NAME={each("ada", "pat")}"])
    expect admins(ida) == ["ida"]
  })
}

type Who = ada | pat | pia
data Grant { giver: Who, taker: Who, role: Role, restarts: Bool }
type Grants = List<Grant> where it.size <= 12

// Each keeps the session that they began with.
test "a role changes exactly when an admin gives it to someone else" (first: Role, grants: Grants) {
  with_server(() => {
    ada = office.log_in("ada")
    clients = [ada, hire(ada, "pat", :admin), hire(ada, "pia", first)]
    ids = Who.all.map(who => id_of(ada, who.name))
    var roles: List<Role> = [:admin, :admin, first]
    for grant in grants {
      (giver, taker) = (Int(grant.giver), Int(grant.taker))
      is_allowed = roles[giver] is :admin and giver != taker
      status = office.set_role(clients[giver], ids[taker], grant.role).status()
      expect status == if is_allowed { 200 } else { 403 }
      if is_allowed { roles[taker] = grant.role }
      if grant.restarts { start([]) }

      admin = roles.find(:admin) else panic("no admin is left")
      everyone = listed(clients[admin])
      for i, role in roles {
        expect everyone.first_where(member => member.id == ids[i])?.role == role
        expect clients[i].get("/nodes/0").status() == if role is :applicant { 403 } else { 200 }
      }
    }
  })
}

test "a new password ends the old sessions" {
  with_server(() => {
    ada = office.log_in("ada")
    changed = ada.put("/password", `{"old_password":"ada password","password":"quite another one"}`)
    expect ada.get("/members").status() == 401
    expect as_user("ada").with_login(changed).get("/members").status() == 200
    expect anonymous().post("/login", "name=ada&password=ada+password", :form).status() == 401
  })
}

test "logging out ends just that session" {
  with_server(() => {
    pia = set_up_reported().pia
    second = office.log_in("pia")
    expect second.post("/logout", "").status() == 204
    expect second.get("/nodes/{roads}").status() == 401
    expect pia.get("/nodes/{roads}").status() == 200 and latest(pia) == 14
  })
}

test "the members come a page at a time, each of them once" {
  with_server(() => {
    pia = set_up_reported().pia
    var pages = List<List<Text>>(), after = ""
    loop {
      page = json.decode<MemberPage>(pia.get("/members?limit=2{after}").body)
      pages.push(page.members.map(member => member.name))
      next = page.next else break
      after = "&after={next}"
    }

    expect pages.map(names => names.size) == [2, 2, 1]
    expect pages.flat_map(names => names).sorted() == ["ada", "eve", "lena", "leo", "pia"]
  })
}
