// Who can be named as a project's lead.
import json
import server/scenarios { anonymous, as_user, start }
import ./access { Role }
import ./office { change, hire, is_bad_field, latest, lead_of, report, score, with_server }
import ./sample { Office, divide_highway, set_up_reported }
import ./sample { bridge, deck, north, paving, rail, roads, south }

with scenarios

test "someone who joined under an email address can lead, once they have the role" {
  with_server(() => {
    Office { ada, pia, lena, .. } = set_up_reported()
    mia = as_user("mia").with_login(office.join("mia@example.org"))
    expect change(pia, bridge, lead: "mia@example.org").status() == 400

    office.give_role(ada, "mia@example.org", :lead)
    given = change(pia, bridge, lead: "mia@example.org")
    expect given.status() == 200 and given.int_at("revision") == 15
    expect report(mia, bridge, deck, 90).text_at("status") == "applied"
    expect score(pia, roads) == 70
    expect report(lena, bridge, deck, 10).status() == 403
  })
}

test "a saved lead whose address was never confirmed can be named in an addition and a division" {
  with_server(() => {
    Office { ada, pia, .. } = set_up_reported()
    _ = hire(ada, "mia@roads", :lead)
    start([])

    added = pia.post("/nodes", `{"parent":3,"name":"Tram","weight":1,"lead":"mia@roads"}`)
    divided = divide_highway(pia, leads: ["MIA@roads", none])
    expect added.status() == 201 and divided.status() == 201
    expect lead_of(pia, added.int_at("id")) == "mia@roads"
    expect lead_of(pia, divided.int_at("parts.0")) == "mia@roads"
  })
}

// A part of a name, and how a planner might type it.
table Piece | joined: Str    | typed: Str {
  plain     | "mia"          | "MIA"
  accented  | "Éva"          | "éVA"
  cyrillic  | "Юля"          | "юЛЯ"
  at        | "@"            | "@"
  domain    | "@example.org" | "@Example.ORG"
  tag       | "+1"           | "+1"
  spaced    | "de la"        | "De La"
  quoted    | "\"o'k\""      | "\"O'K\""
}

type Pieces = List<Piece> where 1 <= it.size <= 4

test "a member can be given a project by name exactly when they're a lead or above" (
  pieces: Pieces,
  role: Role,
) {
  with_server(() => {
    Office { ada, pia, .. } = set_up_reported()
    name = pieces.map(piece => piece.joined).join("")
    login = json.object().put("name", name).put("password", "quite a long one")
    member = as_user("member").with_login(anonymous().post("/join", login.finish()))
    office.give_role(ada, name, role)  // This finds them in the list of members.

    typed = each(name, pieces.map(piece => piece.typed).join(""))
    tram = json.object().put("parent", rail).put("name", "Tram").put("weight", 1)
    added = pia.post("/nodes", tram.put("lead", typed).finish())
    (given, divided) = (change(pia, bridge, lead: typed), divide_highway(pia, leads: [typed, none]))
    if role is :applicant | :executive {
      for refused in [added, given, divided] { expect is_bad_field(refused, "lead") }

      return
    }

    (new, part) = (added.int_at("id"), divided.int_at("parts.0"))
    depot = office.add(pia, new, "Depot", 1)
    for (project, milestone) in [(new, depot), (bridge, deck), (part, paving)] {
      expect lead_of(pia, project) == name
      expect report(member, project, milestone, 90).text_at("status") == "applied"
    }
  })
}

test "naming a project's present lead is the same as naming none, even once she's an executive" {
  with_server(() => {
    Office { ada, pia, lena, .. } = set_up_reported()
    office.give_role(ada, "lena", :executive)
    changed = change(pia, bridge, weight: 2, lead: "lena")
    expect changed.status() == 200 and changed.int_at("revision") == 15
    expect pia.get("/revisions?after=14").json_at("revisions.0.edit")
      == `{"type":"change","node":5,"weight":{"from":1.0000,"to":2.0000}}`
    expect score(pia, roads) == 45

    name = each("lena", "LENA")
    expect change(pia, bridge, lead: name).int_at("revision") == 15 and latest(pia) == 15
    expect pia.post("/nodes", `{"parent":3,"name":"Tram","weight":1,"lead":"lena"}`).status() == 400

    expect divide_highway(pia, leads: [name, none]).status() == 201
    expect lead_of(pia, north) == "lena" and lead_of(pia, south) == "lena"
    expect report(lena, north, paving, 10).status() == 403
  })
}
