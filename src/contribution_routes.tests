import server/scenarios { Reply, TestClient, kill, start }
import ./office { NewPart, add, change, decide, divide, hire, is_bad_field, report, with_server }
import ./sample { Office, divide_highway, set_up_reported }
import ./sample { bridge, connect, deck, highway, lighting, north, paving, rail, roads }
import ./scores { Points }

with scenarios

fn ask(reader: TestClient, id: Int, query: Str) -> Reply {
  reader.get("/nodes/{id}/contributions?{query}")
}

// Writes the work, weights and reorganization, and checks that `change` is their sum.
fn amounts_in(shown: json.Node) -> Text {
  parts = ["work", "weights", "reorganization"].map(part => shown.at(part).decode<Points>())
  expect shown.at("change").decode<Points>() == parts.sum()
  "({parts.map(part => part.text().without_trailing_zeros()).join(", ")})"
}

fn amounts_at(reply: Reply, field: Str) -> Text { amounts_in(json.parse(reply.body).at(field)) }

fn rows_of(reply: Reply) -> List<Text> {
  json.parse(reply.body).at("rows").items().map(row => {
    "{row.at("name").text()} {row.at("status").text()} {amounts_in(row)}"
  })
}

// Adds a milestone that weighs 1, and reports on it.
fn add_reported(staff: Office, project: Int, progress: Points) {
  milestone = add(staff.pia, project, "Milestone", 1)
  expect report(staff.lena, project, milestone, progress).status() == 201
}

test "work is shared out among the projects, or the programs" {
  with_server(() => {
    eve = set_up_reported().eve
    reply = ask(eve, connect, "from=10")
    expect rows_of(reply)
      == ["Highway stayed (20, 0, 0)", "Metro stayed (10, 0, 0)", "Bridge stayed (5, 0, 0)"]
    expect reply.int_at("rows.0.id") == highway and reply.text_at("rows.0.level") == "project"

    explained = eve.get("/nodes/{connect}/explanation?from=10")
    for field in ["node", "from", "to"] { expect reply.json_at(field) == explained.json_at(field) }

    expect rows_of(ask(eve, connect, "from=10&by=program"))
      == ["Roads stayed (25, 0, 0)", "Rail stayed (10, 0, 0)"]
    expect rows_of(ask(eve, 0, "from=10&by=objective")) == ["Connect stayed (35, 0, 0)"]
    expect rows_of(ask(eve, connect, "from=14")).is_empty()
  })
}

test "a program's own weight is a row beside the projects" {
  with_server(() => {
    Office { pia, eve, .. } = set_up_reported()
    _ = change(pia, bridge, weight: 2)
    _ = change(pia, rail, weight: 3)
    expect rows_of(ask(eve, connect, "from=14"))
      == ["Rail stayed (0, -6.25, 0)", "Bridge stayed (0, -2.5, 0)"]
    expect rows_of(ask(eve, connect, "from=14&by=program"))
      == ["Rail stayed (0, -6.25, 0)", "Roads stayed (0, -2.5, 0)"]
  })
}

test "a project that changed programs has moved, moved out or moved in" {
  with_server(() => {
    Office { pia, lena, eve, .. } = set_up_reported()
    _ = change(pia, bridge, parent: rail)
    _ = report(lena, bridge, deck, 90)
    expect rows_of(ask(eve, connect, "from=14")) == ["Bridge moved (10, 0, 12.5)"]
    expect rows_of(ask(eve, roads, "from=14")) == ["Bridge moved_out (20, 0, -10)"]
    expect rows_of(ask(eve, rail, "from=14")) == ["Bridge moved_in (0, 0, 35)"]
    expect rows_of(ask(eve, connect, "from=14&by=program"))
      == ["Rail stayed (0, 0, 17.5)", "Roads stayed (10, 0, -5)"]
  })
}

test "a project that arrives inside a new program counts in the program's row" {
  with_server(() => {
    staff = set_up_reported()
    add_reported(staff, add(staff.pia, roads, "Tunnel", 2, lead: "lena"), 10)
    ports = add(staff.pia, connect, "Ports", 2)
    add_reported(staff, add(staff.pia, ports, "Dock", 1, lead: "lena"), 5)
    expect rows_of(ask(staff.eve, connect, "from=14"))
      == ["Ports added (0, 0, -11)", "Tunnel added (0, 0, -8)"]
    expect rows_of(ask(staff.eve, ports, "from=14")) == ["Dock added (0, 0, 5)"]
  })
}

test "a divided project is one row with its parts" {
  with_server(() => {
    Office { pia, lena, eve, .. } = set_up_reported()
    expect divide_highway(pia, weights: [1.5, 0.5]).status() == 201
    waiting = report(lena, highway, lighting, 100).int_at("id")
    expect rows_of(ask(eve, roads, "from=14")) == ["Highway divided (0, 0, 6.666666)"]

    _ = decide(pia, waiting, "accept")
    expect rows_of(ask(eve, roads, "from=14")) == ["Highway divided (20, 0, -3.333334)"]
    expect rows_of(ask(eve, roads, "from=15")) == ["South stayed (10, 0, 0)"]
  })
}

test "a part of a part is in the whole's row, but only where the whole was" {
  with_server(() => {
    Office { pia, eve, .. } = set_up_reported()
    expect divide_highway(pia, weights: [1.5, 0.5]).status() == 201
    ramp = NewPart { name: "Ramp", weight: 0.5, milestones: [add(pia, north, "Milestone", 1)] }
    divided = divide(pia, north, [ramp, NewPart { name: "Pass", weight: 1, milestones: [paving] }])
    _ = change(pia, divided.int_at("parts.1"), parent: rail)

    // Roads ends at 25, and Rail at 50.
    expect rows_of(ask(eve, connect, "from=14")) == ["Highway divided (0, 0, 2.5)"]
    expect rows_of(ask(eve, roads, "from=14")) == ["Highway divided (0, 0, -25)"]
    expect rows_of(ask(eve, rail, "from=14")) == ["Pass added (0, 0, 30)"]
  })
}

test "a program that leaves takes its projects along, and what it gains plays no part" {
  with_server(() => {
    staff = set_up_reported()
    Office { pia, eve, .. } = staff
    _ = change(pia, roads, parent: add(pia, 0, "Trade", 1))
    add_reported(staff, bridge, 100)
    add_reported(staff, add(pia, roads, "Tunnel", 2, lead: "lena"), 10)
    expect rows_of(ask(eve, connect, "from=14")) == ["Roads moved_out (0, 0, -15)"]

    // The parts were never in Connect, so Highway's step leaves Roads with just Bridge, at 30.
    expect divide_highway(pia, weights: [1.5, 0.5]).status() == 201
    expect rows_of(ask(eve, connect, "from=14"))
      == ["Highway divided (0, 0, -10)", "Roads moved_out (0, 0, -5)"]
  })
}

test "rounding leaves nothing over, and past rows outlast later edits and a restart" {
  with_server(() => {
    Office { pia, lena, eve, .. } = set_up_reported()
    for (project, id) in [(bridge, deck), (highway, lighting), (highway, paving)] {
      _ = report(lena, project, id, 100)
    }

    first = ask(eve, roads, "from=10")
    expect rows_of(first) == ["Highway stayed (66.666666, 0, 0)", "Bridge stayed (33.333334, 0, 0)"]
    expect amounts_at(first, "total") == "(100, 0, 0)"

    changed = change(pia, highway, parent: rail, name: "Motorway")
    expect changed.status() == 200
    kill()
    start([])
    expect ask(eve, roads, "from=10&to=17").body == first.body
    expect ask(eve, rail, "from=17").text_at("rows.0.name") == "Motorway"
  })
}

test "a page and the other rows add up to the total" {
  with_server(() => {
    eve = set_up_reported().eve
    first = ask(eve, connect, "from=10&limit=2")
    expect rows_of(first) == ["Highway stayed (20, 0, 0)", "Metro stayed (10, 0, 0)"]
    expect amounts_at(first, "others") == "(5, 0, 0)"

    second = ask(eve, connect, "from=10&to=14&limit=2&after={first.int_at("next")}")
    expect rows_of(second) == ["Bridge stayed (5, 0, 0)"] and not second.contains("next")
    expect amounts_at(second, "others") == "(30, 0, 0)"
    for page in [first, second] {
      expect page.int_at("row_count") == 3 and amounts_at(page, "total") == "(35, 0, 0)"
    }
  })
}

test "rows that tie are in order of id" {
  with_server(() => {
    Office { pia, eve, .. } = set_up_reported()
    _ = change(pia, bridge, weight: 2)
    _ = change(pia, rail, weight: 3)
    expect rows_of(ask(eve, connect, "from=14&sort=work"))
      == ["Rail stayed (0, -6.25, 0)", "Bridge stayed (0, -2.5, 0)"]
  })
}

test "rows can be sorted by one part" {
  with_server(() => {
    Office { pia, lena, eve, .. } = set_up_reported()
    _ = change(pia, bridge, parent: rail)
    _ = report(lena, bridge, deck, 90)
    expect rows_of(ask(eve, connect, "from=14&by=program&sort=work"))
      == ["Roads stayed (10, 0, -5)", "Rail stayed (0, 0, 17.5)"]
  })
}

test "contributions need revisions in order, a node, a level below it and an executive" {
  with_server(() => {
    Office { ada, eve, .. } = set_up_reported()
    for (id, query, field) in [
      (connect, "from=14&to=10", "from"),
      (connect, "from=15", "from"),
      (99, "from=17&to=18", "from"),
      (connect, "from=10&to=15", "to"),
      (connect, "to=14", "from"),
      (connect, "from=10&by=milestone", "by"),
      (connect, "from=10&sort=name", "sort"),
      (connect, "from=10&limit=0", "limit"),
      (connect, "from=10&limit=1001", "limit"),
      (connect, "from=10&after={roads}", "after"),
      (0, "from=10&by=ministry", "by"),
      (roads, "from=10&by=program", "by"),
      (highway, "from=10", "by"),
      (highway, "from=10&by=objective", "by"),
      (highway, "from=10&by=program", "by"),
      (highway, "from=10&by=project", "by"),
      (highway, "from=10&by=milestone", "by"),
      (paving, "from=10", "by"),
    ] {
      reply = ask(eve, id, query)
      expect is_bad_field(reply, field)
    }

    expect ask(eve, 99, "from=10").status() == 404
    expect ask(eve, rail, "from=0&to=2").status() == 404
    expect ask(hire(ada, "abe", :applicant), connect, "from=10").status() == 403
  })
}
