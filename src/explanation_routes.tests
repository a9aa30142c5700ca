import tasks
import server/saved_state
import server/scenarios { Reply, TestClient }
import ./access { Person }
import ./edits { Stamp }
import ./nodes { Level, Node, Weight }
import ./reporting { NewReport }
import ./office { Office, change, decide, divide_highway, edits_of, parts_of, points_at, report }
import ./office { set_up, with_server }
import ./office { bridge, connect, deck, first_plan, highway, north, north_part, rail, roads }
import ./office { south }

with scenarios

fn since(reader: TestClient, id: Int, from: Int) -> Reply {
  reader.get("/nodes/{id}/explanation?from={from}")
}

test "work comes first and reorganization last, whatever order the edits came in" {
  with_server(() => {
    Office { pia, lena, eve, .. } = set_up()
    _ = change(pia, bridge, parent: rail)
    _ = change(pia, highway, weight: 1)
    _ = report(lena, highway, north, 80)

    // Roads goes to 30 by the report, to 20 by the weight, and to 40 by losing the bridge.
    explained = since(eve, roads, first_plan)
    expect parts_of(explained) == [30, -10, 20]
    expect edits_of(explained) == [[13], [12], [11]]
    expect explained.text_at("work.edits.0.author.name") == "lena"
    expect ["from.score", "to.score", "change"].map(path => points_at(explained, path))
      == [0, 40, 40]
    expect parts_of(since(eve, 0, first_plan)) == [15, -5, 10]
    expect parts_of(since(eve, north, first_plan)) == [80, 0, 0]
    expect parts_of(eve.get("/nodes/{roads}/explanation?from=13&to=10")) == [-40, 0, 0]
    expect parts_of(eve.get("/nodes/{roads}/explanation?from=13&to=13")) == [0, 0, 0]
  })
}

test "moving, reweighting and dividing a project are never work" {
  with_server(() => {
    Office { pia, lena, eve, .. } = set_up()
    from = report(lena, highway, north, 80).int_at("id")
    _ = divide_highway(pia)
    expect parts_of(since(eve, roads, from)) == [0, 0, 10]
    _ = change(pia, roads, weight: 3)
    _ = change(pia, north_part, parent: rail)
    expect parts_of(since(eve, connect, from)) == [0, 7.5, -9.166667]
    for id in 0..=12 { expect points_at(since(eve, id, from), "work.change") == 0 }
  })
}

test "work on a divided project is work once a planner has accepted it" {
  with_server(() => {
    Office { pia, lena, eve, .. } = set_up()
    _ = divide_highway(pia)
    waiting = report(lena, highway, south, 80, day: 1).int_at("id")
    expect parts_of(since(eve, roads, first_plan)) == [0, 0, 0]
    _ = decide(pia, waiting, "accept")
    expect parts_of(since(eve, roads, first_plan)) == [30, 0, -10]
    expect edits_of(since(eve, roads, first_plan)) == [[13], [], [11]]
    expect parts_of(since(eve, highway, first_plan)) == [40, 0, -40]
  })
}

test "work on a project that changed programs counts for the one that had it at the start" {
  with_server(() => {
    Office { pia, leo, eve, .. } = set_up()
    _ = change(pia, bridge, parent: rail)
    _ = report(leo, bridge, deck, 100)
    expect parts_of(since(eve, roads, first_plan)) == [25, 0, -25]
    expect parts_of(since(eve, rail, first_plan)) == [0, 0, 50]
    expect edits_of(since(eve, rail, first_plan)) == [[], [], [11, 12]]
    expect parts_of(since(eve, rail, first_plan + 1)) == [50, 0, 0]
  })
}

test "an explanation needs a node and revisions that exist" {
  with_server(() => {
    eve = set_up().eve
    expect since(eve, rail, 0).status() == 200
    expect eve.get("/nodes/{rail}/explanation?from=0&to=7").status() == 404
    expect since(eve, rail, first_plan + 1).text_at("field") == "from"
    expect eve.get("/nodes/{rail}/explanation?from=0&to=11").text_at("field") == "to"
    expect eve.get("/nodes/{rail}/explanation").status() == 400
  })
}

test "edits that had no bearing on a score aren't listed" {
  with_server(() => {
    Office { pia, lena, leo, eve, .. } = set_up()
    _ = report(lena, highway, north, 50, day: 9)      // 11
    _ = report(lena, highway, north, 50, day: 10)     // The same again.
    _ = report(lena, highway, north, 20, day: 2)      // Superseded.
    _ = report(leo, office.metro, office.tunnel, 30)  // In another program.
    _ = change(pia, roads, weight: 2)                 // The program's own weight.
    _ = change(pia, highway, name: "Motorway")
    expect edits_of(since(eve, roads, first_plan)) == [[11], [], []]

    _ = change(pia, highway, parent: rail)  // 17
    _ = divide_highway(pia)                 // It had already left.
    expect edits_of(since(eve, roads, first_plan)) == [[11], [], [17]]
  })
}

test "the edits come a page at a time, and one that does two things is in both parts" {
  with_server(() => {
    Office { pia, lena, eve, .. } = set_up()
    _ = report(lena, highway, north, 10)
    _ = change(pia, bridge, parent: rail, weight: 5)
    _ = report(lena, highway, north, 20)

    first = eve.get("/nodes/0/explanation?from=10&limit=2")
    expect edits_of(first) == [[11], [12], [12]] and first.int_at("work.edit_count") == 2
    second = eve.get("/nodes/0/explanation?from=10&to=13&limit=2&after={first.int_at("next")}")
    expect edits_of(second) == [[13], [], []] and not second.contains("next")
    expect parts_of(second) == parts_of(first)
    expect edits_of(eve.get("/nodes/0/explanation?from=10&after={Int.max_value()}")) == [[], [], []]
  })
}

test "the move that took a project away is listed, even after a division or another move" {
  with_server(() => {
    Office { pia, eve, .. } = set_up()
    _ = divide_highway(pia)
    _ = change(pia, north_part, parent: rail)
    expect edits_of(since(eve, roads, first_plan)) == [[], [], [11, 12]]

    ports = office.add(pia, office.add(pia, 0, "Trade", 1), "Ports", 1)
    _ = change(pia, bridge, parent: rail)
    _ = change(pia, bridge, parent: ports)
    expect edits_of(since(eve, connect, 14)) == [[], [], [15, 16]]
  })
}

// The edits that no quota limits. Additions and divisions use up nodes.
type Endless = report | reweight | move

const author = Person { id: "lena", name: "lena" }
const stamp = Stamp { author, at: Moment.epoch() }

fn save(edit state: State, id: NodeId, node: Node) {
  was = state.node_at(id, state.latest) else node
  _ = state.save_plan(stamp, :change(edits.change_between(id, was, node)), [(id, node)])
}

// Nodes 2 and 3 are programs, and 4 is a project with the milestone 5.
fn small_plan() -> State {
  var state = with saved_state.Store = database.open() { copy database.state().value }
  for (level, parent) in [
    (Level.objective, 0),
    (:program, 1),
    (:program, 1),
    (:project, 2),
    (:milestone, 4),
  ] {
    id = state.new_node_id()
    lead = if level is :project { author } else { none }
    save(edit state, id, Node { level, name: "Roads", parent, weight: 1, lead })
  }

  state
}

fn make_edit(edit state: State, kind: Endless) {
  project = state.node_at(4, state.latest) else panic("it's in the plan")
  match kind {
    :report => {
      new = NewReport { milestone: 5, progress: Percent.units(state.latest), as_of: none }
      _ = reporting.submit(edit state, stamp, stamp.at, 4, new)
    }
    :reweight => save(edit state, 4, Node { ..project, weight: Weight.units(state.latest) })
    :move =>
      save(edit state, 4, Node { ..project, parent: if project.parent == 2 { 3 } else { 2 } })
  }
}

// A request may use 256 MiB. At this rate that's enough for 100 million edits, which is more than
// the server can hold in 24 GiB.
const bytes_for_each_edit = 2

test "a page of an explanation needs little memory, however many edits it spans" {
  set_time_limit(2m)
  (kind, count) = (each(Endless.all), 50_000)
  var state = small_plan()
  planned = state.latest
  for _ in 0..count { make_edit(edit state, kind) }

  limits = tasks.Limits { memory: count * bytes_for_each_edit }
  for (from, to) in [(planned, state.latest), (state.latest, planned), (0, state.latest)] {
    for id in [0, 2, 5] {
      told = tasks.isolated(limits, () => explanation(state, id, Wanted { from, to, limit: 2 }))
      listed = told.work.edit_count + told.weights.edit_count + told.reorganization.edit_count
      if id == 0 { expect listed == max(from, to) - min(from, to) }
    }
  }
}
