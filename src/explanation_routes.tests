import tasks
import server/saved_state
import server/scenarios { Reply, TestClient }
import ./access { Person }
import ./dating { Arrival }
import ./edits { Stamp }
import ./nodes { Level, Node, Weight }
import ./reporting { NewReport }
import ./office { change, decide, edits_of, is_bad_field, parts_of, points_at, report, with_server }
import ./sample { Office, divide_highway, set_up_plan, set_up_reported }
import ./sample { bridge, connect, deck, first_plan, highway, lighting, metro, north, paving, rail }
import ./sample { roads, track }

with scenarios

fn since(reader: TestClient, id: Int, from: Int) -> Reply {
  reader.get("/nodes/{id}/explanation?from={from}")
}

test "work comes first and reorganization last, whatever order the edits came in" {
  with_server(() => {
    Office { pia, lena, eve, .. } = set_up_plan()
    _ = change(pia, bridge, parent: rail)
    _ = change(pia, highway, weight: 1)
    _ = report(lena, highway, paving, 90)

    // Roads goes to 30 by the report, to 22.5 by the weight, and to 45 by losing the bridge.
    explained = since(eve, roads, first_plan)
    expect parts_of(explained) == [30, -7.5, 22.5]
    expect edits_of(explained) == [[13], [12], [11]]
    expect explained.text_at("work.edits.0.author.name") == "lena"
    expect ["from.score", "to.score", "change"].map(path => points_at(explained, path))
      == [0, 45, 45]
    expect parts_of(since(eve, 0, first_plan)) == [15, -3.75, 11.25]
    expect parts_of(since(eve, paving, first_plan)) == [90, 0, 0]
    expect parts_of(eve.get("/nodes/{roads}/explanation?from=13&to=10")) == [-45, 0, 0]
    expect parts_of(eve.get("/nodes/{roads}/explanation?from=13&to=13")) == [0, 0, 0]
  })
}

test "going backwards, work is still applied first, at the later revision's weights" {
  with_server(() => {
    Office { pia, lena, eve, .. } = set_up_reported()
    expect change(pia, bridge, weight: 2).int_at("revision") == 15
    expect report(lena, bridge, deck, 90).int_at("id") == 16
    expect parts_of(eve.get("/nodes/{roads}/explanation?from=14&to=16")) == [20, 5, 0]
    expect parts_of(eve.get("/nodes/{roads}/explanation?from=16&to=14")) == [-30, 5, 0]
  })
}

test "moving, reweighting and dividing a project are never work" {
  with_server(() => {
    Office { pia, lena, eve, .. } = set_up_plan()
    from = report(lena, highway, paving, 80).int_at("id")
    _ = divide_highway(pia, weights: [1.5, 0.5])
    expect parts_of(since(eve, roads, from)) == [0, 0, 13.333334]
    _ = change(pia, roads, weight: 3)
    _ = change(pia, north, parent: rail)

    // Connect goes from 13.333333 to 19.999999 by the weight, and then to 12.
    expect parts_of(since(eve, connect, from)) == [0, 6.666666, -7.999999]
    for id in 0..=12 { expect points_at(since(eve, id, from), "work.change") == 0 }
  })
}

test "work on a divided project is work once a planner has accepted it" {
  with_server(() => {
    Office { pia, lena, eve, .. } = set_up_plan()
    _ = divide_highway(pia, weights: [1.5, 0.5])
    waiting = report(lena, highway, lighting, 90, day: 1).int_at("id")
    expect parts_of(since(eve, roads, first_plan)) == [0, 0, 0]
    _ = decide(pia, waiting, "accept")
    expect parts_of(since(eve, roads, first_plan)) == [30, 0, -15]
    expect edits_of(since(eve, roads, first_plan)) == [[13], [], [11]]
    expect parts_of(since(eve, highway, first_plan)) == [45, 0, -45]
  })
}

test "work on a project that changed programs counts for the one that had it at the start" {
  with_server(() => {
    Office { pia, lena, eve, .. } = set_up_plan()
    _ = change(pia, bridge, parent: rail)
    _ = report(lena, bridge, deck, 90)
    expect parts_of(since(eve, roads, first_plan)) == [30, 0, -30]
    expect parts_of(since(eve, rail, first_plan)) == [0, 0, 45]
    expect edits_of(since(eve, rail, first_plan)) == [[], [], [11, 12]]
    expect parts_of(since(eve, rail, first_plan + 1)) == [45, 0, 0]
  })
}

test "an explanation needs a node and revisions that exist" {
  with_server(() => {
    eve = set_up_plan().eve
    expect since(eve, rail, 0).status() == 200
    expect eve.get("/nodes/{rail}/explanation?from=0&to=2").status() == 404
    expect since(eve, rail, first_plan + 1).text_at("field") == "from"
    expect eve.get("/nodes/{rail}/explanation?from=0&to=11").text_at("field") == "to"
    expect eve.get("/nodes/{rail}/explanation").status() == 400
    expect is_bad_field(eve.get("/nodes/99/explanation?from=17&to=18"), "from")
  })
}

test "edits that had no bearing on a score aren't listed" {
  with_server(() => {
    Office { pia, lena, eve, .. } = set_up_plan()
    _ = report(lena, highway, paving, 50, day: 9)   // 11
    _ = report(lena, highway, paving, 50, day: 10)  // The same again.
    _ = report(lena, highway, paving, 20, day: 2)   // Superseded.
    _ = report(lena, metro, track, 30)              // In another program.
    _ = change(pia, roads, weight: 2)               // The program's own weight.
    _ = change(pia, highway, name: "Motorway")
    expect edits_of(since(eve, roads, first_plan)) == [[11], [], []]

    _ = change(pia, highway, parent: rail)  // 17
    _ = divide_highway(pia)                 // It had already left.
    expect edits_of(since(eve, roads, first_plan)) == [[11], [], [17]]
  })
}

test "the edits come a page at a time, and one that does two things is in both parts" {
  with_server(() => {
    Office { pia, lena, eve, .. } = set_up_plan()
    _ = report(lena, highway, paving, 10)
    _ = change(pia, bridge, parent: rail, weight: 5)
    _ = report(lena, highway, paving, 20)

    first = eve.get("/nodes/0/explanation?from=10&limit=2")
    expect edits_of(first) == [[11], [12], [12]] and first.int_at("work.edit_count") == 2
    second = eve.get("/nodes/0/explanation?from=10&to=13&limit=2&after={first.int_at("next")}")
    expect edits_of(second) == [[13], [], []] and not second.contains("next")
    expect parts_of(second) == parts_of(first)
    expect edits_of(eve.get("/nodes/0/explanation?from=10&after={Int.max_value()}")) == [[], [], []]
  })
}

test "the move that took a project away is listed, even after a division or another move" {
  with_server(() => {
    Office { pia, eve, .. } = set_up_plan()
    _ = divide_highway(pia)
    _ = change(pia, north, parent: rail)
    expect edits_of(since(eve, roads, first_plan)) == [[], [], [11, 12]]

    ports = office.add(pia, office.add(pia, 0, "Trade", 1), "Ports", 1)
    _ = change(pia, bridge, parent: rail)
    _ = change(pia, bridge, parent: ports)
    expect edits_of(since(eve, connect, 14)) == [[], [], [15, 16]]
  })
}

// The edits that no quota limits. Additions and divisions use up nodes.
type Endless = report | reweight | move

const author = Person { id: "lena", name: "lena" }
const stamp = Stamp { author, at: Moment.epoch() }

fn save(edit state: State, id: NodeId, node: Node) {
  was = state.node_at(id, state.latest) else node
  _ = state.save_plan(stamp, :change(edits.change_between(id, was, node)), [(id, node)])
}

// Nodes 2 and 3 are programs, and 4 is a project with the milestone 5.
fn small_plan() -> State {
  var state = with saved_state.Store = database.open() { copy database.state().value }
  for (level, parent) in [
    (Level.objective, 0),
    (:program, 1),
    (:program, 1),
    (:project, 2),
    (:milestone, 4),
  ] {
    id = state.new_node_id()
    lead = if level is :project { author } else { none }
    save(edit state, id, Node { level, name: "Roads", parent, weight: 1, lead })
  }

  state
}

fn make_edit(edit state: State, kind: Endless) {
  project = state.node_at(4, state.latest) else panic("it's in the plan")
  match kind {
    :report => {
      new = NewReport { milestone: 5, progress: Percent.units(state.latest), as_of: none }
      _ = reporting.submit(edit state, Arrival(stamp, stamp.at), 4, new)
    }
    :reweight => save(edit state, 4, Node { ..project, weight: Weight.units(state.latest) })
    :move =>
      save(edit state, 4, Node { ..project, parent: if project.parent == 2 { 3 } else { 2 } })
  }
}

// A request may use 256 MiB. At this rate that's enough for 100 million edits, which is more than
// the server can hold in 24 GiB.
const bytes_for_each_edit = 2

test "a page of an explanation needs little memory, however many edits it spans" {
  set_time_limit(2m)
  (kind, count) = (each(Endless.all), 50_000)
  var state = small_plan()
  planned = state.latest
  for _ in 0..count { make_edit(edit state, kind) }

  limits = tasks.Limits { memory: count * bytes_for_each_edit }
  for (from, to) in [(planned, state.latest), (state.latest, planned), (0, state.latest)] {
    for id in [0, 2, 5] {
      told = tasks.isolated(limits, () => explanation(state, id, Wanted { from, to, limit: 2 }))
      listed = told.work.edit_count + told.weights.edit_count + told.reorganization.edit_count
      if id == 0 { expect listed == max(from, to) - min(from, to) }
    }
  }
}
