// Draws what goes into the generated edits.
import sim
import server/scenarios { TestClient }
import ../office { NewPart, Weight }
import ../sample { Office }
import ../scores { Points }
import ./plain { Model, Slip, all_ids, children, milestone_depth, project_depth }

pub fn is_heads() -> Bool { Sim.below(2) == 0 }

// A few round values let edits agree by chance. The rest reach every digit, and both ends.
pub fn draw_weight() -> Weight {
  most = 1_000_000_000 * 10_000
  Weight.units(match Sim.below(4) {
    0 => Sim.below(4) * 10_000
    1 => Sim.below(80_000)
    2 => Sim.below(most + 1)
    else => sim.one_of([1, most - 1, most])
  })
}

pub fn draw_progress() -> Points {
  Points.units(match Sim.below(3) {
    0 => sim.one_of([0, 1, 50_000_000, 99_999_999, 100_000_000])
    else => Sim.below(100_000_001)
  })
}

pub fn draw_name() -> Text { sim.one_of<Text>(["Ports", "Écoles", "\"Air\""]) }

pub fn draw_lead() -> Text { sim.one_of<Text>(["lena", "leo"]) }

pub fn draw_planner(staff: Office) -> (Text, TestClient) {
  if is_heads() { ("pia", staff.pia) } else { ("ada", staff.ada) }
}

// Chooses a node at this depth that's still in the tree.
pub fn draw_node(model: Model, depth: Int) -> Int {
  ids = all_ids(model.now).filter(id => {
    model.now[id].depth == depth and (id == 0 or model.now[id].parent is not none)
  })

  ids[Sim.below(ids.size)]
}

// Chooses any node but the root, and most often a project.
pub fn draw_changeable(model: Model) -> Int {
  draw_node(model, sim.one_of([1, 2, project_depth, project_depth, milestone_depth]))
}

// The planner may be looking at an old revision.
pub fn draw_based_on(model: Model) -> Int { max(model.latest() - Sim.below(6), 0) }

// Deals a project's milestones and weight out among its parts, now and then with a slip.
pub fn draw_parts(model: Model, id: Int, count: Int) -> (List<NewPart>, Slip) {
  var parts = List<NewPart>(), held = children(model.now, id), left = model.now[id].weight
  for i in 0..count {
    weight = if i == count - 1 { left } else { Weight.units(Sim.below(left.units + 1)) }
    left -= weight
    lead = if is_heads() { draw_lead() } else { none }
    first = held.remove(Sim.below(held.size))
    parts.push(NewPart { name: draw_name(), weight, lead, milestones: [first] })
  }

  for each in held { parts[Sim.below(count)].milestones.push(each) }
  slip = if Sim.below(4) == 0 { sim.one_of(Slip.all) } else { :nothing }
  match slip {
    :nothing => {}
    :extra_weight => parts[0].weight += 0.0001
    :lost_milestone => _ = parts[0].milestones.pop()
    :repeated_milestone => parts[0].milestones.push(parts[1].milestones[0])
  }

  (parts, slip)
}
