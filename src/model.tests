// Runs generated edits on the real server and on a plain model, and compares all that can be read.
// The model, the edits and the checks are in model/.
import sim
import server/scenarios
import ./model/actions { add, change, contest, divide, report, settle, undo }
import ./model/contribution_checks { check_contributions, check_past_contributions, check_work }
import ./model/draws { draw_changeable, draw_node }
import ./model/explanation_checks { check_explanation, check_pages }
import ./model/log_checks { check_log }
import ./model/plain { Item, milestone_depth, project_depth, sample_plan }
import ./model/tree_checks { check_past_trees, check_tree }
import ./office { with_server }
import ./sample { bridge, first_plan, metro, set_up_plan }

type Action = add | change | undo | divide | report | accept | reject | contest
type Round = List<Action> where it.size <= 10

test "the server agrees with a plain model" (rounds: [Round; 4]) with scenarios {
  set_time_limit(3m)
  with_server(() => {
    staff = set_up_plan()
    var model = sample_plan()

    // Both leads have projects from the start.
    for id in [bridge, metro] {
      expect office.change(staff.pia, id, lead: "leo").status() == 200
      model.save_change(id, Item { ..model.now[id], lead: "leo" }, "pia")
    }

    var trees = Map<Int, Text>(), contributed = Map<Int, Text>()
    for action in rounds.flat_map(round => round + [:report]) {
      match action {
        :add => add(edit model, staff, draw_node(model, Sim.below(milestone_depth)))
        :change => for _ in 0..2 { change(edit model, staff, draw_changeable(model)) }
        :undo => undo(edit model, staff, draw_changeable(model))
        :divide => divide(edit model, staff)
        :report => report(edit model, staff, draw_node(model, milestone_depth))
        :accept | :reject => settle(edit model, staff, accepts: action is :accept)
        :contest => contest(edit model, staff)
      }

      check_tree(model, staff, edit trees)
      check_work(model, staff, edit contributed)
    }

    check_past_trees(staff, trees)
    check_past_contributions(staff, contributed)
    check_log(model, staff)
    latest = model.latest()
    expect staff.eve.get("/reports?status=waiting").int_at("reports.size") == model.waiting.size
    for id in 0..model.now.size {
      check_explanation(model, staff, id, first_plan, latest)
      check_explanation(model, staff, id, Sim.below(latest + 1), Sim.below(latest + 1))
      for by in model.now[id].depth + 1..=project_depth {
        from = Sim.below(latest + 1)
        check_contributions(model, staff, id, first_plan, latest, by)
        check_contributions(model, staff, id, from, from + Sim.below(latest + 1 - from), by)
      }
    }

    check_pages(
      model,
      staff,
      draw_node(model, Sim.below(project_depth)),
      latest,
      Sim.below(latest + 1),
    )
    check_pages(model, staff, 0, Sim.below(latest + 1), latest)
  })
}
