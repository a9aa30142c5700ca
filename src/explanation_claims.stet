// What executives rely on, said by comparing replies and without defining a score. A mistake that
// `State.score_in` shared with the code would have to get past these too.
part of explanation_routes

// Two histories have the same plan and progress at the first revision, and the same progress at the
// second. In between, planners may have moved, reweighted, divided and added quite different
// things.
pub proof fn planners_cannot_change_work(
  a: State,
  in_a: Wanted,
  b: State,
  in_b: Wanted,
  id: NodeId,
) {
  spec (a_to, b_to) = (in_a.to else a.latest, in_b.to else b.latest)

  require a.is_valid() and b.is_valid()
  require every each: NodeId {
    a.node_as_of(each, in_a.from) == b.node_as_of(each, in_b.from)
      and a.progress_as_of(each, in_a.from) == b.progress_as_of(each, in_b.from)
      and a.progress_as_of(each, a_to) == b.progress_as_of(each, b_to)
  }

  claim if explanation(a, id, in_a) returns one and explanation(b, id, in_b) returns other {
    one.work.change == other.work.change
  }

  scores_agree(a, all_at(in_a.from), b, all_at(in_b.from), id)
  scores_agree(
    a,
    Mix { ..all_at(in_a.from), progress: a_to },
    b,
    Mix { ..all_at(in_b.from), progress: b_to },
    id,
  )
}

// If the plan is the same at both revisions, the leads get the credit for all of the change.
pub proof fn reports_alone_are_all_work(state: State, wanted: Wanted, id: NodeId) {
  spec to = wanted.to else state.latest

  require state.is_valid()
  require every each: NodeId {
    state.node_as_of(each, wanted.from) == state.node_as_of(each, to)
  }

  claim if explanation(state, id, wanted) returns told {
    told.work.change == told.change and told.weights.change == 0 and told.reorganization.change == 0
  }

  scores_agree(state, Mix { ..all_at(wanted.from), progress: to }, state, all_at(to), id)
  scores_agree(state, Mix { ..all_at(to), shape: wanted.from }, state, all_at(to), id)
}

// Whatever is saved later, the same two revisions are explained with the same amounts.
pub proof fn past_amounts_never_change(earlier: State, later: State, wanted: Wanted, id: NodeId) {
  spec to = wanted.to else 0

  require earlier.is_valid() and later.is_valid() and later.continues(earlier)
  require wanted.to is not none and max(wanted.from, to) <= earlier.latest

  claim if explanation(earlier, id, wanted) returns first
      and explanation(later, id, wanted) returns again {
    (again.from, again.to, again.change) == (first.from, first.to, first.change)
      and again.work.change == first.work.change
      and again.weights.change == first.weights.change
      and again.reorganization.change == first.reorganization.change
  }

  past_scores_read_the_same(earlier, later, id, all_at(wanted.from))
  past_scores_read_the_same(earlier, later, id, Mix { ..all_at(wanted.from), progress: to })
  past_scores_read_the_same(earlier, later, id, Mix { ..all_at(to), shape: wanted.from })
  past_scores_read_the_same(earlier, later, id, all_at(to))
}
