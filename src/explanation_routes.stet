// The route that explains a score's change.
part explanation_claims

import bitset { BitSet }
import error
import json { Json }
import server/http { Request }
import server/verbs { Verbs }
import ./access { Reader }
import ./causes
import ./comparing
import ./edits { EntryView, Revision }
import ./nodes { NodeId }
import ./paging { PageSize }
import ./scores { Percent, Points }
import ./state { all_at, database, Mix, past_scores_read_the_same, scores_agree, State }

pub fn add_routes(edit router: http.Router<Text>) {
  // A whole tree can take longer than the usual limit, even when the server is busy.
  router.with(
    http.Options { slow: :finish },
    group => group.read("GET /nodes/:id/explanation", explain),
  )
}

// `after` and `limit` choose a page of the edits. The amounts are the same on every page.
pub data Wanted is http.Query {
  from: Revision,
  to: Revision?,
  after: Revision = 0,
  limit: PageSize = paging.usual_size,
}

pub data End { revision: Revision, score: Percent }
pub data Part { change: Points, edit_count: Int, edits: List<EntryView> }

pub data Explanation is Json {
  node: NodeId,
  from: End,
  to: End,
  change: Points,
  work: Part,
  weights: Part,
  reorganization: Part,
  next: Revision?,
}

fn explain(_: Reader<Wanted>, request: Request, id: NodeId, wanted: Wanted) -> Explanation {
  database.read(request, state => explanation(state, id, wanted))
}

pub fn explanation(state: State, id: NodeId, wanted: Wanted) -> Explanation {
  claim if succeeds {
    result.work.change + result.weights.change + result.reorganization.change == result.change
      and result.change == result.to.score - result.from.score
  }

  claim if succeeds and state.has_same_progress(result.from.revision, result.to.revision) {
    result.work.change == 0
  }

  spec last = wanted.to else state.latest
  claim succeeds
    == (max(wanted.from, last) <= state.latest
      and state.node_as_of(id, max(wanted.from, last)) is not none)
  claim if succeeds {
    (result.node, result.from.revision, result.to.revision) == (id, wanted.from, last)
  }

  // Work takes nothing from the second revision but progress, and weights takes nothing of its
  // shape.
  claim if succeeds and state.is_valid() {
    start = state.score_in(id, all_at(wanted.from))
    worked = state.score_in(id, Mix { shape: wanted.from, weights: wanted.from, progress: last })
    reweighted = state.score_in(id, Mix { shape: wanted.from, weights: last, progress: last })
    end = state.score_in(id, all_at(last))
    result.from.score.units == start
      and result.work.change.units == worked - start
      and result.weights.change.units == reweighted - worked
      and result.reorganization.change.units == end - reweighted
      and result.to.score.units == end
  }

  to = wanted.to else state.latest
  state.check_revision("from", wanted.from)
  state.check_revision("to", to)
  compared = error.found(comparing.compare(state, id, wanted.from, to))
  (parts, responsible) = (compared.breakdown(), causes.find(state, compared))

  var page = responsible.first_after(wanted.after, wanted.limit + 1)
  next = paging.cut(edit page, wanted.limit, revision => revision)
  Explanation {
    node: id,
    from: End { revision: wanted.from, score: parts.before },
    to: End { revision: to, score: parts.after },
    change: parts.after - parts.before,
    work: part(state, parts.work, responsible.work, page),
    weights: part(state, parts.weights, responsible.weights, page),
    reorganization: part(state, parts.reorganization, responsible.reorganization, page),
    next,
  }
}

fn part(state: State, change: Points, responsible: BitSet, page: [Revision]) -> Part {
  listed = page.filter(revision => responsible.has(revision)).map(revision => {
    entry = state.log.get(revision) else panic("every revision is in the log")
    entry.view(revision)
  })

  Part { change, edit_count: responsible.count(), edits: listed }
}
