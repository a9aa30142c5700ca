// Reads a table that has a row for each revision at which something about a node changed.
import server/store
import ./edits { Revision }
import ./nodes { NodeId }

type History<V: Copy + Owned> = store.Table<(NodeId, Revision), V>

// The row that this revision saved, or else whichever was in force just before it.
pub spec fn as_of<V: Copy + Owned>(rows: History<V>, id: NodeId, revision: Revision) -> V? {
  decreases revision

  rows.row((id, revision)) else if revision == 0 { none } else { as_of(rows, id, revision - 1) }
}

pub fn find<V: Copy + Owned>(rows: History<V>, id: NodeId, revision: Revision) -> V? {
  claim identical(result, as_of(rows, id, revision))

  var newest_first = rows.all().under(id).through((id, revision)).reversed()
  row = newest_first.next() else {
    proof stays_in_force(rows, id, 0, revision)
    return none
  }

  spec since = row.key().1
  prove row.key().0 == id and since <= revision
  prove identical(rows.row((id, since)), some(row.value()))
  proof stays_in_force(rows, id, since, revision)
  prove identical(as_of(rows, id, since), some(row.value()))
  row.value()
}

// The first revision from which the row in force has passed the test without a break, up to `last`.
pub fn true_since<V: Copy + Owned>(
  rows: History<V>,
  id: NodeId,
  last: Revision,
  test: pure fn(V) -> Bool,
) -> Revision {
  claim result <= last + 1
  claim every revision: Revision {
    if result <= revision <= last { as_of(rows, id, revision) is some(value) and test(value) }
  }

  claim result == 0 or not (as_of(rows, id, result - 1) is some(value) and test(value))

  var since = last + 1
  for row in rows.all().under(id).through((id, last)).reversed() {
    invariant 0 <= since <= last + 1
    invariant every key, value in _rest.rows_left() {
      key.0 == id and key.1 < since and identical(rows.row(key), some(value))
    }

    invariant every revision: Revision {
      if revision < since and rows.row((id, revision)) is not none {
        _rest.rows_left().has((id, revision))
      }
    }

    invariant every revision: Revision {
      if since <= revision <= last { as_of(rows, id, revision) is some(value) and test(value) }
    }

    spec at = row.key().1
    prove row.key().0 == id and at < since
    prove identical(rows.row((id, at)), some(row.value()))
    prove every revision: Revision {
      if at < revision < since { rows.row((id, revision)) is none }
    }

    prove every revision: Revision {
      if at <= revision < since { identical(as_of(rows, id, revision), some(row.value())) }
    } by {
      if at <= revision < since { stays_in_force(rows, id, at, revision) }
    }

    if not test(row.value()) { return since }
    since = row.key().1
  }

  proof if since > 0 { stays_in_force(rows, id, 0, since - 1) }
  since
}

pub proof fn stays_in_force<V: Copy + Owned>(
  rows: History<V>,
  id: NodeId,
  since: Revision,
  until: Revision,
) {
  require since <= until
  require every revision: Revision {
    if since < revision <= until { rows.row((id, revision)) is none }
  }

  claim identical(as_of(rows, id, until), as_of(rows, id, since))
  decreases until

  if since < until { stays_in_force(rows, id, since, until - 1) }
}

pub spec fn agree_through<V: Copy + Owned>(a: History<V>, b: History<V>, last: Revision) -> Bool {
  every id: NodeId {
    every revision: Revision {
      if revision <= last { identical(a.row((id, revision)), b.row((id, revision))) }
    }
  }
}

pub proof fn ignores_later_rows<V: Copy + Owned>(
  a: History<V>,
  b: History<V>,
  last: Revision,
  id: NodeId,
  revision: Revision,
) {
  require agree_through(a, b, last) and revision <= last
  claim identical(as_of(a, id, revision), as_of(b, id, revision))
  decreases revision

  if revision > 0 { ignores_later_rows(a, b, last, id, revision - 1) }
}

pub proof fn comes_from_a_row<V: Copy + Owned>(rows: History<V>, id: NodeId, revision: Revision) {
  claim as_of(rows, id, revision) is none or any saved: Revision {
    saved <= revision and identical(rows.row((id, saved)), as_of(rows, id, revision))
  }

  decreases revision

  if revision > 0 { comes_from_a_row(rows, id, revision - 1) }
}
