# Ministry Progress Tree

An HTTP service that rolls milestones up into projects, programs and national objectives. Leads
report progress, and planners move, divide and reweight projects. For any two revisions, it splits
a score's change into work completed, altered weights and reorganization, and lists the edits
behind each. NOTES.md has the open questions and the finer rules.

## Running it

    stet build
    ADMIN_NAME=ada ADMIN_PASSWORD='a long password' tmp/main

Those two settings create the first admin. It listens on `HOST` and `PORT` (127.0.0.1:8080), and
keeps its data in the folder `DATA` (data/). Set `HOSTS` to its public names, if it has any.

An admin can also plan, and lead a project, so Ada can try it all alone:

```sh
TOKEN=$(curl -s 127.0.0.1:8080/login --json '{"name":"ada","password":"a long password"}' |
  sed 's/.*"token":"\([^"]*\)".*/\1/')
api() { path=$1; shift; curl -s -w '\n' -H "Authorization: Bearer $TOKEN" "127.0.0.1:8080$path" "$@"; }

# These make nodes 1 to 6, and revisions 1 to 6. The root is node 0.
api /nodes --json '{"parent":0,"name":"Connect the regions","weight":1}'
api /nodes --json '{"parent":1,"name":"Roads","weight":1}'
api /nodes --json '{"parent":1,"name":"Rail","weight":1}'
api /nodes --json '{"parent":2,"name":"Highway","weight":1,"lead":"ada"}'
api /nodes --json '{"parent":2,"name":"Bridge","weight":1,"lead":"ada"}'
api /nodes --json '{"parent":4,"name":"Paving","weight":1}'

api /nodes/5 -X PATCH --json '{"based_on":6,"parent":3}'
api /nodes/4 -X PATCH --json '{"based_on":6,"weight":3}'
api /nodes/4/reports --json '{"milestone":6,"progress":80,"as_of":"2026-12-31T00:00:00Z"}'
api '/nodes/2/explanation?from=6'
```

Roads went from 0 to 80, and only half of that was work. With the edits cut short, the reply is:

```text
{"node":2, "from":{"revision":6,"score":0.000000}, "to":{"revision":9,"score":80.000000},
 "change":80.000000,
 "work":          {"change":40.000000, "edit_count":1, "edits":[{"revision":9, …}]},
 "weights":       {"change":20.000000, "edit_count":1, "edits":[{"revision":8, …}]},
 "reorganization":{"change":20.000000, "edit_count":1, "edits":[{"revision":7, …}]}}
```

## The API

The tree has five levels: ministry, objective, program, project and milestone. A milestone's score
is its progress, from 0 to 100, and any other node's is the weighted mean of its children's. Each
edit makes the next revision.

The roles are `applicant`, `executive`, `lead`, `planner` and `admin`, and each includes those
before it. Anyone can join, as an applicant, who sees nothing until an admin gives them a role.

| Route | Who | Body or query (`?` marks what's optional) |
|-|-|-|
| `POST /join`, `POST /login` | anyone | `name`, `password`. The reply has the bearer `token` |
| `POST /logout` | applicant | |
| `PUT /password` | applicant | `old_password`, `password` |
| `GET /members` | planner | |
| `PUT /members/:id/role` | admin | `role` |
| `POST /nodes` | planner | `parent`, `name`, `weight`, and for a project its `lead`'s name |
| `PATCH /nodes/:id` | planner | `based_on`, the revision that you saw, and any of `parent`, `weight`, `name` and `lead` |
| `POST /nodes/:id/divide` | planner | `parts`, each with `name`, `weight`, `milestones` and `lead?` |
| `POST /nodes/:id/reports` | the project's lead | `milestone`, `progress`, `as_of?`. It gets 202 if it has to wait for a planner |
| `POST /reports/:id/settle` | planner | `decision`, which is `accept` or `reject` |
| `GET /reports`, `GET /reports/:id` | executive | `status?`, which is `applied`, `superseded`, `waiting` or `rejected` |
| `GET /nodes/:id` | executive | `revision?`, `depth?`. It shows the node and what's below it, with scores |
| `GET /nodes/:id/explanation` | executive | `from`, `to?` |
| `GET /revisions` | executive | |
| `GET /healthz` | anyone | |

A list, including an explanation's edits, takes `limit` (200, up to 1,000). If the reply has `next`,
pass that as `after`, along with the same `to`. Send an `Idempotency-Key` header with an edit, and a
retry within a day won't make it twice. An error has an `error` code and a `message`.

The tree may have 100,000 nodes. At that size, explaining the root takes 2 to 4 seconds, and with
200,000 reports the server uses about 400 MB. All of its history is kept, in memory and on disk.

## What's proved, and what's tested

**Proved,** taking the server library's store on trust:
- An explanation's three parts add up exactly to the difference between its two scores.
- Work is 0 between two revisions at which every milestone has the same progress. No route saves
  progress except from an applied report, so a move, a weight or a division saves none.
- No route replaces a milestone's progress with one about an earlier time.
- A new report that's taken waits exactly when its project has been divided. Otherwise it's applied
  if it's the milestone's newest, wherever the project now is.
- No route edits or removes a saved node, progress or log entry, or adds one to a past revision.
- Merging a planner's change sets just the fields asked for, replaces only values that the planner
  had seen, and is refused only over a field that someone else has changed.
- The mean of one node's children is their exact weighted mean, rounded down, and is 100 only if
  all of those that have weight are.

**Checked on every change,** which is refused otherwise: only planners change the plan, only a
project's lead files its reports, and only a planner settles one, once.

**Only tested:** finding a node or its progress as of a revision, which the proofs rely on; rolling
scores up through the levels; the size of each part of an explanation; which edits are listed; and
division. Those are compared with a plain model on generated edits. Other tests cover each role's
access, edits made at the same time, crashes and disk faults, and the largest tree.
