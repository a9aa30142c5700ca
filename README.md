# Ministry Progress Tree

This HTTP service shows a ministry how much of its progress is real work, and how much comes from
changing the plan. It rolls milestones up into scores for projects, programs and national
objectives. Leads report progress, and planners move, divide and reweight projects.

Each edit makes a numbered revision. For any two revisions, the service splits a score's change into
work completed, altered weights and reorganization, and lists the edits behind each. It also says
how much of each came from each project. NOTES.md has the finer rules.

## Running it

    stet build
    ADMIN_NAME=ada ADMIN_PASSWORD='a long password' tmp/main

Those two settings create the first admin. It listens on `HOST` and `PORT` (127.0.0.1:8080), and
keeps its data in the folder `DATA` (data/). Set `HOSTS` to its public names, if it has any.
**The server's clock has to be right,** because it dates reports, and a wrong date can't be undone.

An admin can also plan, and lead a project, so Ada can try it all alone. Run this in a second
terminal, while the server has no data yet:

```sh
TOKEN=$(curl -s 127.0.0.1:8080/login --json '{"name":"ada","password":"a long password"}' |
  sed 's/.*"token":"\([^"]*\)".*/\1/')
api() { url="127.0.0.1:8080$1"; shift; curl -sw '\n' -H "Authorization: Bearer $TOKEN" "$url" "$@"; }

# These make nodes 1 to 6, and revisions 1 to 6. The root is node 0.
api /nodes --json '{"parent":0,"name":"Connect the regions","weight":1}'
api /nodes --json '{"parent":1,"name":"Roads","weight":1}'
api /nodes --json '{"parent":1,"name":"Rail","weight":1}'
api /nodes --json '{"parent":2,"name":"Highway","weight":1,"lead":"ada"}'
api /nodes --json '{"parent":2,"name":"Bridge","weight":1,"lead":"ada"}'
api /nodes --json '{"parent":4,"name":"Paving","weight":1}'

# Move Bridge to Rail, give Highway more weight, report on Paving, and ask why Roads changed.
api /nodes/5 -X PATCH --json '{"based_on":6,"parent":3}'
api /nodes/4 -X PATCH --json '{"based_on":6,"weight":3}'
api /nodes/4/reports --json '{"milestone":6,"progress":80,"as_of":"2026-12-31T00:00:00Z"}'
api '/nodes/2/explanation?from=6'
```

Roads went from 0 to 80, and only half of that was work. With the edits cut short, the reply is:

```text
{"node":2, "from":{"revision":6,"score":0.000000}, "to":{"revision":9,"score":80.000000},
 "change":80.000000,
 "work":          {"change":40.000000, "edit_count":1, "edits":[{"revision":9, …}]},
 "weights":       {"change":20.000000, "edit_count":1, "edits":[{"revision":8, …}]},
 "reorganization":{"change":20.000000, "edit_count":1, "edits":[{"revision":7, …}]}}
```

`api '/nodes/2/contributions?from=6'` says which projects made that change:

```text
{"node":2, "from":{"revision":6,"score":0.000000}, "to":{"revision":9,"score":80.000000},
 "rows":[{"id":4, "name":"Highway", "level":"project", "status":"stayed",
          "work":40.000000, "weights":20.000000, "reorganization":0.000000, "change":60.000000},
         {"id":5, "name":"Bridge", "level":"project", "status":"moved_out",
          "work":0.000000, "weights":0.000000, "reorganization":20.000000, "change":20.000000}],
 "row_count":2,
 "total": {"work":40.000000, "weights":20.000000, "reorganization":20.000000, "change":80.000000},
 "others":{"work":0.000000, "weights":0.000000, "reorganization":0.000000, "change":0.000000}}
```

## The API

The tree has five levels: ministry, objective, program, project and milestone. A milestone's score
is its progress, from 0 to 100, and any other node's is the weighted mean of its children's.

The roles are `applicant`, `executive`, `lead`, `planner` and `admin`, and each includes those
before it. Anyone can join, as an applicant, who sees nothing until an admin gives them a role.
**Names and email addresses aren't verified, and two can look alike.** So before giving a role, an
admin should ask the newcomer for their `id`, which is in the reply when they join or log in.

A project's `lead` is the name, ignoring case, of any member whose role is `lead` or above. In a
change or a division's part, naming the present lead is the same as naming none, whatever their
role.

| Route | Who | Body or query (`?` marks what's optional) |
|-|-|-|
| `POST /join`, `POST /login` | anyone | `name`, `password`. The reply has the bearer `token` |
| `POST /logout` | applicant | |
| `PUT /password` | applicant | `old_password`, `password` |
| `GET /members` | planner | |
| `PUT /members/:id/role` | admin | `role` |
| `POST /nodes` | planner | `parent`, `name`, `weight`, and for a project its `lead`'s name |
| `PATCH /nodes/:id` | planner | `based_on`, the revision that you saw, and any of `parent`, `weight`, `name` and `lead` |
| `POST /revisions/:id/undo` | planner | No body. It takes back the change that made that revision |
| `POST /nodes/:id/divide` | planner | `based_on`, and `parts`, each with `name`, `weight`, `milestones` and `lead?` |
| `POST /nodes/:id/reports` | the project's lead | `milestone`, `progress`, `as_of?`. It gets 202 if it has to wait for a planner |
| `POST /reports/:id/settle` | planner | `decision`, which is `accept` or `reject`, and `based_on?` |
| `GET /reports` | executive | `status?`, which is `applied`, `superseded`, `waiting` or `rejected` |
| `GET /reports/:id` | executive | |
| `GET /nodes/:id` | executive | `revision?`, `depth?`. It shows the node and what's below it, with scores |
| `GET /nodes/:id/explanation` | executive | `from`, `to?` |
| `GET /nodes/:id/contributions` | executive | `from`, `to?`, `by?`, `sort?`. `from` can't be later than `to` |
| `GET /revisions` | executive | |
| `GET /healthz` | anyone | |

A list, including an explanation's edits, takes `limit` (200, up to 1,000). If the reply has `next`,
pass that as `after`, along with the same `to`. Send an `Idempotency-Key` header with an edit, and a
retry within a day won't make it twice. An error has an `error` code and a `message`.

On a route that needs a token, a query name that it doesn't take gets 400 `unknown_name`, with that
name as `field`. A missing token or too low a role is refused first.

The tree may have 100,000 nodes. At that size, explaining the root takes 2 to 4 seconds, and with
200,000 reports the server uses about 400 MB. All of its history is kept, in memory and on disk.
Each further million reports takes about 250 MB, and adds about 7 seconds to a start. When memory is
short, some of many large reads at once may get 429.

Edits have no quota, and their history is never freed. A lead who sends reports in a loop can add
250 MB in two minutes, and dividing a project of 10,000 milestones adds up to 5 MB. Once the disk is
full, or three quarters of the memory (`STET_MEMORY`, or else all that there is), edits get 507.

## Dating a report

A report's `as_of` may be up to and including 2 seconds after the server's time, and is kept as it
was sent. A later one gets 400. If a report is dated ahead, an undated one on that milestone is
`superseded` until that time comes.

## Settling a waiting report

A decision's `based_on` is the revision that you saw. Left out, it's the revision that divided the
report's project. One after the latest gets 400.

Accepting gets 409 `conflict`, and saves nothing, if it would replace progress that took effect
after `based_on` and was reported by someone other than the waiting report's author. The message
gives that progress, its author and the revision at which it took effect. To replace it anyway,
accept again with that revision as `based_on`. Rejecting is never a conflict, and nor is accepting a
report that's then `superseded`.

## Undoing a change

A change is an edit that moved, reweighted or renamed a node, or gave it another lead. Any planner
can undo one, however old it is. In the example above, `api /revisions/8/undo -X POST` gives Highway
the weight 1 again, and replies `{"revision":10}`.

Each field that the change altered goes back to the value that it had just before. The log and
explanations show that as an ordinary change by whoever asked, so it can be undone in its turn. If
the fields already have those values, no revision is made, and the reply has the latest.

| A refused undo saves nothing, and gets | If |
|-|-|
| 404 | The revision is 0, or hasn't been made |
| 409 `not_a_change` | It's an addition, a division, a report or a decision on a report |
| 409 `divided` | The project has since been divided |
| 409 `cannot_lead` | It would give the project back to someone who can no longer lead |
| 409 `conflict` | It would overwrite a value that another planner has set since. Undo their change first, or send a `PATCH` |

## Contributions

`by` is `objective`, `program` or `project` (the default), and has to be below the node's level.
Each node that's below this one at either revision, down to that level, is a row. A row at that
level stands for everything under it, and one above it only for its own weight and place. A project
that was below the node at `from` and has since been divided is one row with all of its parts. A row
whose amounts are all 0 is left out.

Work is applied first, then weights, then reorganization. Within each, the rows take their steps one
at a time, lowest level first and then lowest id, and a row's amount is how far its step moves the
node's score. **The order of the steps affects how a part is shared out,** though not its total.
Add two projects at 0 to a program whose only project is at 60, all with the same weight, and the
first shows -30 and the second -10. A project that arrives inside a new program counts in the
program's row.

`status` is the first of these that fits: `divided`, `added`, `moved_in`, `moved_out`, `moved` and
`stayed`. `sort` is `change` (the default), `work`, `weights` or `reorganization`. The largest of
that amount comes first, whatever its sign, and then the lowest id. `row_count` and `total` cover
all pages, and `others` is the rows that aren't on this one, so `limit=10` gives a top ten that adds
up. On the largest tree, a page takes up to about 3 seconds.

## When something goes wrong

**An admin has left, or their password was stolen.** Another admin makes them an applicant, which
also shuts out the sessions that they have. A thief may have demoted the other admins, and
restarting with the same `ADMIN_NAME` doesn't restore one. To recover:

1. Start the server with a new `ADMIN_NAME` and `ADMIN_PASSWORD`. The name has to be one that no
   member has, or nobody is added. Use a `HOST` or `PORT` that the thief can't reach, since they
   could demote the new admin too.
2. Log in as the new admin, and make the stolen account an applicant.
3. Go through `GET /members`, and take back any role that the thief gave out.

**Someone is flooding the log.** `GET /revisions?limit=1` gives the `latest` revision. Ask again
with `after` a few hundred below that and no `limit`, and see whose `author` fills the page. An
admin then sends `{"role":"applicant"}` to `PUT /members/:id/role`, with that author's `id`. What
they saved stays.

**The server is full.** Edits get 507, while reads still work and `/healthz` still says `ok`.

- If its memory is full, restart it with more. Until then, a small reserve usually lets an admin log
  in and change a role.
- If its disk is full, or it has reached a limit on a file's size, logins and changes of role can
  get 507 too. So make room before you try to shut anyone out. Freeing the disk needs no restart.

**The data is damaged or in use.** The server won't start if another is using its `DATA`, or if its
journal is damaged, emptied or missing. If the journal was only cut short, it starts without the
edits that were cut off, as after a crash. Replacing the folder while it runs makes edits get 503.

**The clock has been fast.** A report without `as_of` is dated by the server's clock, and one with
it may be 2 seconds later still. Once the clock is put right, new reports on those milestones are
`superseded` until that date comes, and nobody can override it. They aren't applied later, so the
leads have to report again then. Other milestones aren't affected.

## What's proved, and what's only tested

`stet prove --thorough` checks the proofs, and `stet test --thorough --scripts` runs the tests. Most
tests start from the tree in src/sample.tests. "The model" is src/model.tests, which compares the
server with a plain version of it on generated edits. The rules are numbered as in NOTES.md.

| Rule | Proved | Only tested |
|-|-|-|
| 1. The parts add up | All of it, and that in each of the three parts, a page's rows and `others` add up to `total` | How much each row gets (the model) |
| 2. Planning isn't work | Work depends only on the plan at `from`, and the progress at both revisions. Only an applied report changes progress | The same for each row of contributions (the model) |
| 3. A late report follows its project | It's applied wherever the project is, unless it waits or there's one about a later time. No route overwrites that one | |
| 4. A report on a divided project waits | All of it, and that no other report waits | |
| 5. Nothing is lost, and the past is fixed | No route alters a past revision, its scores or an explanation's amounts | Surviving crashes and disk faults (simulations), and past contributions (the model) |
| 6. Who reports, plans and settles | Only the project's lead reports, and on its milestones. A report is settled once | That only planners plan and settle † |
| 7. Nothing is overwritten unseen | A change or a division only replaces a value that's as it was at `based_on`. An undo only replaces what its change left, or what the log says its planner set last | That the log has the right author, and that there's no false `conflict` (the model) |
| 8. The tree keeps its shape | All of it, for every route | |
| 9. A division keeps everything | All of it, for every route | Which part gets which name, lead and milestones (the model) |
| 10. There's always an admin | | All of it (races and generated changes of role) † |
| 11. Only an admin changes a role | | All of it (generated changes of role) † |
| 12. An undo alters nothing else | It puts back the old values that the log lists, and alters no other field or node | That the log has the right fields and old values (the model) |
| 13. Any lead can be named | | All of it (generated names, including email addresses) |
| 14. Accepting replaces nothing unseen | All of it, and that a decision on a waiting report is otherwise only refused for a `based_on` that's too high | Which error it gets, and what that says (the model) |
| 15. A past time isn't refused | A lead's report on their project's milestone is taken exactly when it's at most 2 seconds after the time that the server gives it | That this time is the clock's, even within a millisecond (test/exact_clock.stet) |

† This is also checked on every save, and a request that would break it is refused. So are the
proved rules on the tree's shape, on who may report and on saved history.

**These are proved too**
- Scores and explanations match the plain definitions in src/meaning.stet. A node is shown as it was
  at the revision that was asked for, and scores 100 only if all its children that have weight do.
- Any node can be explained between any two revisions, if it exists at one of them. If the plan is
  the same at both, all of the change is work.
- A first page of contributions is given exactly when both revisions exist and are in order, the
  node exists at `to`, and `by` is below its level.
- An accepted addition or change saves the parent, name and weight that were asked for, and leaves
  all else alone. A report changes only its own milestone's progress.
- Reading what's below a node, or climbing to what's above it, can't loop, whatever the data.

**The rest is only tested**
- The model checks that a valid edit of the plan is accepted, which error a refused one gets, which
  lead is saved, which edits an explanation lists, and the order and statuses of contributions.
- Other tests cover each role's access, queries, pages, dates, edits made at the same time, an
  explanation's memory, a fast clock, and recovering an admin. Generated requests get no 500, though
  only `--thorough` runs enough of them to be likely to save a division.
- The scripts in test/ run the largest tree and division through the built server, and allow
  contributions 10 seconds. Run slow/long_history.stet by hand to explain five million reports.

**Where the proofs stop**
- They take the server library on trust, including its store, its sign-in and its JSON. They start
  once a request has been read and its caller's role allowed, and end before the reply is written.
  So a request that they say is taken can still be refused for a role, its size or a full server.
- They're about calls that return, so they don't rule out a panic, or a request that's stopped for
  using over 256 MiB or 30 seconds. A division that listed a milestone twice is refused by a check
  that's only tested, and failing that, by a panic.
- Most suppose that the saved data is valid (src/validity.stet). That's proved of a new store, and
  that every route keeps it so. Nothing checks data that an earlier build saved.
- No proof says that the server's clock is right, or that a report is true. Planners have a say in
  progress too: they settle waiting reports, and can name themselves a project's lead.
