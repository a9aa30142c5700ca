# Notes

## Open questions about the spec

None.

## Rules that must always hold

1. The parts of an explanation add up exactly to the score's change. For any `by`, a node's
   contributions add up exactly to each of those parts.
2. Only a change in a milestone's progress appears as work completed, and in contributions only in
   that milestone's own row. Moving, dividing, adding, reweighting or undoing anything between two
   revisions alters neither the progress nor the work between them.
3. A late report follows its project, and never overwrites a report about a later time.
4. A report on a divided project changes no score until a planner accepts it.
5. An edit that was acknowledged is never lost, and the past never changes. A past revision always
   reads the same, and two of them always have the same amounts and rows of contributions.
6. Only a project's lead reports on it, and only on its milestones. Only planners change the plan
   or settle a report, and a report is settled once.
7. No planner overwrites another's change without having seen it, whether by a change, a division
   or an undo. A field that was changed and then changed back counts as untouched.
8. A parent is one level above its child, and nothing hangs under a divided project.
9. A division keeps all of the project's weight, and each of its milestones once. A milestone leaves
   its project in no other way.
10. There's always at least one admin, even when admins demote each other at the same moment.
11. Only an admin changes anyone's role.
12. An undo alters only the node and the fields that its change altered.
13. Every member who's listed as a lead or above can be given a project by their listed name, and
    can then report on it.
14. Accepting one lead's waiting report never replaces what another has reported since the division,
    unless the planner has seen it.
15. A report about a time that has passed is never refused as being in the future.

## Other rules

**Scores**
- A score has six decimal places, and is rounded down at each level.
- A node with no children, or whose children all weigh 0, scores 0 and still counts in its parent.
- Nothing is deleted. To take a node out of the scores, give it a weight of 0.
- A weight is from 0 to 1,000,000,000, with up to four decimal places. A name has up to 400 bytes.
- A name may have control characters, which take six bytes each in a reply. The largest tree, with
  names full of them, gets 507 unless it's read in pieces.
- Divided projects and nodes that weigh 0 still count toward the 100,000 nodes.

**Planning**
- A project or a program can move to another parent one level above it, and keeps its weight. A
  milestone can't move, and the root can't be changed.
- A change gets 409 `conflict`, and none of it is saved, if a field that it sets now differs both
  from its value at `based_on` and from the new one. A change that alters nothing makes no revision.
- A change and a division each need `based_on`. They get 400 if it's after the latest revision, or
  before the node was added.
- A division gets 409 `conflict`, and none of it is saved, if the project's name differs from its
  name at `based_on`. So it does if the lead differs and a part names anyone but the present lead,
  even someone who couldn't lead. A move or a report is no conflict. A part that names no lead gets
  the present one, even if they can no longer lead, and so can't report on it.
- A division's refusals come in this order: `divided`, 400 for `based_on` or `parts`, `conflict`,
  `weights_differ`, `milestones_differ`, and 400 for `lead`.
- A division has two or more parts, each with a milestone. They're new projects, in the program
  where the project now is. A milestone goes whole to its part, with its progress.
- A body of over 64 KiB gets 413, so a project with more than about 10,000 milestones can't be
  divided.
- A divided project can't be changed. It shows `divided_into`, has no children and scores 0.

**Undoing**
- An undo is a `conflict` if a field that it would alter now differs from what the change made it,
  and someone else was the last to change that field. A planner's own later changes are no conflict.
- It only gets `cannot_lead` if it would alter the lead. A lead who already has the project back
  keeps it, whatever their role is.
- Its refusals come in this order: 404, `not_a_change`, `divided`, `cannot_lead` and `conflict`. A
  divided project gets `divided` even if there's nothing left to put back.
- A change to a milestone can still be undone after its project is divided. It stays in its part.
- An undo's body is ignored, even a `based_on`. So a retry without an `Idempotency-Key` undoes the
  change again, if another planner has restored it meanwhile.

**Reports**
- A report gives a milestone's whole progress, which may go down, as of a time. If that's left out,
  it's the server's time. A report's id is the revision at which it came in.
- An `as_of` is kept to the microsecond. An undated report's is rounded down to the millisecond,
  unless that alone would make it lose to its milestone's present progress. Reports that are waiting
  aren't looked at. So of two waiting reports within one millisecond, an undated one can count as
  earlier than a dated one that came first.
- The report about the latest time decides, and on a tie the one that came in last. One that has
  already lost when it comes in, or is accepted, is kept as `superseded`. One that was `applied`
  keeps that status when a newer one comes.
- Only a project's current lead reports on it, even about a time before they took over. A former
  lead gets 403. A divided project keeps the lead that it had.
- Progress takes effect at the revision that applies its report, which for one that waited is the
  decision. Earlier revisions aren't restated, however late the report is. One that repeats a figure
  takes effect anew, and can be a conflict like any other.
- A decision's `based_on` may be before the division. Progress from before the division can then be
  a conflict too.
- A decision's refusals come in this order: 404, `not_waiting`, 400 for a `based_on` after the
  latest revision, even when rejecting, and `conflict`.
- A conflict's message puts the author's name in quotes, with escapes, unless it's a plain word.

**Explanations**
- Work and weights are measured on the tree at `from`. So a project that has since moved away still
  counts for its old program, with its work and even a weight that it was given after it left. Work
  on a divided project's milestones is still work.
- The work and the new weights of whatever was added or moved in are reorganization, and so is a
  new weight for a part of a divided project. An explanation from revision 0 never shows any work.
- `from` may be later than `to`. The parts are still applied in order, starting from `from`.
- A node that didn't exist at one of the two revisions scores 0 there.
- Work lists the reports that changed the progress of a milestone that was in the node at `from`.
  For one that waited, it lists the planner's decision. Weights lists the new weights of what was
  below the node at `from`. Reorganization lists each addition, move and division into, out of or
  inside the node, and the reports and weights of whatever arrived.
- An edit is listed even if a later one undid it, and under two parts if it did two things.

**Contributions**
- `next` is the id of the page's last row. An `after` that's neither 0 nor a row's id gets 400.
- Refusals come in this order: 400 for the query or the revisions, 404, and 400 for a `by` that
  isn't below the node's level.
- A project that moves into a program that's new to the node leaves in its own row, and comes back
  in the program's. If it leaves along with its program, its leaving counts in the program's row.
- Whatever is below the node at neither revision plays no part. So if a program leaves, a new
  milestone in one of its projects is ignored, and a project of its that was divided just leaves.
- The parts of a project that wasn't below the node at `from` are rows of their own.

**Queries**
- A query's names are case-sensitive. An unknown one is refused even if it has no value, and ahead
  of any other fault in the query or the body's fields. Of several, the first is named.

**People**
- An admin may give any role to any other member, including an admin. It applies from that member's
  next request, on the sessions that they have. Setting one's own role gets 403 `outranked`.
- An account can't be deleted. The projects of a lead who has been shut out take no reports until a
  planner names another lead. Their waiting reports look like any others, and can still be accepted.
- A forgotten password can't be reset. Join under a new name, and be given the role again.
