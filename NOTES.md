# Notes

## Open questions about the spec

1. **Where does work count when its project changed place between the two revisions?** The spec
   applies work first, then weights, then reorganization. So work and weights are measured on the
   tree as it stood at the first revision. A project that has since moved away still counts its
   work for its old program. For a project that was added or moved in, the work can't be applied
   before the project arrives, so it's counted and listed under reorganization. So is a new weight
   for such a project, or for a part of a divided one. Work on a divided project's milestones is
   still work.
2. **Can a division cut a milestone in two?** Here it can't. Each milestone goes whole to one part,
   with its progress. So a planner accepts or rejects a waiting report, and doesn't share it out.
3. **Who may see and do what?** The spec names leads, planners and executives, and no way to become
   one. Here an admin gives out roles, and everyone who has one may read everything.

## Rules that must always hold

1. The parts of an explanation add up exactly to the score's change.
2. Moving, dividing or reweighting a project never appears as work completed.
3. A late report follows its project, and never overwrites a report about a later time.
4. A report on a divided project changes no score until a planner accepts it.
5. An edit that was acknowledged is never lost, and a past revision never changes.
6. Only a project's lead reports on it, and only planners change the plan.
7. No planner overwrites another's change without having seen it.
