# Reviews

## 2027-01-07, at c7fcfe9

One small bug was found, and no wrong score, lost edit or panic. The examples start from the tree in
TICKET.md's cases, at revision 14.

### The bug

**A report dated just now can be refused as being in the future.**
- Input: a client on the server's machine reads the clock to the microsecond, as Python's
  `datetime.now(timezone.utc).isoformat()` does. At once, it sends that as `as_of` in Lena's
  `POST /nodes/4/reports`, with `"milestone":7` and any progress.
- Right answer: 201 `applied`. That time has already passed by the server's own clock, and NOTES.md
  only rules out the future.
- What it did: 400 `as_of: is in the future`, in 19 of 30 tries on an open connection, and 9 of 30
  on new ones. It refused none that were dated 2 ms earlier, or only to the millisecond, so a
  distant caller is unlikely to meet this.

### For the owner to decide

All of these look deliberate, but could hurt a user.

1. **Some undos get 409 `conflict`, which the ticket doesn't list.** Pia gives Highway the weight 5
   (15) and then 7 (16). Ada is refused when she undoes 15, though "any planner may undo any
   change". Pia isn't, and her 7 becomes 2. This is the open question in NOTES.md.
2. **An undo can still wipe out another planner's choice unseen.** Pia gives Highway the weight 5
   (15), Ada 7, and Pat 5. Pia undoes 15, and it weighs 2, with no conflict. Likewise, if Pia undoes
   15 and Ada undoes that, Pia's retry without an `Idempotency-Key` reverses Ada's undo. NOTES.md
   allows this under Undoing, but its rule 7 reads as if it didn't.
3. **One lead can stop everyone's edits.** With `STET_MEMORY=128M`, Lena's 322,000 reports took
   under two minutes. Then Pia's change got 507, even once Lena was shut out, until a restart.
4. **Nobody can correct a report that a fast clock dated.** After the server's clock has been two
   days fast, true reports on that milestone are `superseded` for two days. This was only seen in
   the project's own test, on a simulated clock.
5. **Real work can show as reorganization.** Pia moves Metro to Roads, and Lena reports 100 on it.
   From 14, Roads shows no work, and Rail, which is now empty, shows 80. Work on a project that was
   added since `from` shows as work nowhere.
6. **A client whose clock is slightly fast can't date a report "now".** At 50 ms ahead, every one
   got 400. Leaving out `as_of` avoids that.
7. **A misspelt query parameter is ignored.** `explanation?from=10&too=12` explains up to the latest
   revision, though the reply does say so. An undo's body is ignored too, even a `based_on`.
8. **A project of 14,000 milestones can't be divided.** The request gets 413.

### What was tried

- The ticket's six cases, and odd ids, numbers, names, dates, fields and queries.
- 40 random histories, of about 200 edits each, against a model written for this review. It checked
  changes, undos, divisions, late and waiting reports, and changes of role. After `kill -9`, it
  checked past trees, 6,000 explanations' amounts, and the sums of all pages of contributions.
- Strangers, roles that are too low, and a repeated `Idempotency-Key`, also across a restart.
- Races, 60 times each: two undos, an undo and a change, a division with an undo and a report, and
  two admins demoting each other. Two decisions on one report were raced 33 times.
- A second server on the same data, which is refused, and `DATA` through a link, which works.
  Replacing the folder while it's in use gives 503 for edits, and loses none that were acknowledged.
- A journal that's damaged, emptied or missing stops the start. One that's cut in half starts with
  the earlier half, as after a crash, and the log only mentions the torn line.
- 100,000 nodes and 186,000 revisions, where each read took under 2 seconds. An undo behind 30,000
  later changes to its node took 10 ms.

## 2027-01-07, a second review, at ff3d864

This one looked where the first didn't. It found one bug, and no wrong score, lost edit or panic.
The code hasn't changed, so the bug and the questions above are still open. The examples start from
the same tree, at revision 14.

### The bug

**Someone who joins under their email address can never lead a project.**
- Input: `POST /join` with the name `mia@example.org` gets 200. Ada makes her a `lead`, and
  `GET /members` lists her as one. Pia then sends `{"based_on":14,"lead":"mia@example.org"}` to
  `PATCH /nodes/5`.
- Right answer: 200 with revision 15, and Mia leads Bridge. She's a member with that role, and
  nothing in README.md or NOTES.md rules out such a name.
- What it did: 400 `lead: isn't a member who can lead a project`. So did adding a project for her,
  and naming her in a division. She can log in, but can never report. Using her id, making her an
  admin and restarting didn't help, and no route renames an account. `mia@roads` is refused too,
  though an address that came from `ADMIN_NAME` can lead.

### For the owner to decide

1. **A stranger can join under a name that looks like a member's.** `lеna`, with a Cyrillic е, is
   accepted beside `lena`. An admin has only the name to go by when giving out a role, and could
   give it to the wrong one.
2. **A divided project's old lead can still overwrite its new lead's work.** Pia divides Highway and
   gives both parts to Leo, who reports 90 on milestone 7. Lena then reports 10 on it to Highway,
   with no `as_of`, and is shut out. Pia accepts that waiting report, and it replaces Leo's 90. The
   report that Pia sees shows neither his 90 nor that Lena was shut out.
3. **A program can be charged for a weight that it never had.** Pia moves Bridge to Rail (15), and
   only then gives it the weight 30 (16). Roads rose by 10, all at 15. But from 14 it shows -18.125
   for weights, and 28.125 for reorganization. That follows from the spec's order.
4. **With a full disk, an admin who isn't logged in can't shut out a flooder.** Her login gets 507,
   and README.md's cure only worked on a session that she already had. `/healthz` still says `ok`.
   The full disk was imitated by a limit on the size of a file.
5. **Sending back an unchanged lead can block a change.** Once Lena is an executive, a `PATCH` of
   Bridge with a new weight and its present lead, `lena`, gets 400. That would hit a client that
   sends every field of its form.

### What was tried

- Accounts: 20 odd names, pages of members, wrong and changed passwords, logging out across a
  restart, and an `ADMIN_NAME` that a stranger has taken, which gives them nothing.
- 30 random histories, against a model written from the contributions ticket and NOTES.md. It
  checked each row's amounts, status and order for 6,000 queries, and which edits each part lists
  for 1,800 explanations, forwards and backwards, page by page.
- Data saved by the first version (971c730). It reads the same, and its changes can be undone and
  its waiting reports settled.
- Eight callers retrying by `Idempotency-Key` through 27 `kill -9`s. Each of their 100,000 reports
  was saved once. Also one key with another body, from another planner, and after a demotion.
- Year 0, a leap second, exponents, a field sent twice, and ids and cursors up to 2^63 - 1.
- A disk that fills and is then freed, which loses nothing and needs no restart.
- A division into 800 parts, 200 divisions in a chain of one 10,000-milestone project, and a
  division with room for only one more node.
- 30 reads at once of the largest tree, with the longest names and the largest weights. They took
  under 6 seconds in all, and reports meanwhile under 0.1. With `STET_MEMORY=1G`, two got 429.
