# Reviews

## 2027-01-07, at fd296b0
Two bugs. Neither loses data, and I saw no wrong verdict, repair order or progress.

### Bugs
**1. Writes that wait for one audit's carry stop every other audit.**
- Input: an audit with 200 criteria, 100 components and 500 pages, and about 107,000 passes to carry. Its lead
  sends `POST R/carry`. While that runs, one auditor sends `PATCH R/pages/:key/findings` for 13 pages at once,
  as an import script would. The lead of another audit, which is tiny, then sends `GET R/scope` and
  `PUT R/criteria/a`. The settings are the defaults.
- Right answer: the other audit is answered at once. README.md says that it's "the audit's other writes"
  that wait for a carry, and src/main.stet that no number of requests can take all of the connections.
- What it did: both requests hung until the carry ended, which was 8 s with short notes and 12 to 15 s with
  long ones. That happened in all 9 runs with 13 to 40 waiting writes. With 12 or fewer they took at most
  0.2 s. No write was lost. A client's or a stranger's refused writes don't cause it.

**2. The retest list's `next` skips defects when the part that was just listed is deleted.** This is rare.
- Input: in round 1, components `a` and `b` each fail criteria `c` and `d`. In round 2, delete both, and enter
  `a` and then `b` again. `GET R/retest?limit=2` gives `a`'s two defects and a `next`. Delete `a`, and
  follow that `next`.
- Right answer: `b`'s two defects. NOTES.md says that following `next` misses nothing as items are deleted.
  Its one exception is deleting *another* item than the last entry's, and here it's that entry's own.
- What it did: `{"items":[]}`, so the list seems finished. Read from the start, it still has both.

### For the owner to decide
I saw each of these. README.md or NOTES.md allows it, or is silent, but it could hurt a user.
- **A journey can pass on a page that nobody tested.** Record a page's passes, give it another `url` in the
  same round, and the passes stay. The next round carries them too.
- **A page that's swapped can look fixed.** If it fails in round 1, and passes in round 2 under the same key
  with another `url`, progress has it in `fixed`. A carry would treat that page as changed.
- **A withdrawn failure can become a pass.** A check passes in round 1, and fails in round 2. An auditor sets
  it to `untested`, to look again. The next carry brings the old pass back, and the journey passes.
- **A later finding erases an earlier failure and its note,** with no warning or history.
- **The repair order can start with a journey that won't pass.** One that needs one repair, but has an untested
  check, goes ahead of a fully tested one that needs two.
- **The paging gap that NOTES.md names** also ends the retest list early, with no warning, as bug 2 does.
- **A long retest list is slow to read.** At the largest scope, in round 5, its 11,610 defects took 117 pages and
  99 s. That round's rollup took 0.6 s.
- **Admins can get into audits.** `admin` can do so by issuing a member's token. Another admin can use the first
  token of an account that they added, even after their own is ended, until its owner replaces it.
- **A carry takes an empty `Idempotency-Key` as a real key,** where a PUT gets 400. So a second carry that's
  sent with one replied `{"carried":1}` and carried nothing, and one with another `changed` got 409.

### What I tried
All of it was over HTTP, with `stet run`.
- A model of my own, written from NOTES.md, on 150 random audits of 400 steps. They edited the scope, recorded,
  withdrew, carried and opened rounds. The findings, page and journey verdicts, ranking, repair order with and
  without `skip`, retest list and progress all agreed with it.
- Odd text, JSON, round numbers, cursors and forms of `skip`. A stranger's requests. Idempotency keys that
  were used again on another route, round or audit, or by another account.
- Carries, findings, deletes, reports and the close all at once, and two leads who remove each other, 40 times.
- The largest scope over six rounds, with 2,000-character notes in the last two, and 36 reports at once.
- Killing the server during a carry. After a restart the rollup was as before, and the retry worked.

## 2027-01-07, a second review, at 981ef47
The code is as it was for the review above, so its two bugs are still open. I found no separate bug, but its
bug 1 is wider than it says. I saw no lost data, and no wrong verdict, ranking or repair order.

### Bugs
**1. A client, who may only read, can also stop every other audit during a carry.** The review above says that
a client's refused writes don't cause its bug 1. That holds for `PATCH …/findings`, but not for these routes.
- Input: an audit with 200 criteria, 100 components and 500 pages, and 120,000 passes to carry. Its lead sends
  `POST R/carry`. While that runs, one of its clients sends `PUT R/criteria/x`, with `{"title":"x"}`, 13 times
  at once. The lead of another audit, which is tiny, then sends `GET R/scope` and `PUT R/criteria/a`. The
  settings are the defaults.
- Right answer: the other audit is answered at once. README.md says that it's "the audit's other writes" that
  wait for a carry, and a client's writes can only be refused.
- What it did: the client's 403s and both of the other audit's requests hung until the carry ended, 5 to 6 s
  later. That happened in all 5 runs with 13 to 40 requests, one of which sent `POST R/close` instead. With 12,
  or with 40 from a stranger, the other audit was answered at once.

### For the owner to decide
I saw each of these. README.md or NOTES.md allows it, or is silent, but it could hurt a user.
- **A known defect can vanish without a repair.** A page fails `d` in round 1. In round 2 the lead carries, and
  deletes `d`. The journey passes, and the retest list is empty. Progress only counts that check in
  `only_before`, with the passes, so no report of round 2 tells the client that a defect was dropped.
- **Until they're retested, a new round's defects look gone.** After a carry, the rollup has `defects` 0 and the
  repair order is empty, though nothing was repaired. The journey is `untested`, and the retest list has them.
- **A second carry forgets the first one's `changed`.** Carry with a page changed, and then with only a component
  changed, and the page's old passes are back. The reply was `{"carried":1}` both times.
- **A saved finding can look refused.** Send `PATCH …/findings` with an `Idempotency-Key`, close the round, and
  send it again, as after a lost reply. It gets 409 `round_closed`, though the finding is in the round. So does
  a carry. A PUT or a close that's repeated in that way gets 409 `already_done`.
- **A write waits for a carry for only 30 seconds.** README.md says that writes wait, and that a carry can take
  40. Behind two carries of about 15 s each, an auditor's finding got 503 and wasn't saved.
- **A misspelled `skip` is ignored.** `?Skip=page:news` and `?skip[]=page:news` give the whole repair order, with
  no error.
- **Only a lead can leave an audit.** A client who has been added to one gets 403 for removing themselves.

### What I tried
All of it was over HTTP, with `stet run`, and further copies of the built server on the same database.
- Two copies of the server, on 60 audits: opening a round, reusing a key, replacing a token, and findings,
  carries, edits and the close all at once. The limit of 200 criteria held when 30 more were sent together.
- The ranking and the repair order, with no `skip` and with 50 parts skipped, against a model of my own. Its 20
  audits had 220 to 600 parts, many ties, and the same keys for every kind of item.
- Paging through 1,200 audits, 231 members with punctuation in their names, and 230 rounds.
- An upgrade from the release before carrying (910a493), with its data and an idempotency key. That release then
  refused to start, as README.md says.
- Cutting the database's connections during a carry, hanging up on carries and reports, and three carries in a queue.
- The largest round with the longest keys and 8,000-byte notes. Up to 1,000 reads of the scope at once, or 500
  writes, held another audit up for about 3 s at most.
- README.md's examples, a repeated query name or JSON field, long idempotency keys, and odd `ADMIN_TOKEN`s.
