# Reviews

## 2027-01-07, at fd296b0
Two bugs. Neither loses data, and I saw no wrong verdict, repair order or progress.

### Bugs
**1. Writes that wait for one audit's carry stop every other audit.**
- Input: an audit with 200 criteria, 100 components and 500 pages, and about 107,000 passes to carry. Its lead
  sends `POST R/carry`. While that runs, one auditor sends `PATCH R/pages/:key/findings` for 13 pages at once,
  as an import script would. The lead of another audit, which is tiny, then sends `GET R/scope` and
  `PUT R/criteria/a`. The settings are the defaults.
- Right answer: the other audit is answered at once. README.md says that it's "the audit's other writes"
  that wait for a carry, and src/main.stet that no number of requests can take all of the connections.
- What it did: both requests hung until the carry ended, which was 8 s with short notes and 12 to 15 s with
  long ones. That happened in all 9 runs with 13 to 40 waiting writes. With 12 or fewer they took at most
  0.2 s. No write was lost. A client's or a stranger's refused writes don't cause it.

**2. The retest list's `next` skips defects when the part that was just listed is deleted.** This is rare.
- Input: in round 1, components `a` and `b` each fail criteria `c` and `d`. In round 2, delete both, and enter
  `a` and then `b` again. `GET R/retest?limit=2` gives `a`'s two defects and a `next`. Delete `a`, and
  follow that `next`.
- Right answer: `b`'s two defects. NOTES.md says that following `next` misses nothing as items are deleted.
  Its one exception is deleting *another* item than the last entry's, and here it's that entry's own.
- What it did: `{"items":[]}`, so the list seems finished. Read from the start, it still has both.

### For the owner to decide
I saw each of these. README.md or NOTES.md allows it, or is silent, but it could hurt a user.
- **A journey can pass on a page that nobody tested.** Record a page's passes, give it another `url` in the
  same round, and the passes stay. The next round carries them too.
- **A page that's swapped can look fixed.** If it fails in round 1, and passes in round 2 under the same key
  with another `url`, progress has it in `fixed`. A carry would treat that page as changed.
- **A withdrawn failure can become a pass.** A check passes in round 1, and fails in round 2. An auditor sets
  it to `untested`, to look again. The next carry brings the old pass back, and the journey passes.
- **A later finding erases an earlier failure and its note,** with no warning or history.
- **The repair order can start with a journey that won't pass.** One that needs one repair, but has an untested
  check, goes ahead of a fully tested one that needs two.
- **The paging gap that NOTES.md names** also ends the retest list early, with no warning, as bug 2 does.
- **A long retest list is slow to read.** At the largest scope, in round 5, its 11,610 defects took 117 pages and
  99 s. That round's rollup took 0.6 s.
- **Admins can get into audits.** `admin` can do so by issuing a member's token. Another admin can use the first
  token of an account that they added, even after their own is ended, until its owner replaces it.
- **A carry takes an empty `Idempotency-Key` as a real key,** where a PUT gets 400. So a second carry that's
  sent with one replied `{"carried":1}` and carried nothing, and one with another `changed` got 409.

### What I tried
All of it was over HTTP, with `stet run`.
- A model of my own, written from NOTES.md, on 150 random audits of 400 steps. They edited the scope, recorded,
  withdrew, carried and opened rounds. The findings, page and journey verdicts, ranking, repair order with and
  without `skip`, retest list and progress all agreed with it.
- Odd text, JSON, round numbers, cursors and forms of `skip`. A stranger's requests. Idempotency keys that
  were used again on another route, round or audit, or by another account.
- Carries, findings, deletes, reports and the close all at once, and two leads who remove each other, 40 times.
- The largest scope over six rounds, with 2,000-character notes in the last two, and 36 reports at once.
- Killing the server during a carry. After a restart the rollup was as before, and the retry worked.
