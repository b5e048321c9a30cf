# Accessibility Audit Rollups

This service keeps the results of a website's accessibility audit, and tells the client what to repair first.
One broken menu can put barriers on hundreds of pages. The service counts that defect once, works out which
tasks it stops a disabled user from finishing, and orders the repairs by how many of those tasks they would
unblock. After the repairs, it shows what has been fixed. It's an HTTP API that keeps its data in Postgres.

## The words it uses
- An *audit* is of one site. Its *leads* plan it, its *auditors* record what they find, and its *clients* read
  the reports.
- An audit goes in *rounds*, such as a first test and a retest. A round's *scope* is its criteria, components,
  pages and journeys.
- A *criterion* is one line of the checklist, such as "works by keyboard".
- A *component* is something that several pages show, such as a menu. A *part* is a component, or a page's own
  content apart from its components.
- A *journey* is the pages that a user goes through for one task, such as paying a bill.
- A *check* is one criterion on one part. A *finding* says that a check passed, failed or doesn't apply, and a
  check that has none is *untested*.
- A *defect* is a check that failed, and a part that has one is *broken*. A *fix* repairs all the defects of one
  part, and it *unblocks* a journey if that journey would then pass.
- To *carry* is to copy the last round's passes into a new one, so that only the rest needs testing again.

## Trying it
You need Stet, Postgres 14 or later, Python 3, and curl 7.82 or later. Start the server from this folder. It
starts a database of its own, and keeps its data from one run to the next.

```sh
ADMIN_TOKEN=only-for-trying-it-out stet run
```

### A first audit
Once the server is listening, run this in a second terminal. It adds an account for Ana, who audits one page
that has a broken menu, and then asks what to repair. To run it again, choose another name than `ana`.

```sh
# `awk 1` ends each reply with a newline.
api() { curl -sS -X "$1" "127.0.0.1:8080$2" -H "Authorization: Bearer $TOKEN" ${3:+--json "$3"} | awk 1; }
field() { python3 -c "import json, sys; print(json.load(sys.stdin)['$1'])"; }

TOKEN=only-for-trying-it-out
TOKEN=$(api POST /accounts '{"name": "ana", "role": "consultant"}' | field token)
audit=/audits/$(api POST /audits '{"title": "Electrica"}' | field id)
round=$audit/rounds/1

api PUT $round/criteria/2.1.1 '{"title": "Tastatură"}'
api PUT $round/components/menu '{"title": "Meniu"}'
api PUT $round/pages/bill '{"title": "Factură", "components": ["menu"]}'
api PUT $round/journeys/pay '{"title": "Plata facturii", "pages": ["bill"]}'
api PATCH $round/pages/bill/findings '{"findings": [{"criterion": "2.1.1", "outcome": "passed"}]}'
api PATCH $round/components/menu/findings '{"findings": [{"criterion": "2.1.1", "outcome": "failed"}]}'
api GET $round/repair-order
```

The reply says that repairing the menu would unblock paying the bill.

```json
{"fixes":[{"part":{"kind":"component","key":"menu"},"criteria":["2.1.1"],"pages_affected":1,"unblocks":["pay"],"leaves_untested":[],"still_blocked":[]}]}
```

### A retest
Once the client has repaired the menu, Ana opens round 2, carries the page's pass forward, and asks which
defects to retest.

```sh
api POST $round/close
api POST $audit/rounds
round=$audit/rounds/2
api POST $round/carry '{"changed": []}'
api GET $round/retest
```
```json
{"number":2}
{"carried":1}
{"items":[{"part":{"kind":"component","key":"menu"},"criterion":"2.1.1","failed_in":1,"note":""}]}
```

The menu passes its retest. The journey then passes too, on one carried finding, and progress compares
only the check that was made again.

```sh
api PATCH $round/components/menu/findings '{"findings": [{"criterion": "2.1.1", "outcome": "passed"}]}'
api GET $round/rollup | field journeys
api GET "$audit/progress?from=1&to=2" | field compared
api POST $round/close
```
```text
[{'key': 'pay', 'verdict': 'passed', 'failed_pages': [], 'untested_pages': [], 'carried': 1}]
1
```

## Running it in production
`stet release` builds the server as `out/main`. It reads these settings from its environment.

| Setting | What it is |
|-|-|
| `DATABASE_URL` | The address of a database on Postgres 14 or later. Several copies of the server may share it |
| `ADMIN_TOKEN` | A secret of 16 bytes or more, which signs in to the account `admin` |
| `HOST` and `PORT` | Where it listens, which is 127.0.0.1:8080 by default |
| `HOSTS` | Its public names, if it's behind a proxy |

### Tokens
Whoever holds `ADMIN_TOKEN` can get into any audit, by issuing a token for one of its members. Other admins
can't, but they see the first token of each account that they add. So a new user should replace their first
token, by `POST /accounts/:name/token`.

### Upgrading
Stop the older release first. One that had no carrying would count carried findings as made, and one that kept
no record of withdrawn failures would carry passes over them. So neither will start again on this database. A
failure that was replaced or withdrawn before that record was kept doesn't stop a carry.

## Routes
`A` stands for `/audits/:audit`, and `R` for `A/rounds/:round`. A request sends its token as
`Authorization: Bearer TOKEN`. NOTES.md has the finer rules, such as how ties between repairs are broken.

| Route | Who | Body, or what it does |
|-|-|-|
| `POST /accounts` | any admin | `name`, and a `role` of `client`, `consultant` or `admin`. Returns a `token`. Only the account `admin` may add an admin |
| `POST /accounts/:name/token` | that account, or the account `admin` | Returns a new `token`, and ends the old one |
| `POST /audits` | consultant, admin | `title`. The caller becomes its lead, and round 1 opens |
| `GET /audits` | any account | The caller's audits |
| `PUT`, `DELETE A/members/:name` | lead | A `role` of `client`, `auditor` or `lead` |
| `GET A/members`, `A/rounds` | member | Lists them |
| `POST R/close` | lead | Closes the round for good |
| `POST A/rounds` | lead | Opens the next, with the last one's scope and no findings |
| `PUT`, `DELETE R/criteria/:key`, `R/components/:key` | lead | `title` |
| `PUT`, `DELETE R/pages/:key` | lead | `title`, the `components` that it shows, and an optional `url` |
| `PUT`, `DELETE R/journeys/:key` | lead | `title` and `pages` |
| `GET R/scope` | member | All four lists |
| `PATCH R/pages/:key/findings`, `R/components/:key/findings` | auditor, lead | `findings`, each with a `criterion`, an optional `note`, and an `outcome` of `passed`, `failed`, `not_applicable`, or `untested` to withdraw it. An untested check can't have a note |
| `GET` the same two | member | The part's outcome on each criterion. A carried finding has `tested_in`, the round in which it was made |
| `POST R/carry` | lead | `changed`, a list of parts. Carries the last round's passes forward, and returns how many findings are `carried` |
| `GET R/retest` | member | Each check that has no finding and failed when it was last made, with `failed_in` and that failure's `note` |
| `GET R/rollup` | member | The number of defects, and a verdict on each criterion, journey and page. The whole and each of those says how many of its checks are `carried` |
| `GET R/ranking` | member | The broken components, by the journeys that each repair alone would unblock |
| `GET R/repair-order` | member | Every broken part, each the most useful once those before it are repaired. An optional `?skip=` leaves parts out |
| `GET A/progress?from=1&to=2` | member | What was fixed, still fails or has regressed, and each round's failures that weren't checked in the other |
| `GET /healthz` | anyone | 200 when the server is ready |

The lists of audits, members, rounds and retests come in pages of 100, or fewer if you ask with `?limit=`. To get
the following page, pass a reply's `next` as `?after=`.

### Skipping repairs
To leave out parts that you can't repair, ask for `R/repair-order?skip=component:chat,page:news`. `skip` has
up to 50 entries, with commas between them, and each is `component:` or `page:` and then a key. Any other form
gets 400, and a part that isn't in the round gets 400 `unknown_key`. Skipping a page skips only its own
content. Nothing is saved, and an empty `skip` is the same as none. The reply gains `skipped`, which has each
of those parts that has a defect, with components first:

```json
{"fixes":[],"skipped":[{"part":{"kind":"component","key":"chat"},"criteria":["c","d"]}]}
```

A skipped part is still broken. So a journey that it blocks stays in `still_blocked`, and doesn't draw repairs
ahead of a journey that you can clear. That can put the other fixes in a new order.

### Progress between rounds
Progress compares the checks that were made in both rounds. It matches them by their keys, so a page is the
same page whatever its `url`. Keep an item's key to compare it, and never reuse one for something else.

A check that failed in the later round and wasn't made in the earlier is in `failing_only_after`. It's counted
in `only_after`, and not in `defects_after`. So a defect that moves to another part, as when a page's form is
entered as a component, shows both in `fixed` and in that list.

A check that failed in the earlier round and wasn't made in the later is in `failing_only_before`, whether or
not it's still in the scope. It's counted in `only_before`, and not in `defects_before`. This list doesn't
tell whether those defects were repaired, only that the later round didn't check them.

### Carrying
A carry gives each check that has no finding the one from the round just before, if that was `passed` or
`not_applicable`. It leaves out the parts that `changed` names, as in `[{"kind": "page", "key": "bill"}]`, and
any page whose `url` or set of `components` differs from that round's. Naming a component doesn't change the
pages that show it. The retest list has only the defects, so look in the rollup for what's `untested` because
it changed or is new.

Each carry replaces the round's last one, and recording on a check replaces its carried finding. Progress treats
a carried finding as untested, and the other reports treat it like any other.

Once a check has been recorded as failed, no carry in that round gives it a finding. That holds even if the
failure is withdrawn, or its part or criterion is deleted and entered again. To pass, it has to be tested.

### Repeating a write
If a reply is lost, it's safe to send a write to an audit again with the same `Idempotency-Key` header, and it's
done once. If it was saved, the repeat gets the first reply or 409 `already_done`, even once the round is closed
or its sender has lost their role. Another request with that key gets 409 `key_reused`.

## Limits
### Sizes and waits
A round holds up to 200 criteria, 100 components, 500 pages, and 200 journeys of up to 100 pages. At
that size a report takes one to five seconds. A carry takes about 10, or 40 if every note is as long as
it can be. A server makes four reports, carries or pages of a retest list at a time, and at most two for
one account. The others wait, and get 503 if their turn hasn't come in 30 seconds.

An audit's other writes, including its other carries, wait for a carry and are then done. They hold up no
other audit, however many there are. A write that isn't done within five minutes gets 503, so send it again
with the same `Idempotency-Key`. It can get that 503 sooner if the server is out of room for waiting requests,
which takes about 1,500 of them on a server with 512 MiB. If the carry is on another copy of the server,
the writes that wait for it share one of this copy's 16 connections, and at most one of its four turns.

### Known shortcomings
- A carry takes an empty `Idempotency-Key` as a real key, where an audit's other writes get 400 `odd_key`.
- A second carry forgets the first one's `changed`. Name every changed part each time, or its old passes
  come back.
- Until it's retested, a defect from an earlier round is on the retest list, and not in the rollup or the
  repair order. So an empty repair order in a new round doesn't mean that the site was repaired.
- An unknown name in a query, such as `Skip` for `skip`, is ignored without an error.
- At the largest scope, a retest list of 12,000 defects can take two minutes to read.

## What's proved
The compiler proves the statements below, for any rows that were read for a round. Here and in the next two
sections, a number in brackets is that of a rule in NOTES.md.
Except in progress, a carried finding counts as tested, so a pass may rest on an earlier round's work.

### Verdicts and the rollup
- The reports are worked out from all of those rows, and nothing else. Each page has its own content
  and every component entered for it, and each journey has all of its pages. (1, 2)
- A journey passes exactly when it has pages and each of them passes. A page passes exactly when
  every check on each of its parts passed or doesn't apply, and the checklist isn't empty. (1)
- No page, journey or criterion passes while one of its checks is untested. Behind a journey's pass
  is a saved finding on every criterion, for each of its pages and their components. (2)
- The rollup has a line for each criterion, journey and page, with exact counts and lists. Each defect
  is listed once under its criterion and counted once in the total, whichever pages show it. (3)
- Each `carried` in the rollup is exact, and counts a check once however many of the pages show it.

### The ranking and the repair order
- The ranking has each broken component once, and nothing else, in order of how many journeys each
  would unblock.
- The repair order has each broken part once, and nothing else. A part that you skip is in `skipped`, with
  its failed criteria, and the rest are in `fixes`. (13)
- Each fix unblocks at least as many journeys as any other that's left and isn't skipped. (4)
- A journey that a fix `unblocks` was failing, and passes once that fix and those before it are made. So
  it has no defect in a skipped part. (4)
- From any point in the repair order, the next journey to lose its last known defect does so after the
  fewest repairs possible, without repairing a skipped part. (4)
- A fix's `criteria`, `pages_affected`, `unblocks`, `leaves_untested` and `still_blocked` are exact,
  in the ranking and in the repair order. (4)

### Progress
- It compares exactly the checks that were made in both rounds, and its numbers add up. (5)
- `only_before` and `only_after` count the checks that were made in just one of the rounds.
  `failing_only_before` and `failing_only_after` list exactly the failures among them. (5)
- Each defect of the earlier round is in `fixed`, `no_longer_applies`, `still_failing` or
  `failing_only_before`, just once, and nothing else is. (8)
- Each defect of the later round is in `still_failing`, `regressed` or `failing_only_after`, just once,
  and nothing else is. (8)
- It's the same whatever is carried into either round, so long as the recorded findings are the
  same. That a carry leaves those alone is only tested. (11)

### Waiting
It's proved that a carry, and each of the reports above, waits for a turn before its slow work. The proof
doesn't cover the retest list, or the limit of four turns at a time. Nor does it say that one audit can't hold
up another.

### Where the proofs stop
They begin at the rows that the SQL returned, and end once a report has been worked out. They don't cover
saving or selecting the rows, which round is read, reading `skip`, or writing the JSON. They rely on the
database's keys: no item is in a round twice, a check has at most one finding, and each row names only
what's in its round. They say what a report holds if it's made, and not that it's made in time.

The repair order has one more step, which puts `fixes` and `skipped` into one reply. Of that step, it's proved
that each broken part is in the right list, once. That it keeps the order and the fields is only tested.

"Most useful" is proved in just two senses: how many journeys a fix unblocks, and how soon the next journey
loses its last known defect. That journey may still have untested checks, so it needn't be the one that could
pass soonest. How other ties are broken is only tested.

## What's checked at run time
The database refuses to commit a write that would break one of these, whichever route sent it:
- A closed round never changes: neither its dates, nor its scope, nor its findings. (6)
- An audit has a lead, and at most one open round.
- A check has at most one finding, and a finding, page or journey names only what's in its round.
- A carried finding is never a failure, and its `tested_in` is an earlier round. (10)

## What's only tested
Everything else is tested, and not proved. `stet prove --thorough` checks the proofs, and
`stet test --thorough --scripts` runs the tests.

**The way from a request to its report.** The tests enter generated audits into the real server, and compare
its reports with those of a slow, plain model. That covers saving and reading the rows, and how ties between
repairs are broken. It's also tested that a bad `skip` is refused, and that skipping changes no later reply. (14)

**Carrying and the retest list.** Which findings are carried, and which defects are left to retest, is decided in
SQL, where the proofs can't see. The tests record, withdraw, carry and close in many orders, and edit the scope
while the list is being read. They look for a stale pass, a changed finding or a defect that goes missing.
(10 to 12)

**Who may see and change what.** Every route is tried by people who shouldn't be able to use it: those in other
roles, members of other audits, admins, and someone whose token has just been ended. (7, 9)

**Writes that are late, repeated or sent together.** A write to a closed round is refused, and one that races
the close is either in the round or refused (6). A repeat of a saved write changes nothing. Writes that wait for a
carry hold up no other audit (15).

**Size.** The built server is given the largest round that the limits allow. Comparing two such rounds and
carrying one takes longer, so that's left to `slow/largest_compare_and_carry.sh`, which is run by hand.

The tests that try every route, or every table of a round's rows, find those for themselves. So they cover any
that's added later.
