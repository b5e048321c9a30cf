# Accessibility Audit Rollups

An HTTP service, on Postgres, for website accessibility audits. Leads enter a checklist, pages,
shared components and journeys. Auditors record what passes, fails or doesn't apply. The service
rolls that up by criterion and journey, compares rounds, and tells a client what to repair first.
NOTES.md has the rules, and the choices made where SPEC.md is silent.

## Running it
Build it with `stet release`. It needs `DATABASE_URL`, for Postgres 14 or later, and `ADMIN_TOKEN`,
a secret of 16 bytes or more. It listens on `HOST`:`PORT`, which is 127.0.0.1:8080 by default.
Behind a proxy, list its public names in `HOSTS`.

`ADMIN_TOKEN` signs in to the account `admin`. Whoever holds it can get into any audit, by issuing a
token for one of its members. Other admins can't, but they see the first token of each account that they
add. So a new user should replace their first token, by `POST /accounts/:name/token`.

With the server running and `ADMIN_TOKEN` in your shell, this audits one page that has a broken menu:

```sh
api() { curl -sS -X "$1" "127.0.0.1:8080$2" -H "Authorization: Bearer $TOKEN" ${3:+--json "$3"}; }
field() { python3 -c "import json, sys; print(json.load(sys.stdin)['$1'])"; }

TOKEN=$ADMIN_TOKEN
TOKEN=$(api POST /accounts '{"name": "ana", "role": "consultant"}' | field token)
audit=/audits/$(api POST /audits '{"title": "Electrica"}' | field id)
round=$audit/rounds/1

api PUT $round/criteria/2.1.1 '{"title": "Tastatură"}'
api PUT $round/components/menu '{"title": "Meniu"}'
api PUT $round/pages/bill '{"title": "Factură", "components": ["menu"]}'
api PUT $round/journeys/pay '{"title": "Plata facturii", "pages": ["bill"]}'
api PATCH $round/pages/bill/findings '{"findings": [{"criterion": "2.1.1", "outcome": "passed"}]}'
api PATCH $round/components/menu/findings '{"findings": [{"criterion": "2.1.1", "outcome": "failed"}]}'
api GET $round/repair-order
```
```json
{"fixes":[{"part":{"kind":"component","key":"menu"},"criteria":["2.1.1"],"pages_affected":1,"unblocks":["pay"],"leaves_untested":[],"still_blocked":[]}]}
```

### A retest
Once the client has repaired the menu, the lead opens round 2 and carries the page's pass forward.
`changed` names any parts that need testing afresh, as in `[{"kind": "page", "key": "bill"}]`.

```sh
api POST $round/close
api POST $audit/rounds
round=$audit/rounds/2
api POST $round/carry '{"changed": []}'
api GET $round/retest
```
```json
{"number":2}
{"carried":1}
{"items":[{"part":{"kind":"component","key":"menu"},"criterion":"2.1.1","failed_in":1,"note":""}]}
```

The menu passes its retest. The journey then passes too, on one carried finding, and progress compares
only the check that was made again.

```sh
api PATCH $round/components/menu/findings '{"findings": [{"criterion": "2.1.1", "outcome": "passed"}]}'
api GET $round/rollup | field journeys
api GET "$audit/progress?from=1&to=2" | field compared
api POST $round/close
```
```text
[{'key': 'pay', 'verdict': 'passed', 'failed_pages': [], 'untested_pages': [], 'carried': 1}]
1
```

The retest list has only the defects. What wasn't carried because it changed, or is new, is `untested`
in the rollup.

## Routes
`A` stands for `/audits/:audit`, and `R` for `A/rounds/:round`. A *part* is a shared component or a
page's own content, and a *check* is one criterion on one part. A *fix* repairs all the defects of one part.

| Route | Who | Body, or what it does |
|-|-|-|
| `POST /accounts` | any admin | `name`, and a `role` of `client`, `consultant` or `admin`. Returns a `token`. Only the account `admin` may add an admin |
| `POST /accounts/:name/token` | that account, or the account `admin` | Returns a new `token`, and ends the old one |
| `POST /audits` | consultant, admin | `title`. The caller becomes its lead, and round 1 opens |
| `GET /audits` | any account | The caller's audits |
| `PUT`, `DELETE A/members/:name` | lead | A `role` of `client`, `auditor` or `lead` |
| `GET A/members`, `A/rounds` | member | Lists them |
| `POST R/close` | lead | Closes the round for good |
| `POST A/rounds` | lead | Opens the next, with the last one's scope and no findings |
| `PUT`, `DELETE R/criteria/:key`, `R/components/:key` | lead | `title` |
| `PUT`, `DELETE R/pages/:key` | lead | `title`, the `components` that it shows, and an optional `url` |
| `PUT`, `DELETE R/journeys/:key` | lead | `title` and `pages` |
| `GET R/scope` | member | All four lists |
| `PATCH R/pages/:key/findings`, `R/components/:key/findings` | auditor, lead | `findings`, each with a `criterion`, an optional `note`, and an `outcome` of `passed`, `failed`, `not_applicable`, or `untested` to withdraw it. An untested check can't have a note |
| `GET` the same two | member | The part's outcome on each criterion. A carried finding has `tested_in`, the round in which it was made |
| `POST R/carry` | lead | `changed`, a list of parts. Carries the last round's passes forward, and returns how many findings are `carried` |
| `GET R/retest` | member | Each check that has no finding and failed when it was last made, with `failed_in` and that failure's `note` |
| `GET R/rollup` | member | The number of defects, and a verdict on each criterion, journey and page. The whole and each of those says how many of its checks are `carried` |
| `GET R/ranking` | member | The broken components, by the journeys that each repair alone would unblock |
| `GET R/repair-order` | member | Every broken part, each the most useful once those before it are repaired. An optional `?skip=` leaves parts out |
| `GET A/progress?from=1&to=2` | member | What was fixed, still fails or has regressed, and each round's failures that weren't checked in the other |
| `GET /healthz` | anyone | 200 when the server is ready |

To leave out parts that you can't repair, ask for `R/repair-order?skip=component:chat,page:news`. `skip` has
up to 50 entries, with commas between them, and each is `component:` or `page:` and then a key. Any other form
gets 400, and a part that isn't in the round gets 400 `unknown_key`. Skipping a page skips only its own
content. Nothing is saved, and an empty `skip` is the same as none. The reply gains `skipped`, which has each
of those parts that has a defect, with components first:

```json
{"fixes":[],"skipped":[{"part":{"kind":"component","key":"chat"},"criteria":["c","d"]}]}
```

A skipped part is still broken. So a journey that it blocks stays in `still_blocked`, and doesn't draw repairs
ahead of a journey that you can clear. That can put the other fixes in a new order.

Progress matches checks by their keys, so a page is the same page whatever its `url`. Keep an item's key to
compare it, and never reuse one for something else. A check that failed in the later round and wasn't made in
the earlier is in `failing_only_after`. It's counted in `only_after`, and not in `defects_after`. A defect that
moves to another part, as when a page's form is entered as a component, shows both in `fixed` and in
that list.

A check that failed in the earlier round and wasn't made in the later is in `failing_only_before`, whether or
not it's still in the scope. It's counted in `only_before`, and not in `defects_before`. This list doesn't
tell whether those defects were repaired, only that the later round didn't check them.

A carry gives each check that has no finding the one from the round just before, if that was `passed` or
`not_applicable`. It leaves out the parts in `changed`, and any page whose `url` or set of `components`
differs from that round's. Naming a component doesn't change the pages that show it. Each carry replaces
the round's last one, and recording on a check replaces its carried finding. Progress treats a carried
finding as untested, and the other reports treat it like any other.

Once a check has been recorded as failed, no carry in that round gives it a finding. That holds even if the
failure is withdrawn, or its part or criterion is deleted and entered again. To pass, it has to be tested.

The lists of audits, members, rounds and retests come in pages: pass a reply's `next` as `?after=`. A write
to an audit that's repeated with the same `Idempotency-Key` header is done once. If it was saved, the repeat
gets the first reply or 409 `already_done`, even once the round is closed or its sender has lost their role.

A round holds up to 200 criteria, 100 components, 500 pages, and 200 journeys of up to 100 pages. At
that size a report takes one to five seconds. A carry takes about 10, or 40 if every note is as long as
it can be. A server makes four reports, carries or pages of a retest list at a time, and at most two for
one account. The others wait, and get 503 if their turn hasn't come in 30 seconds.

An audit's other writes, including its other carries, wait for a carry and are then done. They hold up no
other audit, however many there are. A write that isn't done within five minutes gets 503, so send it again
with the same `Idempotency-Key`. It can get that 503 sooner if the server is out of room for waiting requests,
which takes about 1,500 of them on a server with 512 MiB. If the carry is on another copy of the server,
the writes that wait for it share one of this copy's 16 connections, and at most one of its four turns.

When you upgrade, stop the older release first. One that had no carrying would count carried findings as
made, and one that kept no record of withdrawn failures would carry passes over them. So neither will start
again on this database. A failure that was replaced or withdrawn before the upgrade doesn't stop a carry.

## Known limits
- A carry takes an empty `Idempotency-Key` as a real key, where an audit's other writes get 400 `odd_key`.
- A second carry forgets the first one's `changed`. Name every changed part each time, or its old passes
  come back.
- Until it's retested, a defect from an earlier round is on the retest list, and not in the rollup or the
  repair order. So an empty repair order in a new round doesn't mean that the site was repaired.
- An unknown name in a query, such as `Skip` for `skip`, is ignored without an error.
- At the largest scope, a retest list of 12,000 defects can take two minutes to read.

## What's proved
These hold for any rows that were read for a round. The numbers are those of the rules in NOTES.md.
Except in progress, a carried finding counts as tested, so a pass may rest on an earlier round's work.

Verdicts and the rollup:
- The reports are worked out from all of those rows, and nothing else. Each page has its own content
  and every component entered for it, and each journey has all of its pages. (1, 2)
- A journey passes exactly when it has pages and each of them passes. A page passes exactly when
  every check on each of its parts passed or doesn't apply, and the checklist isn't empty. (1)
- No page, journey or criterion passes while one of its checks is untested. Behind a journey's pass
  is a saved finding on every criterion, for each of its pages and their components. (2)
- The rollup has a line for each criterion, journey and page, with exact counts and lists. Each defect
  is listed once under its criterion and counted once in the total, whichever pages show it. (3)
- Each `carried` in the rollup is exact, and counts a check once however many of the pages show it.

The ranking and the repair order:
- The ranking has each broken component once, and nothing else, in order of how many journeys each
  would unblock.
- The repair order has each broken part once, and nothing else. A part that you skip is in `skipped`, with
  its failed criteria, and the rest are in `fixes`. (13)
- Each fix unblocks at least as many journeys as any other that's left and isn't skipped. (4)
- A journey that a fix `unblocks` was failing, and passes once that fix and those before it are made. So
  it has no defect in a skipped part. (4)
- From any point in the repair order, the next journey to lose its last known defect does so after the
  fewest repairs possible, without repairing a skipped part. (4)
- A fix's `criteria`, `pages_affected`, `unblocks`, `leaves_untested` and `still_blocked` are exact,
  in the ranking and in the repair order. (4)

Progress:
- It compares exactly the checks that were made in both rounds, and its numbers add up. (5)
- `only_before` and `only_after` count the checks that were made in just one of the rounds.
  `failing_only_before` and `failing_only_after` list exactly the failures among them. (5)
- Each defect of the earlier round is in `fixed`, `no_longer_applies`, `still_failing` or
  `failing_only_before`, just once, and nothing else is. (8)
- Each defect of the later round is in `still_failing`, `regressed` or `failing_only_after`, just once,
  and nothing else is. (8)
- It's the same whatever is carried into either round, so long as the recorded findings are the
  same. That a carry leaves those alone is only tested. (11)

It's also proved that a carry, and each of the reports above, waits for a turn before its slow work. The proof
doesn't cover the retest list, or the limit of four turns at a time. Nor does it say that one audit can't hold
up another.

### Where the proofs stop
They begin at the rows that the SQL returned, and end once a report has been worked out. They don't cover
saving or selecting the rows, which round is read, reading `skip`, or writing the JSON. They rely on the
database's keys: no item is in a round twice, a check has at most one finding, and each row names only
what's in its round. They say what a report holds if it's made, and not that it's made in time.

The repair order has one more step, which puts `fixes` and `skipped` into one reply. Of that step, it's proved
that each broken part is in the right list, once. That it keeps the order and the fields is only tested.

"Most useful" is proved in just two senses: how many journeys a fix unblocks, and how soon the next journey
loses its last known defect. That journey may still have untested checks, so it needn't be the one that could
pass soonest. How other ties are broken is only tested.

## What's checked at run time
The database refuses to commit a write that would break one of these, whichever route sent it:
- A closed round never changes: neither its dates, nor its scope, nor its findings. (6)
- An audit has a lead, and at most one open round.
- A check has at most one finding, and a finding, page or journey names only what's in its round.
- A carried finding is never a failure, and its `tested_in` is an earlier round. (10)

## What's only tested
- All that's outside the proofs, from a request to its report. The server's reports are compared with
  a slow model, on generated audits whose criteria, components and pages come and go between rounds.
- How ties between repairs are broken, beyond what rule 4 needs. The model checks that too.
- Reading `skip`, refusing a bad one, and that skipping changes no later reply. The model skips parts
  too. (14)
- Which findings are carried or dropped, and what's on the retest list. The model checks carries and the
  list too. On generated orders of recording, carrying and closing, a carried finding is always the last
  one made, progress and recorded findings are left alone, and no defect leaves the list early. (10 to 12)
- That following the retest list's `next` misses no defect that stays on it, with generated edits between pages.
- That a carry leaves out a check that has failed in this round. Every order of three outcomes and a
  withdrawal is tried, with its part or criterion entered again, and the model withdraws failures too. (10)
- That a finding is read back with its note, or else is refused.
- That every route that writes to a round refuses a closed one, and that a write that races the closing
  is in the round or refused. The database's rules are tried on every table of a round's rows. (6)
- Who may see and change what. Every route of an audit is tried in each role, from another audit, and
  as an admin who isn't a member. Every route of the accounts is tried as a non-admin. One lead's
  replies are compared with and without another lead's audit, to catch a leak. (7)
- That only `admin` replaces another's token or makes an admin. Every route is tried as a client, a
  consultant and another admin, and the stored accounts are compared after each request. (9)
- That every route refuses a token that was ended while the request was on its way. (7)
- That a repeat of a saved write is told so and changes nothing, on every route of an audit: after the close,
  after its sender is demoted or removed, and during a carry.
- That writes that wait for a carry hold up no other audit. Every route that writes is sent many times at
  once, in each role, behind a carry that's made to last. (15)
- The largest round, on the built server, and that one client's many reports on it don't hold up another
  audit. `slow/largest_compare_and_carry.sh` adds a second round, compares the two, and carries the second into a
  third while other writes wait, which `stet test` doesn't.

The tests of every route or table find those for themselves, so they cover any that's added later.
