// The way of a write to an audit: what it waits for, and when it's refused.
//
// An audit's writes go one at a time by its lock in the database, which a carry holds for seconds.
// Each write that waited there would hold one of the connections that all audits share. So they
// wait here, in a line for each audit, and only the first has a connection. A write:
// 1. Waits for its body before it joins any line, so that a slow upload holds nobody up.
// 2. Is admitted with no lock, so that a caller who may not write is refused without waiting.
//    Unless it has an `Idempotency-Key`, that's also done ahead of step 1.
// 3. If it's slow, waits for the audit's other slow writes, and then for one of the server's turns.
// 4. Waits for the audit's earlier writes.
// 5. Is admitted again under the lock, since its caller or its round may have changed meanwhile,
//    and is saved in that transaction.
//
// Admitting refuses an ended token with 401, a stranger with 404, the wrong role with 403 and a
// closed round with 409. A wait that runs out gets 503. The handler's own refusals come last.
//
// A write that repeats an `Idempotency-Key` is done once. If the first was saved, step 5 gives its
// reply again, and a repeat that would be refused with 403, 404 or 409 gets `already_done` instead.
import error
import json { Json }
import type_parts
import server/db { Tx }
import server/http { Call, Input, SignedIn }
import server/marks
import server/repeats
import server/row_ids
import server/slots
import server/verbs { Caller, Outcome }
import ./access { Bearer, InRound, Planner }
import ./turns

type Router = http.Router<Bearer>

// As long as a carry may take. It covers a write's waits and its work.
const time_limit = 5m

// ## Adding a route

// Like `router.change`, for a route of an audit.
pub fn change<W: Caller<Bearer>, A: record of Input, O: row_ids.Searchable + Outcome of db.Recorded>(
  edit router: Router,
  route: Route<W, A>,
  handler: pure fn(W, edit Tx, ..A) -> O fails error.Error allowing marks.InTx,
) {
  from handler

  add_route<W, A>(edit router, route, call => {
    key = repeats.key_sent(call)
    admit_and_wait<W>(call, key, () => {
      verbs.change_once<Router, W, A, O>(call, key, :optional, (caller, tx) => {
        handler(caller, edit tx, ..call.inputs<A>())
      })
    })
  })
}

// What a slow write reads from its request, apart from its caller.
pub data WithBody<Body> { body: Body }

// Like `change`, for a lead's write to a round that takes seconds, as a carry does.
pub fn slow_change<Body: Json + Input + Owned, Reply: Json + http.Reply + Owned>(
  edit router: Router,
  route: Route<Planner, WithBody<Body>>,
  handler: pure fn(Planner, edit Tx, Body) -> Reply fails error.Error allowing marks.InTx,
) {
  from handler

  add_route<Planner, WithBody<Body>>(edit router, route, call => {
    key = key_of_slow_write<Body>(call)
    unless_already_done(key, () => {
      _ = admit_without_lock<Planner>(call)
      inputs = call.inputs<WithBody<Body>>()
      reply = wait_as_slow_write(audit_of(call), () => db.transaction(tx => {
        planner = Planner.admit(call.verified(), call.inputs<InRound>(), edit tx)
        save_once(edit tx, key, same => handler(planner, edit same, inputs.body))
      }))

      reply.respond()
    })
  })
}

fn add_route<W: Caller<Bearer>, A>(
  edit router: Router,
  route: Route<W, A>,
  respond: concurrent fn(Call<W.By>) -> http.Response fails error.Error,
) {
  from respond

  router.with(http.Options { time_limit }, group => {
    group.writes(route.planned, respond, before_body: call => admit_before_body<W>(call))
  })
}

// ## Admitting

// This doesn't wait for a carry, so what it checks may not be true by the time of the write.
fn admit_without_lock<W: Caller<Bearer>>(call: Call<W.By>) -> W {
  W.Tx.by_itself(tx => W.admit(call.verified(), call.inputs<W.Given>(), edit tx))
}

// A large body isn't read for a caller who'd be refused. But only the body tells a repeat from
// another request, so one that has a key is let through for now.
fn admit_before_body<W: Caller<Bearer>>(call: Call<W.By>) {
  if call.request.header("idempotency-key") is none { _ = admit_without_lock<W>(call) }
}

// ## Waiting

// Most writes find the line empty. They skip step 2, since `save` admits them anyway.
fn admit_and_wait<W: Caller<Bearer>>(
  call: Call<W.By>,
  key: repeats.Key?,
  save: fn() -> http.Response fails error.Error,
) -> http.Response {
  line = line_of_writes(audit_of(call))
  if slots.run_when_free(line, () => 1, 0s, save) is some(response) { return response }

  unless_already_done(key, () => _ = admit_without_lock<W>(call))
  wait_in(line, save)
}

// It waits for the audit's other slow writes first, or it would hold a turn that another audit
// could use. It joins the audit's main line last, so that quick writes don't wait for its turn.
fn wait_as_slow_write<R: Owned>(audit: Str, save: fn() -> R fails error.Error) -> R {
  wait_in(line_of_slow_writes(audit), () => {
    turns.with_turn(() => wait_in(line_of_writes(audit), save))
  })
}

// Runs `work` once all that's ahead of it in that line is done. Each server has its own lines.
fn wait_in<R>(line: Str, work: fn() -> R fails error.Error) -> R {
  slots.run_when_free(line, () => 1, time_limit, work)
    else fail error.unavailable("The audit's other writes took too long.", code: "busy")
}

fn line_of_writes(audit: Str) -> Text { "writes {audit}" }
fn line_of_slow_writes(audit: Str) -> Text { "slow writes {audit}" }

fn audit_of<By>(call: Call<By>) -> Str { call.sent().param("audit") }

// ## Repeats
// The library's `key_sent` and `change_once` handle those of a quick write. A slow write's keys are
// kept apart from those, by the next two functions.

// A body that can't be read was never saved. It's refused once the caller has been admitted.
fn key_of_slow_write<Body: Json + Input>(call: Call<SignedIn<Bearer>>) -> repeats.Key? {
  text = try call.request.header("idempotency-key")
  body = call.sent().read<Body>() catch _ { return none }
  repeats.key(call.request, call.by.owner(), text, body)
}

fn save_once<Reply: Json + Owned>(
  edit tx: Tx,
  key: repeats.Key?,
  save: fn(edit Tx) -> Reply fails error.Error,
) -> Reply {
  match tx.once(key, save) {
    :first(reply) | :repeat(reply) => reply
    :different => fail error.conflict("That key was for another request.", code: "key_reused")
    :running => fail repeats.still_running()
  }
}

// A write that was saved mustn't look refused because its round has since closed, or its sender has
// lost their place. So a repeat that `attempt` refuses gets `already_done`, as in `change_once`.
fn unless_already_done<R: Owned>(key: repeats.Key?, attempt: fn() -> R fails error.Error) -> R {
  attempt() catch refusal {
    if key is none or refusal.status is not (403 | 404 | 409) { fail refusal }
    if not db.transaction(tx => tx.claim_key(key) is :same(_)) { fail refusal }
    fail error.conflict("That write was already done.", code: "already_done")
  }
}

// ## A route's text

// A method and a path, as in "PUT /audits/:audit/members/:name".
pub type Route<W: Caller<Bearer>, A> { planned: read http.Planned<http.Writes, W.By> }

pub Route<W: Caller<Bearer>, A: record of Input> is FromLiteral<()> {
  fn plan(pieces: [Str], _known: [type_parts.Nothing?]) -> http.Planned<http.Writes, W.By>
      fails type_parts.Refused {
    http.plan<http.Writes, Bearer, W.By>(
      pieces[0],
      W.checks,
      http.taken_by<A>,
      http.taken_by<W.Given>,
    )
  }

  fn fill(plan: http.Planned<http.Writes, W.By>, .._holes: ()) -> Route<W, A> {
    Route { planned: plan }
  }
}
