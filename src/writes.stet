// An audit's writes take turns by its lock in the database, which a carry holds for seconds. Each
// write that waited there would hold one of the connections that all audits share. So they wait
// here, in a line for each audit, and only the first has a connection.
import error
import type_parts
import server/db { Tx }
import server/http { Call, Input }
import server/marks
import server/repeats
import server/row_ids
import server/slots
import server/verbs { Caller, Outcome }
import ./access { Bearer }

type Router = http.Router<Bearer>

// As long as a carry may take. It covers a write's waits and its work.
pub const time_limit = 5m

// Like `router.change`, for a route of an audit. A request joins the line once its body has
// arrived, so a slow upload holds nobody up.
pub fn change<W: Caller<Bearer>, A: record of Input, O: row_ids.Searchable + Outcome of db.Recorded>(
  edit router: Router,
  route: Route<W, A>,
  handler: pure fn(W, edit Tx, ..A) -> O fails error.Error allowing marks.InTx,
) {
  from handler

  router.with(
    http.Options { time_limit },
    group => group.writes(
      route.planned,
      call => {
        key = repeats.key_sent(call)
        when_first<W>(
          call,
          key,
          () => verbs.change_once<Router, W, A, O>(call, key, :optional, (caller, tx) => {
            handler(caller, edit tx, ..call.inputs<A>())
          }),
        )
      },
      before_body: call => admit_before_body<W>(call),
    ),
  )
}

// Like `router.write`, for a handler that does its own waiting, and keeps its own keys. It's
// given the key that `key_of` makes for the request.
pub fn write<W: Caller<Bearer>, A: record of Input, R: http.Reply>(
  edit router: Router,
  route: Route<W, A>,
  key_of: fn(Call<W.By>) -> repeats.Key? fails error.Error,
  handler: concurrent fn(W, repeats.Key?, ..A) -> R fails error.Error,
) {
  from key_of, handler

  router.with(
    http.Options { time_limit },
    group => group.writes(
      route.planned,
      call => {
        key = key_of(call)
        unless_saved(key, () => handler(admit<W>(call), key, ..call.inputs<A>()).respond())
      },
      before_body: call => admit_before_body<W>(call),
    ),
  )
}

// Only a caller who may make the write joins the line. Most writes find it empty, and leave that
// check to their transaction, which makes it anyway.
fn when_first<W: Caller<Bearer>>(
  call: Call<W.By>,
  key: repeats.Key?,
  save: fn() -> http.Response fails error.Error,
) -> http.Response {
  audit = call.sent().param("audit")
  if slots.run_when_free(line_of(audit), () => 1, 0s, save) is some(response) { return response }

  unless_saved(key, () => _ = admit<W>(call))
  in_line(audit, save)
}

// Runs `write` once the audit's earlier writes on this server are done.
pub fn in_line<R: Owned>(audit: Str, write: fn() -> R fails error.Error) -> R {
  one_at_a_time(line_of(audit), write)
}

fn line_of(audit: Str) -> Text { "writes {audit}" }

// Runs `work` once all that's ahead of it in the line of that name is done.
pub fn one_at_a_time<R>(line: Str, work: fn() -> R fails error.Error) -> R {
  slots.run_when_free(line, () => 1, time_limit, work)
    else fail error.unavailable("The audit's other writes took too long.", code: "busy")
}

// A write that was saved mustn't look refused because its round has since closed, or its sender has
// lost their place. So a repeat that `attempt` refuses gets `already_done`, as in `change_once`.
fn unless_saved<R: Owned>(key: repeats.Key?, attempt: fn() -> R fails error.Error) -> R {
  attempt() catch refusal {
    if key is none or refusal.status is not (403 | 404 | 409) { fail refusal }
    if not db.transaction(tx => tx.claim_key(key) is :same(_)) { fail refusal }
    fail error.conflict("That write was already done.", code: "already_done")
  }
}

// A large body isn't read for a caller who'd be refused. But only the body tells a repeat from
// another request, so one that has a key is let through for now.
fn admit_before_body<W: Caller<Bearer>>(call: Call<W.By>) {
  if call.request.header("idempotency-key") is none { _ = admit<W>(call) }
}

// This takes no lock, so it doesn't wait for a carry.
fn admit<W: Caller<Bearer>>(call: Call<W.By>) -> W {
  W.Tx.by_itself(tx => W.admit(call.verified(), call.inputs<W.Given>(), edit tx))
}

// A method and a path, as in "PUT /audits/:audit/members/:name".
pub type Route<W: Caller<Bearer>, A> { planned: read http.Planned<http.Writes, W.By> }

pub Route<W: Caller<Bearer>, A: record of Input> is FromLiteral<()> {
  fn plan(pieces: [Str], _known: [type_parts.Nothing?]) -> http.Planned<http.Writes, W.By>
      fails type_parts.Refused {
    http.plan<http.Writes, Bearer, W.By>(
      pieces[0],
      W.checks,
      http.taken_by<A>,
      http.taken_by<W.Given>,
    )
  }

  fn fill(plan: http.Planned<http.Writes, W.By>, .._holes: ()) -> Route<W, A> {
    Route { planned: plan }
  }
}
