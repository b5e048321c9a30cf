// After a client's repairs, a round carries the last one's passes forward, so that only the rest
// needs testing again.
import error
import json { Json }
import server/db { Tx }
import server/http
import server/row
import ./access { Planner }
import ./round { Part }
import ./scope { Scope }
import ./writes

pub fn add_routes(edit router: http.Router<access.Bearer>) {
  // `changed` can name every part many times, and the notes to copy can come to a gigabyte.
  router.with(http.Options { max_body: 1_000_000, cpu: 2s }, group => {
    writes.slow_change(edit group, "POST /audits/:audit/rounds/:round/carry", carry)
  })
}

// `changed` is required, since leaving it out by mistake would pass parts that need testing afresh.
data CarryRequest is Json { changed: List<Part> }
data Carried { carried: Int }
Carried is Json { is_saved = true }

fn carry(planner: Planner, edit tx: Tx, request: CarryRequest) -> Carried {
  reader = planner.reader
  previous = reader.previous()
    else fail error.conflict("Round 1 has no round to carry from.", code: "first_round")

  now = scope.show_scope(reader, edit tx)
  scope.check_known("changed", request.changed, now.parts())
  pages = unchanged_pages(scope.show_scope(previous, edit tx), now, request.changed)
  components = now.components
    .map(component => component.key)
    .filter(key => not request.changed.has(Part { kind: :component, key }))
  criteria = now.criteria.map(criterion => criterion.key)

  // After the delete, a check can only conflict with a finding that was recorded in this round.
  // Each past failure is looked up by its key. Postgres has no statistics on a new round, so it
  // would plan `not exists` as a join that loops over every pair of rows.
  tx.execute("delete from {planner.carried_findings()}")
  tx.execute("""
    insert into {planner.carried_findings()}
      (round, kind, part, criterion, outcome, note, recorded_by, recorded_at, tested_in)
    select {reader.number}, kind, part, criterion, outcome, note, recorded_by, recorded_at,
      coalesce(tested_in, round)
    from {previous.findings()}
    where outcome <> 'failed' and criterion = any({criteria})
      and case kind when 'page' then part = any({pages}) else part = any({components}) end
      and (
        select 1 from {reader.past_failures()}
        where (past_failure.kind, past_failure.part, past_failure.criterion)
          = (finding.kind, finding.part, finding.criterion)
      ) is null
    on conflict (audit_id, round, kind, part, criterion) do nothing
    """)
  Carried {
    carried: row.required(tx.one<Int>("select count(*) from {planner.carried_findings()}")),
  }
}

// The keys of the pages whose own content may take its findings from the round before.
fn unchanged_pages(before: Scope, now: Scope, changed: [Part]) -> List<Text> {
  now.pages
    .filter(page => not changed.has(Part { kind: :page, key: page.key }))
    .filter(page => before.pages.any(earlier => {
      earlier.key == page.key and earlier.is_unchanged_by(page.url, page.components)
    }))
    .map(page => page.key)
}
