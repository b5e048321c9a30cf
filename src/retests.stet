// After a client's repairs, a round carries the last one's passes forward, and retests the rest.
import error
import json { Json }
import server/db { Tx }
import server/http
import server/row
import server/verbs { Verbs }
import ./access { Planner }
import ./round { Part }
import ./scope { Scope }

pub fn add_routes(edit router: http.Router<access.Bearer>) {
  // `changed` can name every part many times, and the notes to copy can come to a gigabyte.
  router.with(http.Options { max_body: 1_000_000, cpu: 2s, time_limit: 5m }, group => {
    group.change("POST /audits/:audit/rounds/:round/carry", carry)
  })
}

// ## Carrying

// `changed` is required, since leaving it out by mistake would pass parts that need testing afresh.
data Changes is Json { changed: List<Part> }
data Carried is Json { carried: Int }

fn carry(planner: Planner, edit tx: Tx, changes: Changes) -> Carried {
  reader = planner.reader
  previous = reader.previous()
    else fail error.conflict("Round 1 has no round to carry from.", code: "first_round")

  now = scope.show_scope(reader, edit tx)
  scope.check_known("changed", changes.changed, now.parts())
  pages = unchanged_pages(scope.show_scope(previous, edit tx), now, changes.changed)
  components = now.components
    .map(component => component.key)
    .filter(key => not changes.changed.has(Part { kind: :component, key }))
  criteria = now.criteria.map(criterion => criterion.key)

  // After the delete, a check can only conflict with a finding that was recorded in this round.
  tx.execute("delete from {planner.carried_findings()}")
  tx.execute("""
    insert into {planner.carried_findings()}
      (round, kind, part, criterion, outcome, note, recorded_by, recorded_at, tested_in)
    select {reader.number}, kind, part, criterion, outcome, note, recorded_by, recorded_at,
      coalesce(tested_in, round)
    from {previous.findings()}
    where outcome <> 'failed' and criterion = any({criteria})
      and case kind when 'page' then part = any({pages}) else part = any({components}) end
    on conflict (audit_id, round, kind, part, criterion) do nothing
    """)
  Carried {
    carried: row.required(tx.one<Int>("select count(*) from {planner.carried_findings()}")),
  }
}

// The keys of the pages whose own content may take its findings from the round before.
fn unchanged_pages(before: Scope, now: Scope, changed: [Part]) -> List<Text> {
  now.pages
    .filter(page => not changed.has(Part { kind: :page, key: page.key }))
    .filter(page => before.pages.any(earlier => {
      earlier.key == page.key and earlier.is_unchanged_by(page.url, page.components)
    }))
    .map(page => page.key)
}
