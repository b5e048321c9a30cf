// After a client's repairs, a round carries the last one's passes forward, and retests the rest.
import error
import json { Json }
import sql { Row }
import server/db { Page, Tx }
import server/http
import server/owned
import server/row
import server/verbs { Verbs }
import ./access { Member, Planner, Reader }
import ./reports
import ./round { Kind, Part }
import ./scope { Scope }
import ./writes
import ./turns

pub fn add_routes(edit router: http.Router<access.Bearer>) {
  // `changed` can name every part many times, and the notes to copy can come to a gigabyte.
  router.with(http.Options { max_body: 1_000_000, cpu: 2s }, group => {
    writes.slow_change(edit group, "POST /audits/:audit/rounds/:round/carry", carry)
  })

  router.with(http.Options { time_limit: 60s }, group => {
    group.read("GET /audits/:audit/rounds/:round/retest", list_retests)
  })
}

// ## Carrying

// `changed` is required, since leaving it out by mistake would pass parts that need testing afresh.
data Changes is Json { changed: List<Part> }
data Carried { carried: Int }
Carried is Json { is_saved = true }

fn carry(planner: Planner, edit tx: Tx, changes: Changes) -> Carried {
  reader = planner.reader
  previous = reader.previous()
    else fail error.conflict("Round 1 has no round to carry from.", code: "first_round")

  now = scope.show_scope(reader, edit tx)
  scope.check_known("changed", changes.changed, now.parts())
  pages = unchanged_pages(scope.show_scope(previous, edit tx), now, changes.changed)
  components = now.components
    .map(component => component.key)
    .filter(key => not changes.changed.has(Part { kind: :component, key }))
  criteria = now.criteria.map(criterion => criterion.key)

  // After the delete, a check can only conflict with a finding that was recorded in this round.
  // Each past failure is looked up by its key, since `not exists` would be planned as a join (see
  // `open_defects`).
  tx.execute("delete from {planner.carried_findings()}")
  tx.execute("""
    insert into {planner.carried_findings()}
      (round, kind, part, criterion, outcome, note, recorded_by, recorded_at, tested_in)
    select {reader.number}, kind, part, criterion, outcome, note, recorded_by, recorded_at,
      coalesce(tested_in, round)
    from {previous.findings()}
    where outcome <> 'failed' and criterion = any({criteria})
      and case kind when 'page' then part = any({pages}) else part = any({components}) end
      and (
        select 1 from {reader.past_failures()}
        where (past_failure.kind, past_failure.part, past_failure.criterion)
          = (finding.kind, finding.part, finding.criterion)
      ) is null
    on conflict (audit_id, round, kind, part, criterion) do nothing
    """)
  Carried {
    carried: row.required(tx.one<Int>("select count(*) from {planner.carried_findings()}")),
  }
}

// The keys of the pages whose own content may take its findings from the round before.
fn unchanged_pages(before: Scope, now: Scope, changed: [Part]) -> List<Text> {
  now.pages
    .filter(page => not changed.has(Part { kind: :page, key: page.key }))
    .filter(page => before.pages.any(earlier => {
      earlier.key == page.key and earlier.is_unchanged_by(page.url, page.components)
    }))
    .map(page => page.key)
}

// ## The retest list

data Retest is Json { part: Part, criterion: Text, failed_in: Int, note: Text }

// Each page of the list reads all of the audit's findings, so it takes a turn as a report does.
fn list_retests(member: Member, round: Int, paging: owned.Wanted<100>) -> Page<Retest> {
  page = turns.with_turn(() => db.snapshot(tx => {
    reader = member.admit_again(edit tx).reader(edit tx, round)
    tx.page<Defect>(open_defects(reader), "kind, part_place, criterion_place", paging.page())
  }))

  Page {
    items: page.items.map(defect => Retest {
      part: Part { kind: defect.kind, key: defect.part },
      criterion: defect.criterion,
      failed_in: defect.failed_in,
      note: defect.note,
    }),
    next: page.next,
  }
}

data Defect is Row {
  kind: Kind,
  part: Text,
  criterion: Text,
  failed_in: Int,
  note: Text,
  part_place: Int,
  criterion_place: Int,
}

// The checks in the round's scope whose latest finding is a failure from an earlier round. A
// carried finding repeats the last one that was made, so it needs no case of its own.
// - A page's `next` shows its places. They're ranks, since a `position` would tell how much other
//   audits have entered. Earlier rounds and vacancies count too, and a new item comes last, so an
//   item's rank never changes during a round.
// - The places are looked up in JSON objects, and not joined. Postgres has no statistics on a new
//   round, so it would plan a join as a loop over every pair of rows.
fn open_defects(reader: Reader) -> sql.Rows<Defect> {
  """
    select kind, part, criterion, failed_in, part_place, criterion_place, (
      select note from {reader.findings_so_far()}
      where (finding.round, finding.kind, finding.part, finding.criterion)
        = (defect.failed_in, defect.kind, defect.part, defect.criterion)
    ) as note
    from (
      select kind, part, criterion, max(round) as failed_in,
        ((
          select jsonb_object_agg(kind || '/' || key, place) from (
            select round, kind, key, dense_rank() over (order by position) as place
            from (
              select round, kind, key, position from {reader.parts_so_far()}
              union all select null, null, null, position from {reader.vacancies()} where list = 'part'
            ) entered
          ) ranked where round = {reader.number}
        ) -> (kind || '/' || part))::bigint as part_place,
        ((
          select jsonb_object_agg(key, place) from (
            select round, key, dense_rank() over (order by position) as place
            from (
              select round, key, position from {reader.criteria_so_far()}
              union all select null, null, position from {reader.vacancies()} where list = 'criterion'
            ) entered
          ) ranked where round = {reader.number}
        ) -> criterion)::bigint as criterion_place
      from {reader.findings_so_far()}
      group by kind, part, criterion
      having max(round) < {reader.number} and max(round) = max(round) filter (where outcome = 'failed')
    ) defect
    where part_place is not null and criterion_place is not null
    """
}
