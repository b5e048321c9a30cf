// The retest list, which has the defects of earlier rounds that this one hasn't checked again.
import json { Json }
import sql { Row }
import server/db { Page }
import server/http
import server/owned
import server/verbs { Verbs }
import ./access { Member, Reader }
import ./round { Kind, Part }
import ./turns

pub fn add_routes(edit router: http.Router<access.Bearer>) {
  router.with(http.Options { time_limit: 60s }, group => {
    group.read("GET /audits/:audit/rounds/:round/retest", list_retests)
  })
}

data Retest is Json { part: Part, criterion: Text, failed_in: Int, note: Text }

// Each page of the list reads all of the audit's findings, so it takes a turn as a report does.
fn list_retests(member: Member, round: Int, paging: owned.Wanted<100>) -> Page<Retest> {
  page = turns.with_turn(() => db.snapshot(tx => {
    reader = member.admit_again(edit tx).reader(edit tx, round)
    tx.page<Defect>(open_defects(reader), "kind, part_place, criterion_place", paging.page())
  }))

  Page {
    items: page.items.map(defect => Retest {
      part: Part { kind: defect.kind, key: defect.part },
      criterion: defect.criterion,
      failed_in: defect.failed_in,
      note: defect.note,
    }),
    next: page.next,
  }
}

data Defect is Row {
  kind: Kind,
  part: Text,
  criterion: Text,
  failed_in: Int,
  note: Text,
  part_place: Int,
  criterion_place: Int,
}

// The checks in the round's scope whose latest finding is a failure from an earlier round. A
// carried finding repeats the last one that was made, so it needs no case of its own.
// - A page's `next` shows its places. They're ranks, since a `position` would tell how much other
//   audits have entered. Earlier rounds and vacancies count too, and a new item comes last, so an
//   item's rank never changes during a round.
// - The places are looked up in JSON objects, and not joined. Postgres has no statistics on a new
//   round, so it would plan a join as a loop over every pair of rows.
fn open_defects(reader: Reader) -> sql.Rows<Defect> {
  """
    select kind, part, criterion, failed_in, part_place, criterion_place, (
      select note from {reader.findings_so_far()}
      where (finding.round, finding.kind, finding.part, finding.criterion)
        = (defect.failed_in, defect.kind, defect.part, defect.criterion)
    ) as note
    from (
      select kind, part, criterion, max(round) as failed_in,
        ((
          select jsonb_object_agg(kind || '/' || key, place) from (
            select round, kind, key, dense_rank() over (order by position) as place
            from (
              select round, kind, key, position from {reader.parts_so_far()}
              union all select null, null, null, position from {reader.vacancies()} where list = 'part'
            ) entered
          ) ranked where round = {reader.number}
        ) -> (kind || '/' || part))::bigint as part_place,
        ((
          select jsonb_object_agg(key, place) from (
            select round, key, dense_rank() over (order by position) as place
            from (
              select round, key, position from {reader.criteria_so_far()}
              union all select null, null, position from {reader.vacancies()} where list = 'criterion'
            ) entered
          ) ranked where round = {reader.number}
        ) -> criterion)::bigint as criterion_place
      from {reader.findings_so_far()}
      group by kind, part, criterion
      having max(round) < {reader.number} and max(round) = max(round) filter (where outcome = 'failed')
    ) defect
    where part_place is not null and criterion_place is not null
    """
}
