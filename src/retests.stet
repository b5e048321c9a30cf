// The retest list, which has the defects of earlier rounds that this one hasn't checked again.
import json { Json }
import sql { Row }
import server/db { Page }
import server/http
import server/owned
import server/verbs { Verbs }
import ./access { Member, Reader }
import ./entry_order
import ./round { Kind, Part }
import ./turns

pub fn add_routes(edit router: http.Router<access.Bearer>) {
  router.with(http.Options { time_limit: 60s }, group => {
    group.read("GET /audits/:audit/rounds/:round/retest", list_retests)
  })
}

data Retest is Json { part: Part, criterion: Text, failed_in: Int, note: Text }

// Each page of the list reads all of the audit's findings, so it takes a turn as a report does.
fn list_retests(member: Member, round: Int, paging: owned.Wanted<100>) -> Page<Retest> {
  page = turns.with_turn(() => db.snapshot(tx => {
    reader = member.admit_again(edit tx).reader(edit tx, round)
    tx.page<Defect>(open_defects(reader), "kind, part_place, criterion_place", paging.page())
  }))

  Page {
    items: page.items.map(defect => Retest {
      part: Part { kind: defect.kind, key: defect.part },
      criterion: defect.criterion,
      failed_in: defect.failed_in,
      note: defect.note,
    }),
    next: page.next,
  }
}

// A page's `next` depends on the names of the columns that it's sorted by.
data Defect is Row {
  kind: Kind,
  part: Text,
  criterion: Text,
  failed_in: Int,
  note: Text,
  part_place: Int,
  criterion_place: Int,
}

// The unretested failures whose checks are in the round's scope, which are those that have places.
// The places and the note are looked up, and not joined. Postgres has no statistics on a new round,
// so it would plan a join as a loop over every pair of rows.
fn open_defects(reader: Reader) -> sql.Rows<Defect> {
  placed: sql.Rows<Defect> = """
    select kind, part, criterion, failed_in,
      ((select by_name from {entry_order.part_places(reader)}) -> (kind || '/' || part))::bigint
        as part_place,
      ((select by_name from {entry_order.criterion_places(reader)}) -> criterion)::bigint
        as criterion_place,
      (
        select note from {reader.findings_so_far()}
        where (finding.round, finding.kind, finding.part, finding.criterion)
          = (failure.failed_in, failure.kind, failure.part, failure.criterion)
      ) as note
    from (select * from {unretested_failures(reader)}) failure
    """

  placed.where("part_place is not null and criterion_place is not null")
}

data Failure is Row { kind: Kind, part: Text, criterion: Text, failed_in: Int }

// The checks whose latest finding is a failure from an earlier round. A carried finding repeats the
// last one that was made, so it needs no case of its own.
fn unretested_failures(reader: Reader) -> sql.Rows<Failure> {
  """
    select kind, part, criterion, max(round) as failed_in
    from {reader.findings_so_far()}
    group by kind, part, criterion
    having max(round) < {reader.number} and max(round) = max(round) filter (where outcome = 'failed')
    """
}
