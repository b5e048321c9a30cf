// Auditors record what they find, one page or component at a time.
import error
import json { Json }
import sql { Row }
import server/db { Tx }
import server/http
import server/verbs { Verbs }
import ./access { Reader, Recorder }
import ./names { Note, Slug }
import ./round { Kind, Outcome, Part }
import ./scope
import ./writes

pub fn add_routes(edit router: http.Router<access.Bearer>) {
  router.query("GET /audits/:audit/rounds/:round/pages/:key/findings", show_page)
  router.query("GET /audits/:audit/rounds/:round/components/:key/findings", show_component)

  // This fits the longest note on every criterion, with each character escaped.
  router.with(http.Options { max_body: 5_000_000 }, group => {
    writes.change(edit group, "PATCH /audits/:audit/rounds/:round/pages/:key/findings", record_page)
    writes.change(
      edit group,
      "PATCH /audits/:audit/rounds/:round/components/:key/findings",
      record_component,
    )
  })
}

fn check_exists(reader: Reader, edit tx: Tx, part: Part) {
  _ = error.found(
    tx.one<Int>("select 1 from {reader.parts()} where kind = {part.kind} and key = {part.key}")
  )
}

// ## Reading

data Line is Json, Row {
  criterion: Text,
  outcome: Outcome,
  note: Text?,
  recorded_by: Text?,
  recorded_at: Moment?,
  tested_in: Int?,  // the round in which a carried finding was made
}

// A line for each criterion of the checklist, so that it also shows what's left to test.
data Worksheet is Json { findings: List<Line> }

fn show_page(reader: Reader, edit tx: Tx, key: Slug) -> Worksheet {
  show(reader, edit tx, Part { kind: :page, key })
}

fn show_component(reader: Reader, edit tx: Tx, key: Slug) -> Worksheet {
  show(reader, edit tx, Part { kind: :component, key })
}

fn show(reader: Reader, edit tx: Tx, part: Part) -> Worksheet {
  check_exists(reader, edit tx, part)
  Worksheet {
    findings: tx.all<Line>("""
      select criterion.key as criterion, coalesce(outcome, 'untested') as outcome,
        note, recorded_by, recorded_at, tested_in
      from {reader.criteria()} left join {reader.findings()}
        on finding.criterion = criterion.key and kind = {part.kind} and part = {part.key}
      order by position
      """),
  }
}

// ## Recording

// An untested check has no row, so there's nowhere to keep a note on it.
data NewFinding is Json { criterion: Slug, outcome: Outcome, note: Note = "" }
  where outcome is not :untested or note.is_empty(), "an untested check can't have a note"

type NewFindings = List<NewFinding> where it.size <= scope.max_criteria
data RecordRequest is Json { findings: NewFindings }

data Recorded is Row {
  round: Int,
  kind: Kind,
  part: Text,
  criterion: Text,
  outcome: Outcome,
  note: Text,
  recorded_by: Text,
}

data Replaced is Row { criterion: Text, outcome: Outcome }

fn record_page(recorder: Recorder, edit tx: Tx, key: Slug, request: RecordRequest) {
  record(recorder, edit tx, Part { kind: :page, key }, request.findings)
}

fn record_component(recorder: Recorder, edit tx: Tx, key: Slug, request: RecordRequest) {
  record(recorder, edit tx, Part { kind: :component, key }, request.findings)
}

// Replaces the findings on the criteria that are named. An untested check has no row, so recording
// that withdraws a finding.
fn record(recorder: Recorder, edit tx: Tx, part: Part, findings: [NewFinding]) {
  reader = recorder.reader
  check_exists(reader, edit tx, part)
  criteria = findings.map(finding => finding.criterion)
  scope.check_known<Text>("findings", criteria, tx.all<Text>("select key from {reader.criteria()}"))
  if Set.of(criteria).size < criteria.size {
    fail error.with_field(error.bad_request("A criterion is named twice."), "findings")
  }

  replaced = tx.execute_all<Replaced>("""
    delete from {recorder.findings()}
    where kind = {part.kind} and part = {part.key} and criterion = any({criteria})
    returning criterion, outcome
    """)

  // A carry has to know that a check has failed in this round, even once that finding is gone.
  failed = replaced.filter(gone => gone.outcome is :failed).map(gone => gone.criterion)
  if not failed.is_empty() {
    tx.execute("""
      insert into {recorder.past_failures()} (round, kind, part, criterion)
      select {reader.number}, {part.kind}, {part.key}, unnest({failed}::text[])
      on conflict (audit_id, round, kind, part, criterion) do nothing
      """)
  }

  rows = findings.filter(new => new.outcome is not :untested).map(new => Recorded {
    round: reader.number,
    kind: part.kind,
    part: part.key,
    criterion: new.criterion,
    outcome: new.outcome,
    note: new.note,
    recorded_by: recorder.name,
  })

  _ = tx.insert_all(recorder.findings(), rows)
}
