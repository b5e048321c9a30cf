// An audit goes in rounds, which are numbered from 1. Only the latest can be open.
import error
import json { Json }
import sql { Row }
import server/db { Page, Tx }
import server/http { Created }
import server/owned
import server/verbs { Verbs }
import ./access { Lead, Member, Planner }
import ./scope
import ./writes

pub fn add_routes(edit router: http.Router<access.Bearer>) {
  router.query("GET /audits/:audit/rounds", list_rounds)
  writes.change(edit router, "POST /audits/:audit/rounds", start_round)
  writes.change(edit router, "POST /audits/:audit/rounds/:round/close", close_round)
}

data Dates is Row { number: Int, started_at: Moment, closed_at: Moment? }
Dates is Json { writes_null = true }

fn list_rounds(member: Member, edit tx: Tx, paging: owned.Wanted<100>) -> Page<Dates> {
  tx.page<Dates>(member.rounds(), "number", paging.page())
}

data Started is Json { number: Int }

fn start_round(lead: Lead, edit tx: Tx) -> Created<Started> {
  Created(Started { number: open_next(lead, edit tx) })
}

// The new round begins with the last one's scope, and no findings. Returns its number.
pub fn open_next(lead: Lead, edit tx: Tx) -> Int {
  latest = tx.one<Dates>("select * from {lead.rounds()} order by number desc limit 1") else {
    tx.execute(lead.add_round(1))
    return 1
  }

  if latest.closed_at is none {
    fail error.conflict("Close the open round first.", code: "round_open")
  }

  number = latest.number + 1
  tx.execute(lead.add_round(number))
  scope.copy_scope(lead.reader(edit tx, latest.number), lead.planner(edit tx, number), edit tx)
  number
}

fn close_round(planner: Planner, edit tx: Tx) { tx.must_change(planner.close_round()) }
