// A consultant starts an audit, and its leads say who else takes part.
import error
import json { Json }
import sql { Row }
import server/db { Page, Tx }
import server/http { Created }
import server/owned
import server/row
import server/row_ids { Id }
import server/verbs { Verbs }
import ./access { Audits, Lead, Member, Role, User }
import ./names { Slug, Title }
import ./rounds
import ./writes

pub fn add_routes(edit router: http.Router<access.Bearer>) {
  router.change("POST /audits", start_audit)
  router.query("GET /audits", list_audits)
  router.query("GET /audits/:audit/members", list_members)
  writes.change(edit router, "PUT /audits/:audit/members/:name", put_member)
  writes.change(edit router, "DELETE /audits/:audit/members/:name", remove_member)
}

type Paging = owned.Wanted<100>

data NewAudit is Json { title: Title }
data Audit is Json, Row { id: Id<Audits>, title: Text, created_at: Moment }

fn start_audit(user: User, edit tx: Tx, new: NewAudit) -> Created<Audit> {
  lead = user.found_audit(edit tx)
  audit = row.required(
    tx.execute_one<Audit>("insert into {lead.audits()} (title) values ({new.title}) returning *")
  )
  _ = rounds.open_next(lead, edit tx)
  Created(audit)
}

fn list_audits(user: User, edit tx: Tx, paging: Paging) -> Page<Audit> {
  tx.page<Audit>(user.audits(), "created_at, id", paging.page())
}

data Seat is Json { name: Text, role: Role }
Seat is Row { name as "who" }

fn list_members(member: Member, edit tx: Tx, paging: Paging) -> Page<Seat> {
  tx.page<Seat>(member.members(), "who", paging.page())
}

data NewRole is Json { role: Role }

fn put_member(lead: Lead, edit tx: Tx, name: Slug, new: NewRole) {
  account_role =
    access.account_role(lead, edit tx, name) else fail error.not_found("No account has that name.")
  if account_role is :client and new.role is not :client {
    fail error.conflict("A client's account can only join as a client.", code: "is_client")
  }

  tx.execute("""
    insert into {lead.members()} (who, role) values ({name}, {new.role})
    on conflict (tenant, who) do update set role = excluded.role
    """)
}

fn remove_member(lead: Lead, edit tx: Tx, name: Slug) {
  tx.must_change("delete from {lead.members()} where who = {name}")
}
