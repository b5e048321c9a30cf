// Who is calling, and which rows they may reach. A statement takes each table from one of these
// functions, and the library adds the owner's condition, so a handler can't forget it.

import error
import json { Json }
import keys
import sql { Row }
import server/auth
import server/db { Tx }
import server/http { MaybeStaff, SignedIn, Staff }
import server/owned
import server/row_ids
import server/tables { Admits, OfTenant }
import server/verbs

// ## Accounts

// In order of rank, since the library knows a role by its number.
pub type AccountRole = client | consultant | admin
pub AccountRole is Json
pub AccountRole is Row

pub type Accounts {}

Accounts is tables.OfMember {
  name = "account"
  member_column = "name"
  fixed = ["role"]
}

data Account is Row { name: Text, role: AccountRole }

// The first migration adds this account.
pub const admin_name: Str = "admin"

// The account that a request signed in to, and the token that it used.
pub type Bearer { name: Text, token_hash: [u8; 32]? }

// The admin's token is a setting. Every other is stored, as its hash.
pub fn sign_in(request: http.SignInRequest, admin_token: keys.Key) -> auth.SignIn<Bearer> {
  proof = auth.verify_key("ADMIN_TOKEN", request.bearer(), admin_token) catch e {
    return auth.key_unavailable(e)
  }

  if proof is not none {
    return auth.by_proof_lookup_with_id(
      proof,
      _ => :found(Bearer { name: admin_name, token_hash: none }, Int(AccountRole.admin)),
      bearer => bearer.name,
    )
  }

  auth.by_hash_with_id(request.bearer(), find_bearer, bearer => bearer.name)
}

fn find_bearer(take hash: [u8; 32]) -> auth.LookupResult<Bearer> {
  account = Accounts.whole().find_by_token<Account>("token_hash", hash) else return :unknown
  :found(Bearer { name: account.name, token_hash: hash }, Int(account.role))
}

// A token can be ended while a request waits for its body, a connection or a lock. So each caller's
// `admit` checks it again, once those waits are over.
fn check_token(edit tx: Tx, by: SignedIn<Bearer>) {
  hash = by.id.token_hash else return
  if tx.one<Int>("select 1 from {Accounts.readable(by.owner())} where token_hash = {hash}")
      is none {
    fail error.new(401, "That token has been ended.")
  }
}

// Any account.
pub check User { by: SignedIn<Bearer> }

pub User is verbs.Caller<Bearer> {
  checks = ["token"]
  fn admit(take by: SignedIn<Bearer>, _given: (), edit tx: Tx) -> User {
    check_token(edit tx, by)
    User { by }
  }
}

// Without the lock, someone who raced the ending of their token could replace its successor.
fn hold_token(edit tx: Tx, by: SignedIn<Bearer>) {
  _ = tx.one<Int>("select 1 from {Accounts.writable(by.owner())} for update")
  check_token(edit tx, by)
}

// Any admin.
pub check Admin { staff: Staff<Bearer> }

pub Admin is verbs.Caller<Bearer> {
  checks = ["token"]
  fn admit(take by: Staff<Bearer>, _given: (), edit tx: Tx) -> Admin {
    hold_token(edit tx, http.caller_of_staff(by))
    Admin { staff: by }
  }
}

data OfAccount { name: Text }

// Someone who may replace the token of the account in the path: that account itself, or `admin`. A
// token opens all of its account's audits, so no other admin may.
pub check Keyholder { by: MaybeStaff<Bearer>, account: Text }

pub Keyholder is verbs.Caller<Bearer> {
  checks = ["token", "own account or admin"]
  fn admit(take by: MaybeStaff<Bearer>, given: OfAccount, edit tx: Tx) -> Keyholder {
    hold_token(edit tx, by.caller)
    if by.caller.id.name != given.name and by.caller.id.name != admin_name {
      fail error.forbidden("Only `admin` may replace another account's token.")
    }

    Keyholder { by, account: given.name }
  }
}

// These two are the only writes to the accounts, so no handler can reach another's token.
pub fn Admin.add_account(self, name: Str, role: AccountRole, hash: [u8; 32]) -> sql.Statement {
  if role is :admin and @staff.id.name != admin_name {
    fail error.forbidden("Only `admin` may add an admin.")
  }

  """
    insert into {Accounts.whole().for_staff(@staff)} (name, role, token_hash)
    values ({name}, {role}, {hash}) on conflict (name) do nothing
    """
}

pub fn Keyholder.set_token(self, hash: [u8; 32]) -> sql.Statement {
  if @by.staff is some(staff) {
    "update {Accounts.whole().for_staff(staff)} set token_hash = {hash} where name = {@account}"
  } else {
    "update {Accounts.writable(@by.caller.owner())} set token_hash = {hash}"
  }
}

// A lead has to know that an account exists, and whether it's a client's, to add it to an audit.
pub fn account_role(_: Lead, edit tx: Tx, name: Str) -> AccountRole? {
  named: sql.Rows<Account> = Accounts.whole().any_owner_read<Account>("name = {name}")
  tx.one<AccountRole>("select role from {named}")
}

// ## Audits and their members
// Each audit is a tenant. Whoever isn't one of its members gets 404, as if it didn't exist.

pub type Role = client | auditor | lead
pub Role is Json
pub Role is Row

pub data Membership is Row { role: Role }
pub type Members = tables.Seats<Membership>

pub type Audits {}

Audits is tables.OfTenant {
  name = "audit"
  tenant_column = "id"
}

pub Audits is row_ids.Table {
  fn column() -> row_ids.Column { Audits.whole().ids_in("id") }
}

data InAudit { audit: Text }

pub check Member { by: SignedIn<Bearer>, audit: owned.Tenant, role: Role }

pub Member is verbs.Caller<Bearer> {
  checks = ["token", "member"]
  fn admit(take by: SignedIn<Bearer>, given: InAudit, edit tx: Tx) -> Member {
    admit_member(edit tx, by, given.audit)
  }
}

pub check Lead { audit: owned.Tenant }

pub Lead is verbs.Caller<Bearer> {
  checks = ["token", "member", "auditor", "lead"]
  fn admit(take by: SignedIn<Bearer>, given: InAudit, edit tx: Tx) -> Lead {
    admit_member(edit tx, by, given.audit).into_lead()
  }
}

// In a change, this also locks the audit until the commit.
fn admit_member(edit tx: Tx, by: SignedIn<Bearer>, id: Str) -> Member {
  (audit, membership) = Members.admit_in(edit tx, by.owner(), id)
  check_token(edit tx, by)
  Member { by, audit, role: membership.role }
}

// A member who has waited since they were admitted may have lost their place, or their token.
pub fn Member.admit_again(self, edit tx: Tx) -> Member { admit_member(edit tx, @by, @audit.id) }

fn Member.into_lead(take self) -> Lead {
  if @role is not :lead { fail error.forbidden("Only a lead may do that.") }
  Lead { audit: @audit }
}

// Makes a tenant for a new audit, with the caller as its lead.
pub fn User.found_audit(self, edit tx: Tx) -> Lead {
  if @by.role < Int(AccountRole.consultant) {
    fail error.forbidden("A client can't start an audit.")
  }

  Lead { audit: owned.create_tenant(edit tx, @by.owner(), Role.lead.name) }
}

pub fn User.audits(self) -> sql.Rows<Audits> { Audits.readable_in(Members.tenants_of(@by.owner())) }

pub fn Member.members(self) -> sql.Rows<Members> { Members.readable(@audit) }
pub fn Member.rounds(self) -> sql.Rows<Rounds> { Rounds.readable(@audit) }

pub fn Lead.audits(self) -> sql.Writable<Audits> { Audits.writable(@audit) }
pub fn Lead.members(self) -> sql.Writable<Members> { Members.writable(@audit) }
pub fn Lead.rounds(self) -> sql.Rows<Rounds> { Rounds.readable(@audit) }

// ## Rounds
// Only an open round has callers who can write. The audit's lock keeps it open until they commit.

pub type Rounds {}

Rounds is tables.OfTenant {
  name = "round"
  tenant_column = "audit_id"
  fixed = ["number"]
}

pub data InRound { audit: Text, round: Int }

// Any member, in one round.
pub check Reader { audit: owned.Tenant, pub readonly number: Int, pub readonly is_closed: Bool }

pub Reader is verbs.Caller<Bearer> {
  checks = ["token", "member"]
  fn admit(take by: SignedIn<Bearer>, given: InRound, edit tx: Tx) -> Reader {
    admit_member(edit tx, by, given.audit).reader(edit tx, given.round)
  }
}

// A lead, in the open round.
pub check Planner { pub readonly reader: Reader }

pub Planner is verbs.Caller<Bearer> {
  checks = ["token", "member", "auditor", "lead", "open round"]
  fn admit(take by: SignedIn<Bearer>, given: InRound, edit tx: Tx) -> Planner {
    admit_member(edit tx, by, given.audit).into_lead().planner(edit tx, given.round)
  }
}

// An auditor or a lead, in the open round.
pub check Recorder { pub readonly reader: Reader, pub readonly name: Text }

pub Recorder is verbs.Caller<Bearer> {
  checks = ["token", "member", "auditor", "open round"]
  fn admit(take by: SignedIn<Bearer>, given: InRound, edit tx: Tx) -> Recorder {
    member = admit_member(edit tx, by, given.audit)
    if member.role is not (:auditor | :lead) { fail error.forbidden("A client can only read.") }
    Recorder { reader: find_open_round(edit tx, member.audit, given.round), name: by.id.name }
  }
}

fn find_round(edit tx: Tx, audit: owned.Tenant, number: Int) -> Reader {
  is_closed = tx.one<Bool>(
    "select closed_at is not null from {Rounds.readable(audit)} where number = {number}"
  ) else fail error.not_found("No round has that number.")
  Reader { audit, number, is_closed }
}

fn find_open_round(edit tx: Tx, audit: owned.Tenant, number: Int) -> Reader {
  reader = find_round(edit tx, audit, number)
  if reader.is_closed {
    fail error.conflict("That round is closed.", code: "round_closed")
  }

  reader
}

pub fn Member.reader(self, edit tx: Tx, number: Int) -> Reader {
  find_round(edit tx, @audit, number)
}

pub fn Lead.reader(self, edit tx: Tx, number: Int) -> Reader { find_round(edit tx, @audit, number) }

// Rounds are numbered without gaps, and only the latest can be open.
pub fn Reader.previous(self) -> Reader? {
  if @number == 1 { return none }
  Reader { audit: @audit, number: @number - 1, is_closed: true }
}

pub fn Lead.planner(self, edit tx: Tx, number: Int) -> Planner {
  Planner { reader: find_open_round(edit tx, @audit, number) }
}

// These two are the only writes to a round's own row, so a closed one can't be opened again.
pub fn Lead.add_round(self, number: Int) -> sql.Statement {
  "insert into {Rounds.writable(@audit)} (number) values ({number})"
}

pub fn Planner.close_round(self) -> sql.Statement {
  "update {Rounds.writable(@reader.audit)} set closed_at = now() where number = {@reader.number}"
}

// ## A round's scope
// Each round has rows of its own, so editing one never changes what another reports.

pub type Criteria {}

Criteria is tables.OfTenant {
  name = "criterion"
  tenant_column = "audit_id"
}

pub type Parts {}

Parts is tables.OfTenant {
  name = "part"
  tenant_column = "audit_id"
}

// Which page shows which component.
pub type Placements {}

Placements is tables.OfTenant {
  name = "placement"
  tenant_column = "audit_id"
  mentions = ["page", "component"]
}

pub type Journeys {}

Journeys is tables.OfTenant {
  name = "journey"
  tenant_column = "audit_id"
}

// Each journey's pages.
pub type Steps {}

Steps is tables.OfTenant {
  name = "step"
  tenant_column = "audit_id"
  mentions = ["journey", "page"]
}

// entry_order.stet says what these are for.
pub type Vacancies {}

Vacancies is tables.OfTenant {
  name = "vacancy"
  tenant_column = "audit_id"
}

pub fn Reader.criteria(self) -> sql.Rows<Criteria> {
  Criteria.readable(@audit).where("round = {@number}")
}

pub fn Reader.parts(self) -> sql.Rows<Parts> { Parts.readable(@audit).where("round = {@number}") }

pub fn Reader.placements(self) -> sql.Rows<Placements> {
  Placements.readable(@audit).where("round = {@number}")
}

pub fn Reader.journeys(self) -> sql.Rows<Journeys> {
  Journeys.readable(@audit).where("round = {@number}")
}

pub fn Reader.steps(self) -> sql.Rows<Steps> { Steps.readable(@audit).where("round = {@number}") }

pub fn Reader.vacancies(self) -> sql.Rows<Vacancies> {
  Vacancies.readable(@audit).where("round = {@number}")
}

// In this round and all those before it.
pub fn Reader.criteria_so_far(self) -> sql.Rows<Criteria> {
  Criteria.readable(@audit).where("round <= {@number}")
}

pub fn Reader.parts_so_far(self) -> sql.Rows<Parts> {
  Parts.readable(@audit).where("round <= {@number}")
}

pub fn Planner.criteria(self) -> sql.Writable<Criteria> {
  Criteria.writable(@reader.audit).restrict_to("round = {@reader.number}")
}

pub fn Planner.parts(self) -> sql.Writable<Parts> {
  Parts.writable(@reader.audit).restrict_to("round = {@reader.number}")
}

pub fn Planner.placements(self) -> sql.Writable<Placements> {
  Placements.writable(@reader.audit).restrict_to("round = {@reader.number}")
}

pub fn Planner.journeys(self) -> sql.Writable<Journeys> {
  Journeys.writable(@reader.audit).restrict_to("round = {@reader.number}")
}

pub fn Planner.steps(self) -> sql.Writable<Steps> {
  Steps.writable(@reader.audit).restrict_to("round = {@reader.number}")
}

pub fn Planner.vacancies(self) -> sql.Writable<Vacancies> {
  Vacancies.writable(@reader.audit).restrict_to("round = {@reader.number}")
}

// ## Findings

pub type Findings {}

Findings is tables.OfTenant {
  name = "finding"
  tenant_column = "audit_id"
  mentions = ["part", "criterion"]
}

pub fn Reader.findings(self) -> sql.Rows<Findings> {
  Findings.readable(@audit).where("round = {@number}")
}

pub fn Reader.findings_so_far(self) -> sql.Rows<Findings> {
  Findings.readable(@audit).where("round <= {@number}")
}

pub fn Recorder.findings(self) -> sql.Writable<Findings> {
  Findings.writable(@reader.audit).restrict_to("round = {@reader.number}")
}

// Neither a carry nor an edit to the scope can reach a finding that was recorded in this round.
pub fn Planner.carried_findings(self) -> sql.Writable<Findings> {
  Findings.writable(@reader.audit).restrict_to("round = {@reader.number} and tested_in is not null")
}

// The checks whose failure was replaced or withdrawn.
pub type PastFailures {}

PastFailures is tables.OfTenant {
  name = "past_failure"
  tenant_column = "audit_id"
}

pub fn Reader.past_failures(self) -> sql.Rows<PastFailures> {
  PastFailures.readable(@audit).where("round = {@number}")
}

pub fn Recorder.past_failures(self) -> sql.Writable<PastFailures> {
  PastFailures.writable(@reader.audit).restrict_to("round = {@reader.number}")
}
