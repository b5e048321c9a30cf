// Who is calling, and which rows they may reach. A statement takes each table from one of these
// functions, and the library adds the owner's condition, so a handler can't forget it.

import json { Json }
import keys
import sql { Row }
import server/auth
import server/http { Staff }
import server/tables

// ## Accounts

// In order of rank, since the library knows a role by its number.
pub type AccountRole = client | consultant | admin
pub AccountRole is Json
pub AccountRole is Row

pub type Accounts {}

Accounts is tables.OfMember {
  name = "account"
  member_column = "name"
  fixed = ["role"]
}

data Account is Row { name: Text, role: AccountRole }

// The first migration adds this account.
const admin_name: Str = "admin"

// The admin's token is a setting. Every other is stored, as its hash.
pub fn sign_in(request: http.SignInRequest, admin_token: keys.Key) -> auth.SignIn<Text> {
  proof = auth.verify_key("ADMIN_TOKEN", request.bearer(), admin_token) catch e {
    return auth.key_unavailable(e)
  }

  if proof is not none {
    return auth.by_proof_lookup(proof, _ => :found(copy admin_name, Int(AccountRole.admin)))
  }

  auth.by_hash(request.bearer(), hash => {
    account = Accounts.whole().find_by_token<Account>("token_hash", hash) else return :unknown
    :found(account.name, Int(account.role))
  })
}

pub fn accounts(admin: Staff<Text>) -> sql.Writable<Accounts, sql.Everyone> {
  Accounts.whole().for_staff(admin)
}
