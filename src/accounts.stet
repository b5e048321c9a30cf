// An admin adds accounts, and hands out their first tokens. Each account may then replace its own.
import error
import json { Json }
import server/auth
import server/db { Tx }
import server/http
import server/verbs { Verbs }
import ./access { AccountRole, Admin, Keyholder }
import ./names { Slug }

pub fn add_routes(edit router: http.Router<access.Bearer>) {
  // A token is never stored, so a retry can't be sent the same one.
  router.change("POST /accounts", add_account, key: :ignored)
  router.change("POST /accounts/:name/token", replace_token, key: :ignored)
}

data NewAccount is Json { name: Slug, role: AccountRole }

fn add_account(admin: Admin, edit tx: Tx, new: NewAccount) -> http.Response {
  token = auth.new_token()
  added = tx.execute_and_count(admin.add_account(new.name, new.role, token.hash))
  if added == 0 {
    fail error.conflict("That name is taken.", code: "name_taken")
  }

  http.json_with_token(201, "token", token)
}

// The account's last token stops working.
fn replace_token(keyholder: Keyholder, edit tx: Tx, name: Slug) -> http.Response {
  // A stored one would go on working after that setting was changed.
  if name == access.admin_name { fail error.conflict("That account's token is ADMIN_TOKEN.") }

  token = auth.new_token()
  tx.must_change(keyholder.set_token(token.hash))
  http.json_with_token(201, "token", token)
}
