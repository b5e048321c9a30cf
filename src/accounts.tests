import json
import keys { KeyChecks }
import tasks
import server/scenarios { anonymous, wait }
import server/test_db
import ./scenes { new_account, admin, new_team, with_server, with_token }

with scenarios
with Keys, KeyChecks = scenes.fake_keys()

test "only an admin adds accounts, and each name is used once" {
  with_server(() => {
    ana = new_account("ana", "consultant")
    body = `{"name":"ana","role":"admin"}`
    expect anonymous().post("/accounts", body).status() == 401
    expect ana.post("/accounts", body).status() == 403
    expect admin().post("/accounts", body).text_at("code") == "name_taken"
    expect admin().post("/accounts", `{"name":"Ana","role":"client"}`).status() == 400
  })
}

// Another account's token would open all of that account's audits.
test "nobody but an admin gets another's token, or ends one, by any route" {
  with_server(() => {
    (team, stranger) = (new_team(), new_account("dan", "consultant"))
    ana = new_account("ana", "consultant")
    expect team.set_role("ana", "lead").status() == 204
    routes = team.routes_under("/accounts", "ana")
    expect routes.has(("POST", "/accounts/ana/token"))
    for (method, path) in routes {
      body = `{"name":"eve","role":"admin"}`
      expect anonymous().call(method, path, body).status() == 401
      for caller in [stranger, team.lead, team.auditor, team.client] {
        expect caller.call(method, path, body).status() == 403
      }
    }

    expect ana.get("{team.path}/members").status() == 200
  })
}

test "another admin can't take over an account, or add an admin" {
  with_server(() => {
    (dan, ana) = (new_account("dan", "admin"), new_account("ana", "consultant"))
    audit = "/audits/{ana.post("/audits", `{"title":"Electrica"}`).text_at("id")}"
    for name in ["ana", "nobody", "admin"] {
      expect dan.post("/accounts/{name}/token", "").status() == 403
    }

    expect ana.get("{audit}/rounds/1/rollup").status() == 200
    expect dan.post("/accounts", `{"name":"eva","role":"admin"}`).status() == 403
    expect dan.post("/accounts", `{"name":"eva","role":"consultant"}`).status() == 201

    expect admin().post("/accounts/ana/token", "").status() == 201
    expect admin().post("/accounts/nobody/token", "").status() == 404
    expect admin().post("/accounts/admin/token", "").status() == 409
  })
}

// Whoever could change one of these rows, or add an admin's, could get into other people's audits.
fn admins_and_tokens() -> List<List<Text?>> {
  test_db.rows("""
    select name, role, encode(token_hash, 'hex') from account
    where (role = 'admin' or name not like 'new%') order by name
    """)
}

// This finds each route by itself, including any that's added later.
test "by no route does anyone but `admin` change another's token, or make an admin" {
  set_time_limit(120s)
  role = each(AccountRole.all)
  with_server(() => {
    (team, dan) = (new_team(), new_account("dan", role.name))
    _ = new_account("ion", "admin")
    expect team.set_role("dan", if role is :client { "client" } else { "lead" }).status() == 204

    names: List<Text> = ["admin", "ion", "bank-lead", "bank-client"]
    routes = Set.of(names.flat_map(name => team.routes_under("/", name)))
    expect routes.has(("POST", "/accounts/ion/token"))

    before = admins_and_tokens()
    for at, (method, path) in routes.keys() {
      for name in names + ["new{at}"] {
        for wanted in ["admin", "consultant"] {
          _ = dan.call(method, path, json.object().put("name", name).put("role", wanted).finish())
          expect admins_and_tokens() == before
        }
      }
    }
  })
}

test "a new token ends the last one" {
  with_server(() => {
    ana = new_account("ana", "admin")
    renewed = with_token("ana", admin().post("/accounts/ana/token", "").text_at("token"))
    expect ana.post("/accounts/nobody/token", "").status() == 401
    expect renewed.post("/accounts/nobody/token", "").status() == 403
    expect renewed.get("/audits").status() == 200
  })
}

test "any account replaces its own token, and keeps its audits" {
  role = each(AccountRole.all)
  with_server(() => {
    (team, ion) = (new_team(), new_account("ion", role.name))
    _ = team.set_role("ion", "client")
    audits = ion.get("/audits")
    expect audits.int_at("items.size") == 1

    reply = ion.post("/accounts/ion/token", "")
    expect reply.status() == 201
    renewed = with_token("ion", reply.text_at("token"))
    expect ion.get("/audits").status() == 401
    expect renewed.get("/audits").body == audits.body
    for name in ["bank-lead", "nobody", "admin", "Ion"] {
      expect renewed.post("/accounts/{name}/token", "").status() == 403
    }

    expect team.lead.get("/audits").status() == 200
  })
}

test "an admin whose token is ended during a request doesn't get a new account by it" {
  with_server(() => {
    slow = new_account("ana", "admin").with_slow_body(2s)
    body = `{"name":"eve","role":"admin"}`
    statuses = tasks.all(
      () => slow.post("/accounts", body).status(),
      () => {
        wait(1s)
        admin().post("/accounts/ana/token", "").status()
      },
    )
    expect statuses == (401, 201)
    expect admin().post("/accounts", body).status() == 201
  })
}

test "someone who races the ending of their token doesn't keep the account" {
  role = each(AccountRole.all)
  with_server(() => {
    ana = new_account("ana", role.name)
    (own, ended) = simulate(
      only: [],
      () => tasks.all(
        () => ana.post("/accounts/ana/token", ""),
        () => admin().post("/accounts/ana/token", ""),
      ),
    )
    expect own.status() is 201 | 401
    expect with_token("ana", ended.text_at("token")).get("/audits").status() == 200
  })
}

test "of two who hold one token and replace it at once, only one gets a new token" {
  with_server(() => {
    ion = new_account("ion", "client")
    replies = simulate(only: [], () => tasks.map([1, 2], _ => ion.post("/accounts/ion/token", "")))
    expect replies.map(reply => reply.status()).sorted() == [201, 401]
    for reply in replies.filter(reply => reply.status() == 201) {
      expect with_token("ion", reply.text_at("token")).get("/audits").status() == 200
    }
  })
}

test "the first admin has no token but the setting" {
  with_server(() => {
    expect admin().post("/accounts/admin/token", "").status() == 409
  })
}
