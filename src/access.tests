import keys { KeyChecks }
import tasks
import server/access_test { Customer }
import server/scenarios { Reply, TestClient, wait }
import server/two_worlds
import ./scenes { admin, findings_body, new_account, planned_team, with_server, with_token }

with scenarios
with Keys, KeyChecks = scenes.fake_keys()

// An audit in its second round, with something for each route to show.
fn set_up_audit(name: Str) -> Customer {
  team = planned_team(name)
  spare = new_account("{name}-spare", "consultant")
  _ = team.set_role(spare.name, "lead")
  _ = team.enter_journey("pay", ["home", "bill"])
  _ = team.enter("components/{name}-form")
  unrepaired = findings_body([("2.1.1", "failed")], note: "{name}'s old note")
  _ = team.auditor.patch("{team.round()}/pages/bill/findings", unrepaired)
  for number in 1..=2 {
    if number > 1 { team.next_round() }
    for path in ["pages/home", "components/{name}-form"] {
      body = findings_body([("1.1.1", "failed")], note: "{name}'s note")
      _ = team.auditor.patch("{team.round(number)}/{path}/findings", body)
    }
  }

  _ = team.carry(["pages/home", "components/{name}-form"])
  _ = team.show("retest", 2)
  _ = team.show("repair-order?skip=component:{name}-form", 2)
  _ = team.progress()
  _ = team.enter_page("spare", [], round: 2)
  for item in ["criteria/spare", "components/spare"] { _ = team.enter(item, round: 2) }
  for item in ["criteria/spare", "components/spare", "pages/spare"] { _ = team.delete(item, 2) }

  Customer {
    people: [team.lead, team.auditor, team.client],
    refused: [
      (team.client, "POST PUT PATCH DELETE /*"),
      (team.auditor, "POST PUT DELETE /audits/:audit/*"),
    ],
    leavers: [(spare, team.lead.new_request("DELETE", "{team.path}/members/{spare.name}", ""))],
  }
}

// This finds each route by itself, including any that's added later.
test "each route keeps audits apart, and each role in its place" {
  set_time_limit(10m)
  access_test.run(with_server, set_up_audit, [
    // Accounts are the whole consultancy's, so a lead may add any of them to their own audit.
    :shared_input("PUT /audits/:audit/members/:name", "name"),
    :untested("/accounts/*"),  // These are about no audit, and accounts.tests checks them.
  ])
}

test "each route of an audit is hidden from an admin who isn't a member" {
  with_server(() => {
    team = planned_team()
    routes = team.routes_under("/audits/:audit")
    expect not routes.is_empty()
    for outsider in [admin(), new_account("dan", "admin")] {
      expect outsider.get("/audits").int_at("items.size") == 0
      for (method, path) in routes {
        expect outsider.call(method, path, "").body == outsider.get("/audits/none/rounds").body
      }
    }
  })
}

// The caller is a lead and an admin, so only the token can be the reason for a refusal.
test "each route refuses a token that was ended while the request was on its way" {
  set_time_limit(120s)
  with_server(() => {
    team = planned_team()
    _ = new_account("dan", "admin")
    expect team.set_role("dan", "lead").status() == 204

    routes = team.routes_under("/").filter(route => route.1 != "/healthz")
    expect not routes.is_empty()
    let_in = routes.filter(((method, path)) => {
      token = admin().post("/accounts/dan/token", "").text_at("token")
      slow = with_token("dan", token).with_slow_body(2s)
      (status, _) = tasks.all(
        () => slow.call(method, path, `{"title":"Title"}`).status(),
        () => {
          wait(1s)
          expect admin().post("/accounts/dan/token", "").status() == 201
        },
      )
      status != 401
    })

    expect let_in == []
  })
}

// Every word in the scene is tried in every input, so one serves for all of the keys and titles.
fn start_small_audit(lead: TestClient) -> Reply {
  started = lead.post("/audits", `{"title":"x"}`)
  round = "/audits/{started.text_at("id")}/rounds/1"
  for (item, body) in [
    ("criteria/x", `{"title":"x"}`),
    ("components/x", `{"title":"x"}`),
    ("pages/x", `{"title":"x","components":[]}`),
    ("journeys/x", `{"title":"x","pages":["x"]}`),
  ] {
    expect lead.put("{round}/{item}", body).status() == 204
  }

  expect lead.patch("{round}/pages/x/findings", findings_body([("x", "failed")])).status() == 204
  started
}

// This catches a leak through a count, an order or the words of a refusal.
test "no reply to the lead of one audit depends on another audit" {
  set_time_limit(5m)
  two_worlds.run(with_server, worlds => {
    (ana, dan) = (new_account("ana", "consultant"), new_account("dan", "consultant"))
    _ = start_small_audit(dan)
    secret = worlds.secretly(owner: ana, outsiders: [dan], () => start_small_audit(ana))

    // The search finds no page that it can delete, so it wouldn't try this route.
    _ = dan.delete("/audits/{secret.text_at("id")}/rounds/1/pages/x")
  })
}
