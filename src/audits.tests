import keys { KeyChecks }
import tasks
import server/scenarios
import ./scenes { new_account, new_team, with_key, with_server }

with scenarios
with Keys, KeyChecks = scenes.fake_keys()

test "an audit is seen by its members alone" {
  with_server(() => {
    (team, stranger) = (new_team(), new_account("dan", "consultant"))
    expect team.client.get("/audits").text_at("items.0.title") == "bank's site"
    expect team.client.get("{team.path}/members").json_at("items.0")
      == `{"name":"bank-auditor","role":"auditor"}`
    expect stranger.get("/audits").int_at("items.size") == 0
    expect stranger.get("{team.path}/members").status() == 404

    expect team.lead.delete("{team.path}/members/bank-client").status() == 204
    expect team.client.get("{team.path}/members").status() == 404
  })
}

test "a client can't start an audit, or be given another role in one" {
  with_server(() => {
    team = new_team()
    expect team.client.post("/audits", `{"title":"Mine"}`).status() == 403
    expect team.set_role("bank-client", "auditor").text_at("code") == "is_client"
  })
}

test "only a lead adds members, and only those who have an account" {
  with_server(() => {
    team = new_team()
    expect team.auditor.put("{team.path}/members/bank-auditor", `{"role":"lead"}`).status() == 403
    expect team.set_role("nobody", "client").status() == 404
  })
}

test "an audit keeps a lead, even if two leave at once" {
  with_server(() => {
    team = new_team()
    expect team.set_role("bank-lead", "auditor").status() == 409
    expect team.set_role("bank-auditor", "lead").status() == 204
    leads = [team.lead, team.auditor]
    statuses = tasks.map(leads, lead => lead.delete("{team.path}/members/{lead.name}").status())
    expect statuses.sorted() == [204, 409]
  })
}

test "a retry doesn't start a second audit, even if a reply is lost" {
  with_server(() => {
    ana = with_key(new_account("ana", "consultant"), "k")
    _ = simulate(only: [:lost_reply], () => ana.post("/audits", `{"title":"Bank"}`))
    expect ana.post("/audits", `{"title":"Bank"}`).status() == 201
    expect ana.get("/audits").int_at("items.size") == 1
  })
}
