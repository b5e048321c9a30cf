import json
import keys { KeyChecks }
import tasks
import server/scenarios { becomes_true, wait }
import ./scenes { new_team, planned_team, with_server }

with scenarios
with Keys, KeyChecks = scenes.fake_keys()

test "an audit begins in round 1, and the next waits until that's closed" {
  with_server(() => {
    team = new_team()
    expect team.client.get("{team.path}/rounds").json_at("items.0.closed_at") == "null"
    expect team.start_round().text_at("code") == "round_open"
    expect team.auditor.post("{team.round()}/close", "").status() == 403
    expect team.close(2).status() == 404

    expect team.close().status() == 204
    expect team.close().text_at("code") == "round_closed"
    for member in [team.auditor, team.client] {
      expect member.post("{team.path}/rounds", "").status() == 403
    }

    expect team.start_round().int_at("number") == 2
  })
}

test "closing a round leaves the dates of the earlier ones alone" {
  with_server(() => {
    team = new_team()
    team.next_round()
    first = team.client.get("{team.path}/rounds").json_at("items.0")
    wait(1m)
    expect team.close(2).status() == 204
    shown = team.client.get("{team.path}/rounds")
    expect shown.json_at("items.0") == first
    expect shown.text_at("items.1.closed_at") > shown.text_at("items.0.closed_at")
  })
}

// The round is checked before the body is read, so these requests need none.
test "every route that writes to a round refuses a closed one, whether or not another is open" {
  with_server(() => {
    team = planned_team()
    _ = team.close()
    if each(false, true) { _ = team.start_round() }

    writes = team.routes_under("/audits/:audit/rounds/:round").filter(route => route.0 != "GET")
    expect not writes.is_empty()
    for (method, path) in writes {
      expect team.lead.call(method, path, "").text_at("code") == "round_closed"
    }
  })
}

test "the rounds are listed in pages of 1 to 100, and none is compared with itself" {
  with_server(() => {
    team = new_team()
    for number in 1..=2 { team.next_round(number) }

    first = team.lead.get("{team.path}/rounds?limit=2")
    expect first.int_at("items.size") == 2
    expect first.int_at("items.0.number") == 1 and first.int_at("items.1.number") == 2
    last = team.lead.get("{team.path}/rounds?limit=2&after={first.text_at("next")}")
    expect last.int_at("items.size") == 1 and last.int_at("items.0.number") == 3
    expect json.parse(last.body).at("next").opt_text() is none

    for limit in [0, 101] {
      expect team.lead.get("{team.path}/rounds?limit={limit}").status() == 400
    }

    expect team.progress(2, 2).status() == 400
  })
}

test "two requests at once start one round" {
  with_server(() => {
    team = new_team()
    _ = team.close()
    expect tasks.map_index(2, _ => team.start_round().status()).sorted() == [201, 409]
    expect team.lead.get("{team.path}/rounds").int_at("items.size") == 2
  })
}

test "a new round begins with the last one's scope, and editing it leaves that alone" {
  with_server(() => {
    team = planned_team()
    _ = team.enter_journey("pay", ["home", "bill"])
    first = team.show("scope").body
    team.next_round()
    expect team.show("scope", round: 2).body == first

    expect team.enter_page("home", [], round: 2).status() == 204
    expect team.enter_journey("pay", ["home"], round: 2).status() == 204
    for item in ["pages/bill", "components/menu", "criteria/1.1.1", "journeys/pay"] {
      expect team.delete(item, 2).status() == 204
    }

    expect team.show("scope").body == first
  })
}

test "a round is started once, and with all of its scope, whatever fails on the way" {
  set_time_limit(120s)
  with_server(() => {
    team = planned_team()
    _ = team.enter_journey("pay", ["home", "bill"])
    _ = team.close()
    _ = simulate(() => team.start_round())

    expect becomes_true(1m, () => team.start_round().end is :status(201 | 409))
    expect team.lead.get("{team.path}/rounds").int_at("items.size") == 2
    expect team.show("scope", round: 2).body == team.show("scope").body
  })
}
