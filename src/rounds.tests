import keys { KeyChecks }
import tasks
import server/scenarios
import ./scenes { new_team, with_server }

with scenarios
with Keys, KeyChecks = scenes.fake_keys()

test "an audit begins in round 1, and the next waits until that's closed" {
  with_server(() => {
    team = new_team()
    expect team.client.get("{team.path}/rounds").json_at("items.0.closed_at") == "null"
    expect team.start_round().text_at("code") == "round_open"
    expect team.auditor.post("{team.round()}/close", "").status() == 403
    expect team.close(2).status() == 404

    expect team.close().status() == 204
    expect team.close().text_at("code") == "round_closed"
    expect team.start_round().int_at("number") == 2
  })
}

test "two requests at once start one round" {
  with_server(() => {
    team = new_team()
    _ = team.close()
    expect tasks.map_index(2, _ => team.start_round().status()).sorted() == [201, 409]
    expect team.lead.get("{team.path}/rounds").int_at("items.size") == 2
  })
}
