import json
import keys { KeyChecks }
import tasks
import server/scenarios
import ./scenes { FirstRound, findings_body, new_team, planned_team, team_in, with_server }

with scenarios
with Keys, KeyChecks = scenes.fake_keys()

test "an item that's entered again is replaced, and keeps its place" {
  with_server(() => {
    team = planned_team()
    home = `{"title":"Acasă și plăți","url":"https://example.ro/","components":[]}`
    expect team.enter("pages/home", home).status() == 204
    expect team.enter("criteria/1.1.1", `{"title":"Text"}`).status() == 204

    shown = team.show("scope")
    expect shown.json_at("criteria.0") == `{"key":"1.1.1","title":"Text"}`
    expect shown.json_at("pages.0") == home.replace("\{", `{"key":"home",`)
    expect shown.json_at("pages.1.components") == `["menu"]`
  })
}

test "a page shows only components that were entered, and each of them once" {
  with_server(() => {
    team = planned_team()
    expect team.enter_page("home", ["menu", "bill"]).text_at("field") == "components[1]"
    expect team.enter("pages/home", `{"title":"Home"}`).status() == 400
    expect team.enter_page("home", ["menu", "menu"]).status() == 204
    expect team.show("scope").json_at("pages.0.components") == `["menu"]`
  })
}

test "a component can't be deleted while a page shows it" {
  with_server(() => {
    team = planned_team()
    expect team.delete("components/menu").text_at("code") == "in_use"
    for item in ["pages/home", "pages/bill", "components/menu", "criteria/1.1.1"] {
      expect team.delete(item).status() == 204
      expect team.delete(item).status() == 404
    }
  })
}

test "a journey has one or more known pages, in the order given" {
  with_server(() => {
    team = planned_team()
    expect team.enter_journey("pay", []).status() == 400
    expect team.enter_journey("pay", ["home", "menu"]).text_at("field") == "pages[1]"
    expect team.enter_journey("pay", ["bill"]).status() == 204
    expect team.enter_journey("pay", ["home", "bill", "home"]).status() == 204
    expect team.show("scope").json_at("journeys.0.pages") == `["home","bill","home"]`
  })
}

test "a page can't be deleted while a journey goes through it" {
  with_server(() => {
    team = planned_team()
    _ = team.enter_journey("pay", ["home", "bill"])
    expect team.delete("pages/bill").text_at("code") == "in_use"
    expect team.delete("journeys/pay").status() == 204
    expect team.delete("pages/bill").status() == 204
  })
}

test "only a lead edits the scope, and only while the round is open" {
  with_server(() => {
    team = planned_team()
    expect team.auditor.put("{team.round()}/criteria/new", `{"title":"New"}`).status() == 403
    _ = team.close()
    expect team.enter("criteria/new").text_at("code") == "round_closed"
    expect team.delete("pages/home").text_at("code") == "round_closed"
  })
}

test "two requests at once can't both take the last place" {
  set_time_limit(120s)
  with_server(() => {
    team = new_team()
    for n in 1..max_components { _ = team.enter("components/c{n}") }
    expect tasks.map_index(2, n => team.enter("components/last{n}").status()).sorted() == [204, 409]
    expect team.enter("components/c1").status() == 204
  })
}

test "titles and notes are limited in characters, addresses in bytes, and journeys in pages" {
  with_server(() => {
    team = team_in(FirstRound {})
    for (title, status) in [("ș".repeat(300), 204), ("ș".repeat(301), 400), ("  ", 400)] {
      expect team.enter("criteria/c", json.object().put("title", title).finish()).status() == status
    }

    for (size, status) in [(2000, 204), (2001, 400)] {
      body = findings_body([("c", "failed")], note: "ș".repeat(size))
      expect team.auditor.patch("{team.round()}/pages/bill/findings", body).status() == status
    }

    longest = "https://example.ro/".pad_end(2000, 'a')
    for (url, status) in [(longest[..], 204), ("{longest}a", 400), ("ftp://example.ro/", 400)] {
      body = json.object().put("title", "Bill").put("url", url).put("components", List<Text>())
      expect team.enter("pages/bill", body.finish()).status() == status
    }

    for (size, status) in [(100, 204), (101, 400)] {
      expect team.enter_journey("pay", List.filled(size, "bill"[..])).status() == status
    }

    expect team.enter("components/Menu").status() == 404
  })
}
