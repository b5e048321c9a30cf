import keys { KeyChecks }
import tasks
import server/scenarios { Reply }
import ./samples { checks_on, sample }
import ./scenes { Team, billing_team, new_account, new_team, planned_team, with_server }

with scenarios
with Keys, KeyChecks = scenes.fake_keys()

// Paying goes through both pages, and browsing through one. Only the menu is still to be tested.
fn team_with_journeys() -> Team {
  team = planned_team()
  _ = team.enter_journey("pay", ["home", "bill", "home"])
  _ = team.enter_journey("browse", ["home"])
  for page in ["pages/home", "pages/bill"] {
    _ = team.record(page, [("1.1.1", "passed"), ("2.1.1", "not_applicable")])
  }

  team
}

test "a journey's verdict follows the component on its pages" {
  with_server(() => {
    team = team_with_journeys()
    expect team.show("rollup").json_at("journeys.0")
      == `{"key":"pay","verdict":"untested","failed_pages":[],"untested_pages":["home","bill"],"carried":0}`

    _ = team.record("components/menu", [("1.1.1", "passed"), ("2.1.1", "failed")])
    shown = team.show("rollup")
    expect shown.json_at("journeys.0.failed_pages") == `["home","bill"]`
    expect shown.json_at("pages.1")
      == `{"key":"bill","verdict":"failed","failed":[{"kind":"component","key":"menu"}],"untested":[],"carried":0}`

    _ = team.record("components/menu", [("2.1.1", "passed")])
    expect team.show("rollup").text_at("journeys.0.verdict") == "passed"
  })
}

test "a page fails with a component that has its key" {
  with_server(() => {
    team = team_with_journeys()
    _ = team.enter_page("menu", ["menu"])
    _ = team.enter_journey("browse", ["menu"])
    _ = team.record("pages/menu", [("1.1.1", "passed"), ("2.1.1", "passed")])
    _ = team.record("components/menu", [("1.1.1", "passed"), ("2.1.1", "failed")])
    shown = team.show("rollup")
    expect shown.json_at("pages.2.failed") == `[{"kind":"component","key":"menu"}]`
    expect shown.text_at("journeys.1.verdict") == "failed"
  })
}

test "a criterion that's added late takes a journey's pass away" {
  with_server(() => {
    team = team_with_journeys()
    _ = team.record("components/menu", [("1.1.1", "passed"), ("2.1.1", "passed")])
    _ = team.enter("criteria/1.4.3")
    expect team.show("rollup").text_at("journeys.0.verdict") == "untested"
  })
}

test "a menu's defect is reported once, with how many pages it affects" {
  with_server(() => {
    team = team_with_journeys()
    _ = team.record("components/menu", [("1.1.1", "passed"), ("2.1.1", "failed")])
    shown = team.show("rollup")
    expect shown.int_at("defects") == 1
    expect shown.text_at("criteria.0.verdict") == "passed"
    expect shown.json_at("criteria.1.defects") == `[{"kind":"component","key":"menu"}]`
    expect shown.int_at("criteria.1.pages_affected") == 2
  })
}

test "a menu's carried findings count on each page that shows it, and once in a journey" {
  shown = rollup_report(
    Rollup(
      sample(
        ["*menu pnF", "*unused p--", "home pPP", "bill Pnn"],
        ["home *menu", "bill *menu"],
        ["pay home bill", "visit home"],
      )
    )
  )
  expect shown.carried == 6
  expect shown.criteria.map(tally => tally.carried) == [3, 2, 1]
  expect shown.pages.map(page => page.carried) == [3, 4]
  expect shown.journeys.map(journey => journey.carried) == [5, 3]
}

test "the ranking says what a component's repair would unblock" {
  with_server(() => {
    team = team_with_journeys()
    expect team.show("ranking").body == `{"components":[]}`
    _ = team.record("components/menu", [("1.1.1", "passed"), ("2.1.1", "failed")])
    _ = team.record("pages/bill", [("1.1.1", "failed")])
    shown = team.show("ranking")
    expect shown.json_at("components.0.unblocks") == `["browse"]`
    expect shown.json_at("components.0.still_blocked") == `["pay"]`
  })
}

test "the repair order ends with every journey unblocked" {
  with_server(() => {
    team = team_with_journeys()
    expect team.show("repair-order").body == `{"fixes":[]}`
    _ = team.record("components/menu", [("1.1.1", "passed"), ("2.1.1", "failed")])
    _ = team.record("pages/bill", [("1.1.1", "failed")])
    shown = team.show("repair-order")
    expect shown.json_at("fixes.0.unblocks") == `["browse"]`
    expect shown.json_at("fixes.1.part") == `{"kind":"page","key":"bill"}`
    expect shown.json_at("fixes.1.unblocks") == `["pay"]`
  })
}

test "progress counts a menu's repair once, and leaves out what wasn't tested again" {
  with_server(() => {
    team = planned_team()
    _ = team.record("components/menu", [("1.1.1", "failed"), ("2.1.1", "failed")])
    team.next_round()
    _ = team.record("components/menu", [("2.1.1", "passed")], round: 2)

    shown = team.progress()
    expect shown.json_at("fixed")
      == `[{"part":{"kind":"component","key":"menu"},"criterion":"2.1.1"}]`
    expect shown.int_at("defects_before") == 1 and shown.int_at("only_before") == 1
    expect shown.json_at("failing_only_after") == "[]"
    expect team.progress(2, 1).status() == 400
    expect team.progress(1, 3).status() == 404
  })
}

test "a defect that moves into a new component shows as fixed, and as failing only after" {
  with_server(() => {
    team = new_team()
    _ = (team.enter("criteria/c"), team.enter_page("bill", []))
    _ = team.record("pages/bill", [("c", "failed")])
    team.next_round()
    _ = (team.enter("components/form", round: 2), team.enter_page("bill", ["form"], round: 2))
    _ = team.record("pages/bill", [("c", "passed")], round: 2)
    _ = team.record("components/form", [("c", "failed")], round: 2)

    shown = team.progress()
    expect shown.json_at("fixed") == `[{"part":{"kind":"page","key":"bill"},"criterion":"c"}]`
    expect shown.json_at("failing_only_after")
      == `[{"part":{"kind":"component","key":"form"},"criterion":"c"}]`
    counts = ["compared", "defects_before", "defects_after", "only_before", "only_after"]
    expect counts.map(field => shown.int_at(field)) == [1, 1, 0, 0, 1]
  })
}

test "a defect that's dropped from the scope without a repair is still in the progress" {
  with_server(() => {
    team = billing_team([("c", "passed"), ("d", "failed")])
    _ = team.carry()
    shown = team.progress()
    expect ["compared", "defects_before", "only_before"].map(field => shown.int_at(field))
      == [0, 0, 2]
    expect shown.json_at("failing_only_before")
      == `[{"part":{"kind":"page","key":"bill"},"criterion":"d"}]`

    expect team.delete("criteria/d", 2).status() == 204
    expect team.show("rollup", 2).text_at("journeys.0.verdict") == "passed"
    expect team.show("retest", 2).json_at("items") == "[]"
    expect team.progress().body == shown.body
  })
}

test "a defect is failing only before unless its check is made again, and a carry doesn't make it" {
  with_server(() => {
    team = billing_team([("c", "failed"), ("d", "failed")])
    _ = team.record("pages/bill", [("c", "passed")], round: 2)
    shown = team.progress()
    expect shown.json_at("fixed") == json.encode(checks_on("pages/bill", ["c"]))
    expect shown.json_at("failing_only_before") == json.encode(checks_on("pages/bill", ["d"]))
    expect shown.int_at("defects_before") == 1 and shown.int_at("only_before") == 1

    team.next_round(2)
    expect team.carry(round: 3).int_at("carried") == 1
    (from_first, from_second) = (team.progress(1, 3), team.progress(2, 3))
    expect from_first.json_at("failing_only_before")
      == json.encode(checks_on("pages/bill", ["c", "d"]))
    expect from_first.json_at("fixed") == "[]"
    expect from_second.json_at("failing_only_before") == "[]"
    expect from_second.int_at("only_before") == 1
  })
}

// ## Skipping parts

// `menu` fails c, `chat` fails c and d, and `news` fails d. Every other check passed.
fn team_with_chat() -> Team {
  team = new_team()
  for item in ["criteria/c", "criteria/d", "components/menu", "components/chat", "components/map"] {
    expect team.enter(item).status() == 204
  }

  for (page, component) in [("home", "menu"), ("news", "map"), ("help", "chat")] {
    expect team.enter_page(page, [component]).status() == 204
  }

  _ = team.enter_journey("visit", ["home"])
  _ = team.enter_journey("read", ["home", "news"])
  _ = team.enter_journey("ask", ["help"])
  for (part, c, d) in [
    ("components/menu", "failed", "passed"),
    ("components/chat", "failed", "failed"),
    ("components/map", "passed", "passed"),
    ("pages/home", "passed", "passed"),
    ("pages/news", "passed", "failed"),
    ("pages/help", "passed", "passed"),
  ] {
    expect team.record(part, [("c", c), ("d", d)]).status() == 204
  }

  team
}

fn Team.skipping(self, skip: Str) -> Reply { @show("repair-order?skip={skip}") }

const menu_fix: Str = `{"part":{"kind":"component","key":"menu"},"criteria":["c"],"pages_affected":1,"unblocks":["visit"],"leaves_untested":[],"still_blocked":["read"]}`
const chat_fix: Str = `{"part":{"kind":"component","key":"chat"},"criteria":["c","d"],"pages_affected":1,"unblocks":["ask"],"leaves_untested":[],"still_blocked":[]}`
const news_fix: Str = `{"part":{"kind":"page","key":"news"},"criteria":["d"],"pages_affected":1,"unblocks":["read"],"leaves_untested":[],"still_blocked":[]}`
const menu_skipped: Str = `{"part":{"kind":"component","key":"menu"},"criteria":["c"]}`
const chat_skipped: Str = `{"part":{"kind":"component","key":"chat"},"criteria":["c","d"]}`
const news_skipped: Str = `{"part":{"kind":"page","key":"news"},"criteria":["d"]}`

fn order_body(fixes: [Str], skipped: [Str]) -> Text {
  `{"fixes":[` + fixes.join(",") + `],"skipped":[` + skipped.join(",") + "]}"
}

const whole_order = `{"fixes":[` + [menu_fix, chat_fix, news_fix].join(",") + "]}"
const without_chat = order_body([menu_fix, news_fix], [chat_skipped])

test "with no `skip`, or an empty one, the repair order has every fix and no `skipped`" {
  with_server(() => {
    team = team_with_chat()
    for query in ["", "?skip=", "?skip"] {
      expect team.show("repair-order{query}").body == whole_order
    }
  })
}

test "a skipped part moves from `fixes` to `skipped`" {
  with_server(() => {
    team = team_with_chat()
    expect team.skipping("component:chat").body == without_chat
    expect team.skipping("component%3Achat").body == without_chat
  })
}

test "skipped parts are listed once each, with components first and in the order of entry" {
  with_server(() => {
    team = team_with_chat()
    expect team.skipping("page:news,component:menu,page:news").body
      == order_body([chat_fix], [menu_skipped, news_skipped])
    expect team.skipping("page:news,component:chat,component:menu,page:news").body
      == order_body([], [menu_skipped, chat_skipped, news_skipped])
  })
}

test "a part with no defect may be skipped, and isn't listed" {
  with_server(() => {
    expect team_with_chat().skipping("component:map,page:help").body
      == order_body([menu_fix, chat_fix, news_fix], [])
  })
}

test "a journey that a skipped part blocks isn't promised to pass" {
  with_server(() => {
    shown = team_with_chat().skipping("component:menu")
    expect shown.text_at("fixes.1.part.key") == "news"
    expect shown.json_at("fixes.1.unblocks") == "[]"
    expect shown.json_at("fixes.1.still_blocked") == `["read"]`
  })
}

test "skipping a part that isn't in that round gets `unknown_key`" {
  with_server(() => {
    team = team_with_chat()
    team.next_round()
    _ = team.enter("components/later", round: 2)
    expect team.show("repair-order?skip=component:later", 2).body == order_body([], [])
    for skip in ["page:menu", "component:chat,component:gone", "component:later"] {
      refused = team.skipping(skip)
      expect refused.status() == 400 and refused.text_at("code") == "unknown_key"
    }
  })
}

test "a `skip` of another form, or of over 50 entries, is refused" {
  with_server(() => {
    team = team_with_chat()
    expect team.skipping(List.filled(50, "component:chat").join(",")).body == without_chat
    for skip in [
      "chat",
      "journey:ask",
      "page:",
      "component:chat,",
      ",",
      "page",
      "Page:news",
      "page:News",
      "page:news:news",
      "page:news,%20component:chat",
      "%20",
      "page:%FF",
      "page:news%00",
      "page:news&skip=component:chat",
      List.filled(51, "component:chat").join(","),
    ] {
      refused = team.skipping(skip)
      expect refused.status() == 400 and not refused.contains("unknown_key")
    }
  })
}

test "any member may skip, in an open or a closed round, and no other reply changes" {
  with_server(() => {
    team = team_with_chat()
    outsider = new_account("dan", "consultant")
    others = ["rollup", "ranking"].map(path => (path, team.show(path).body))
    for is_closed in [false, true] {
      if is_closed { expect team.close().status() == 204 }
      path = "{team.round()}/repair-order"
      expect tasks.all(
        () => team.client.get("{path}?skip=component:chat").body,
        () => team.auditor.get("{path}?skip=component:chat").body,
        () => team.lead.get("{path}?skip=component:chat").body,
        () => team.lead.get(path).body,
      ) == (without_chat, without_chat, without_chat, whole_order)
      for skip in ["component:chat", "page:menu", "chat"] {
        expect outsider.get("{path}?skip={skip}").status() == 404
      }
    }

    expect team.show("repair-order").body == whole_order
    expect team.show("rollup").int_at("defects") == 4
    expect team.show("ranking").body == `{"components":[` + "{menu_fix},{chat_fix}]}"
    for (path, before) in others {
      expect team.show("{path}?skip=component:chat").body == before
    }
  })
}
