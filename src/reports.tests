import keys { KeyChecks }
import server/scenarios
import ./samples { sample }
import ./scenes { Team, new_team, planned_team, with_server }

with scenarios
with Keys, KeyChecks = scenes.fake_keys()

// Paying goes through both pages, and browsing through one. Only the menu is still to be tested.
fn team_with_journeys() -> Team {
  team = planned_team()
  _ = team.enter_journey("pay", ["home", "bill", "home"])
  _ = team.enter_journey("browse", ["home"])
  for page in ["pages/home", "pages/bill"] {
    _ = team.record(page, [("1.1.1", "passed"), ("2.1.1", "not_applicable")])
  }

  team
}

test "a journey's verdict follows the component on its pages" {
  with_server(() => {
    team = team_with_journeys()
    expect team.show("rollup").json_at("journeys.0")
      == `{"key":"pay","verdict":"untested","failed_pages":[],"untested_pages":["home","bill"],"carried":0}`

    _ = team.record("components/menu", [("1.1.1", "passed"), ("2.1.1", "failed")])
    shown = team.show("rollup")
    expect shown.json_at("journeys.0.failed_pages") == `["home","bill"]`
    expect shown.json_at("pages.1")
      == `{"key":"bill","verdict":"failed","failed":[{"kind":"component","key":"menu"}],"untested":[],"carried":0}`

    _ = team.record("components/menu", [("2.1.1", "passed")])
    expect team.show("rollup").text_at("journeys.0.verdict") == "passed"
  })
}

test "a page fails with a component that has its key" {
  with_server(() => {
    team = team_with_journeys()
    _ = team.enter_page("menu", ["menu"])
    _ = team.enter_journey("browse", ["menu"])
    _ = team.record("pages/menu", [("1.1.1", "passed"), ("2.1.1", "passed")])
    _ = team.record("components/menu", [("1.1.1", "passed"), ("2.1.1", "failed")])
    shown = team.show("rollup")
    expect shown.json_at("pages.2.failed") == `[{"kind":"component","key":"menu"}]`
    expect shown.text_at("journeys.1.verdict") == "failed"
  })
}

test "a criterion that's added late takes a journey's pass away" {
  with_server(() => {
    team = team_with_journeys()
    _ = team.record("components/menu", [("1.1.1", "passed"), ("2.1.1", "passed")])
    _ = team.enter("criteria/1.4.3")
    expect team.show("rollup").text_at("journeys.0.verdict") == "untested"
  })
}

test "a menu's defect is reported once, with how many pages it affects" {
  with_server(() => {
    team = team_with_journeys()
    _ = team.record("components/menu", [("1.1.1", "passed"), ("2.1.1", "failed")])
    shown = team.show("rollup")
    expect shown.int_at("defects") == 1
    expect shown.text_at("criteria.0.verdict") == "passed"
    expect shown.json_at("criteria.1.defects") == `[{"kind":"component","key":"menu"}]`
    expect shown.int_at("criteria.1.pages_affected") == 2
  })
}

test "a menu's carried findings count on each page that shows it, and once in a journey" {
  shown = rollup_report(
    Rollup(
      sample(
        ["*menu pnF", "*unused p--", "home pPP", "bill Pnn"],
        ["home *menu", "bill *menu"],
        ["pay home bill", "visit home"],
      )
    )
  )
  expect shown.carried == 6
  expect shown.criteria.map(tally => tally.carried) == [3, 2, 1]
  expect shown.pages.map(page => page.carried) == [3, 4]
  expect shown.journeys.map(journey => journey.carried) == [5, 3]
}

test "the ranking says what a component's repair would unblock" {
  with_server(() => {
    team = team_with_journeys()
    expect team.show("ranking").body == `{"components":[]}`
    _ = team.record("components/menu", [("1.1.1", "passed"), ("2.1.1", "failed")])
    _ = team.record("pages/bill", [("1.1.1", "failed")])
    shown = team.show("ranking")
    expect shown.json_at("components.0.unblocks") == `["browse"]`
    expect shown.json_at("components.0.still_blocked") == `["pay"]`
  })
}

test "the repair order ends with every journey unblocked" {
  with_server(() => {
    team = team_with_journeys()
    expect team.show("repair-order").body == `{"fixes":[]}`
    _ = team.record("components/menu", [("1.1.1", "passed"), ("2.1.1", "failed")])
    _ = team.record("pages/bill", [("1.1.1", "failed")])
    shown = team.show("repair-order")
    expect shown.json_at("fixes.0.unblocks") == `["browse"]`
    expect shown.json_at("fixes.1.part") == `{"kind":"page","key":"bill"}`
    expect shown.json_at("fixes.1.unblocks") == `["pay"]`
  })
}

test "progress counts a menu's repair once, and leaves out what wasn't tested again" {
  with_server(() => {
    team = planned_team()
    _ = team.record("components/menu", [("1.1.1", "failed"), ("2.1.1", "failed")])
    _ = team.close()
    _ = team.start_round()
    _ = team.record("components/menu", [("2.1.1", "passed")], round: 2)

    shown = team.client.get("{team.path}/progress?from=1&to=2")
    expect shown.json_at("fixed")
      == `[{"part":{"kind":"component","key":"menu"},"criterion":"2.1.1"}]`
    expect shown.int_at("defects_before") == 1 and shown.int_at("only_before") == 1
    expect shown.json_at("failing_only_after") == "[]"
    expect team.client.get("{team.path}/progress?from=2&to=1").status() == 400
    expect team.client.get("{team.path}/progress?from=1&to=3").status() == 404
  })
}

test "a defect that moves into a new component shows as fixed, and as failing only after" {
  with_server(() => {
    team = new_team()
    _ = (team.enter("criteria/c"), team.enter_page("bill", []))
    _ = team.record("pages/bill", [("c", "failed")])
    _ = (team.close(), team.start_round())
    _ = (team.enter("components/form", round: 2), team.enter_page("bill", ["form"], round: 2))
    _ = team.record("pages/bill", [("c", "passed")], round: 2)
    _ = team.record("components/form", [("c", "failed")], round: 2)

    shown = team.client.get("{team.path}/progress?from=1&to=2")
    expect shown.json_at("fixed") == `[{"part":{"kind":"page","key":"bill"},"criterion":"c"}]`
    expect shown.json_at("failing_only_after")
      == `[{"part":{"kind":"component","key":"form"},"criterion":"c"}]`
    counts = ["compared", "defects_before", "defects_after", "only_before", "only_after"]
    expect counts.map(field => shown.int_at(field)) == [1, 1, 0, 0, 1]
  })
}
