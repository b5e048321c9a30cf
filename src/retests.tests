import json
import keys { KeyChecks }
import server/scenarios { Reply }
import ./retest_scenes { Criterion, carried, enter_item, entries, record, to_retest, two_defects }
import ./round { Outcome }
import ./samples { checks_on, part_from }
import ./scenes {
  FirstRound, PlannedPage, Team, billing_team, found_on, new_account, new_team, team_after,
  with_server,
}

with scenarios
with Keys, KeyChecks = scenes.fake_keys()

test "any member sees the defects to retest, whether or not anything was carried" {
  with_server(() => {
    team = team_after(two_defects)
    if each(false, true) { _ = carried(team) }
    for member in [team.lead, team.auditor, team.client] {
      expect member.get("{team.round(2)}/retest").json_at("items")
        == `[{"part":{"kind":"component","key":"menu"},"criterion":"c","failed_in":1,"note":"no focus"},`
          + `{"part":{"kind":"page","key":"bill"},"criterion":"d","failed_in":1,"note":"no label"}]`
    }

    expect new_account("dan", "consultant").get("{team.round(2)}/retest").status() == 404
    expect team.show("retest", 3).status() == 404
    expect to_retest(team, 1) == [] and to_retest(new_team("shop"), 1) == []
  })
}

test "the list is in the order of entry, while the scope and progress sort by key" {
  with_server(() => {
    parts = ["components/menu", "components/form", "pages/bill"]
    team = team_after(FirstRound {
      criteria: ["d", "c"],
      components: ["menu", "form"],
      pages: [PlannedPage { key: "bill", components: ["menu", "form"] }],
      findings: parts.flat_map(path => found_on(path, [("d", "failed"), ("c", "failed")])),
    })

    expect team.show("scope").json_at("pages.0.components") == `["form","menu"]`
    expect team.show("rollup").json_at("pages.0.failed") == json.encode(
      ["pages/bill", "components/form", "components/menu"].map(path => part_from(path))
    )
    expect to_retest(team) == [
      "components/menu d 1",
      "components/menu c 1",
      "components/form d 1",
      "components/form c 1",
      "pages/bill d 1",
      "pages/bill c 1",
    ]

    by_key = ["components/form", "components/menu", "pages/bill"].flat_map(path => checks_on(path, [
      "c", "d",
    ]))
    expect team.progress().json_at("failing_only_before") == json.encode(by_key)
  })
}

test "a defect leaves the list when its check is made, and is back if that's withdrawn" {
  with_server(() => {
    team = team_after(two_defects)
    _ = carried(team)
    record(team, "components/menu", "c", "passed")
    record(team, "pages/bill", "d", "failed")
    expect to_retest(team) == []
    record(team, "components/menu", "c", "untested")
    expect to_retest(team) == ["components/menu c 1"]

    team.next_round(2)
    expect to_retest(team, 3) == ["components/menu c 1", "pages/bill d 2"]
    expect team.show("retest", 3).text_at("items.1.note") == ""
  })
}

test "a defect stays on the list round after round, and a closed round's list stays as it was" {
  with_server(() => {
    team = team_after(two_defects)
    _ = carried(team)
    record(team, "components/menu", "c", "passed")
    record(team, "pages/home", "d", "untested")
    team.next_round(2)
    _ = carried(team, round: 3)
    expect to_retest(team, 3) == ["pages/bill d 1"]
    record(team, "pages/bill", "d", "passed", 3)
    expect to_retest(team, 3) == [] and to_retest(team, 2) == ["pages/bill d 1"]
  })
}

test "a defect is off the list while its check is out of the scope" {
  with_server(() => {
    team = team_after(two_defects)
    _ = (team.enter("criteria/e", round: 2), carried(team))
    expect team.delete("criteria/d", 2).status() == 204
    expect to_retest(team) == ["components/menu c 1"]

    team.next_round(2)
    _ = team.enter("criteria/d", round: 3)
    expect to_retest(team, 3) == ["components/menu c 1", "pages/bill d 1"]
  })
}

// ## Following `next`

test "the list's pages have each defect once, in order, even if each page is retested in turn" {
  set_time_limit(120s)
  is_retested = each(false, true)
  with_server(() => {
    team = new_team()
    criteria = List.filled_by(150, at => "c{149 - at}")
    for key in criteria { _ = team.enter("criteria/{key}") }
    _ = team.enter_page("home", [])
    _ = team.record("pages/home", criteria.map(key => (key[..], "failed")))
    team.next_round()

    first = team.show("retest", 2)
    expect entries(first) == criteria[..100].map(key => "pages/home {key} 1")
    if is_retested {
      expect team.record("pages/home", criteria[..100].map(key => (key[..], "passed")), 2).status()
        == 204
    }

    second = team.show("retest?after={first.text_at("next")}", 2)
    expect entries(second) == criteria[100..].map(key => "pages/home {key} 1")
    expect json.parse(second.body).at("next").opt_text() is none
  })
}

test "deleting what was already listed doesn't make the next page skip a defect" {
  item = each("criteria/c", "components/menu")
  with_server(() => {
    team = team_after(two_defects)
    first = team.show("retest?limit=1", 2)
    for page in ["home", "bill"] { _ = team.enter_page(page, [], 2) }
    expect team.delete(item, 2).status() == 204
    expect entries(team.show("retest?after={first.text_at("next")}", 2)) == ["pages/bill d 1"]
  })
}

// The page that follows `shown`.
fn next_page(team: Team, shown: Reply, limit: Int) -> Reply {
  team.show("retest?limit={limit}&after={shown.text_at("next")}", 2)
}

// A round with no journeys, in which each of these components and pages fails `c` and `d`.
fn all_failing(components: [Text], pages: [Text] = []) -> FirstRound {
  paths = components.map(key => "components/{key}") + pages.map(key => "pages/{key}")
  FirstRound {
    components,
    pages: pages.map(key => PlannedPage { key }),
    journeys: [],
    findings: paths.flat_map(path => found_on(path, [("c", "failed"), ("d", "failed")])),
  }
}

test "the list goes on after a part that was entered again is listed and deleted" {
  with_server(() => {
    components = ["components/a", "components/b"]
    team = team_after(all_failing(["a", "b"]))
    for item in components { expect team.delete(item, 2).status() == 204 }
    for item in components { enter_item(team, item) }

    first = team.show("retest?limit=2", 2)
    expect entries(first) == ["components/a c 1", "components/a d 1"]
    expect team.delete("components/a", 2).status() == 204
    expect entries(next_page(team, first, 2)) == ["components/b c 1", "components/b d 1"]
  })
}

test "the list goes on after a new criterion is deleted from before those that were entered again" {
  with_server(() => {
    team = billing_team([("a", "failed"), ("b", "failed"), ("c", "failed")])
    for key in ["b", "c"] { expect team.delete("criteria/{key}", 2).status() == 204 }
    for key in ["x", "b", "c"] { enter_item(team, "criteria/{key}") }

    first = team.show("retest?limit=2", 2)
    expect entries(first) == ["pages/bill a 1", "pages/bill b 1"]
    expect team.delete("criteria/x", 2).status() == 204
    expect entries(next_page(team, first, 2)) == ["pages/bill c 1"]
  })
}

// Round 1 had the first two of each kind, and each of their checks failed.
table Item    | path: Str {
  part_a      | "components/a"
  part_b      | "components/b"
  part_x      | "components/x"
  page_p      | "pages/p"
  page_q      | "pages/q"
  page_y      | "pages/y"
  criterion_c | "criteria/c"
  criterion_d | "criteria/d"
  criterion_z | "criteria/z"
}

type Edit = delete(Item) | enter(Item) | record(Item, Criterion, Outcome)
type Edits = List<Edit> where it.size <= 2

// An edit may be refused, as when its item is missing or has findings.
fn try_edit(team: Team, step: Edit) {
  match step {
    :delete(item) => _ = team.delete(item.path, 2)
    :enter(item) => enter_item(team, item.path)
    :record(item, criterion, outcome) =>
      _ = team.record(item.path, [(criterion.name, outcome.name)], 2)
  }
}

// Round 2 begins by entering afresh the items that have a number in `order`, lowest first.
test "following `next` gives each defect that stays on the list once, whatever is done between pages" (
  order: [u8?; 9],
  between_pages: [Edits; 4],
) {
  set_time_limit(240s)
  with_server(() => {
    team = team_after(all_failing(["a", "b"], ["p", "q"]))
    for item in Item.all
        .filter(it => order[Int(it)] is not none)
        .sorted_by(it => order[Int(it)] else 0) {
      for step in [Edit.delete(item), Edit.enter(item)] { try_edit(team, step) }
    }

    var staying = to_retest(team), page = team.show("retest?limit=1", 2)
    var followed = entries(page)
    for steps in between_pages {
      if json.parse(page.body).at("next").opt_text() is none { break }
      for step in steps {
        try_edit(team, step)
        listed = to_retest(team)
        staying.retain(entry => listed.has(entry))
      }

      page = next_page(team, page, 1)
      followed += entries(page)
    }

    if json.parse(page.body).at("next").opt_text() is not none {
      followed += entries(next_page(team, page, 100))
    }

    expect followed.filter(entry => staying.has(entry)) == staying
  })
}

test "a page's `next` doesn't tell how much other audits have entered" {
  with_server(() => {
    (first, second) = (team_after(two_defects), team_after(two_defects, "shop"))
    expect first.show("retest?limit=1", 2).body == second.show("retest?limit=1", 2).body
  })
}
