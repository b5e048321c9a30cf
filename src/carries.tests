import json
import keys { KeyChecks }
import tasks
import server/scenarios { Reply, becomes_true }
import ./retest_scenes { Criterion, bill, carried, enter_item, record, to_retest, two_defects }
import ./round { Outcome }
import ./samples { checks_on }
import ./scenes {
  FirstRound, Found, PlannedPage, Team, billing_team, found_on, new_account, new_team, team_after,
  with_key, with_server,
}

with scenarios
with Keys, KeyChecks = scenes.fake_keys()

const moved_bill = PlannedPage { ..bill, url: "https://example.ro/new" }

fn carried_in_rollup(team: Team) -> Int { team.show("rollup", 2).int_at("carried") }

fn ints(shown: Reply, paths: [Str]) -> List<Int> { paths.map(path => shown.int_at(path)) }

test "a carry brings what was clear forward as it was recorded, and the rollup counts it" {
  with_server(() => {
    team = team_after(two_defects)
    expect carried_in_rollup(team) == 0
    expect team.carry().body == `{"carried":4}`

    made_at = team.show("pages/bill/findings").json_at("findings.0.recorded_at")
    expect team.show("pages/bill/findings", 2).json_at("findings")
      == `[{"criterion":"c","outcome":"passed","note":"by keyboard","recorded_by":"bank-auditor",`
        + `"recorded_at":`
        + made_at
        + `,"tested_in":1},{"criterion":"d","outcome":"untested"}]`

    shown = team.show("rollup", 2)
    expect ints(shown, ["defects", "carried", "criteria.0.passed", "criteria.0.untested"])
      == [0, 4, 2, 1]
    expect ints(shown, ["criteria.0.carried", "criteria.1.carried"]) == [2, 2]
    expect ints(shown, ["pages.0.carried", "pages.1.carried"]) == [3, 2]
    expect ints(shown, ["journeys.0.carried", "journeys.1.carried"]) == [4, 3]
    for at in 0..2 { expect shown.text_at("journeys.{at}.verdict") == "untested" }
    expect ints(team.progress(), ["compared", "only_before", "only_after"]) == [0, 6, 0]
  })
}

test "a journey passes on carried findings, and progress has only the checks that were retested" {
  with_server(() => {
    team = team_after(two_defects)
    _ = carried(team)
    record(team, "components/menu", "c", "passed")
    record(team, "pages/bill", "d", "failed")

    rollup = team.show("rollup", 2)
    expect rollup.text_at("journeys.0.verdict") == "failed"
    expect rollup.text_at("journeys.1.verdict") == "passed"
      and rollup.int_at("journeys.1.carried") == 3
    order = team.show("repair-order", 2)
    expect order.int_at("fixes.size") == 1 and order.text_at("fixes.0.part.key") == "bill"
    expect order.json_at("fixes.0.unblocks") == `["pay"]`

    shown = team.progress()
    expect ints(shown, ["compared", "still_clear", "only_before", "only_after"]) == [2, 0, 4, 0]
    expect shown.json_at("fixed") == json.encode(checks_on("components/menu", ["c"]))
    expect shown.json_at("still_failing") == json.encode(checks_on("pages/bill", ["d"]))

    record(team, "pages/home", "c", "passed")
    expect team.outcomes("pages/home", 2) == ["passed", "not_applicable in 1"]
    expect team.show("rollup", 2).int_at("journeys.1.carried") == 2
    expect ints(team.progress(), ["compared", "still_clear"]) == [3, 1]
  })
}

test "each carry starts afresh, and leaves out the changed parts and what this round recorded" {
  with_server(() => {
    team = team_after(two_defects)
    record(team, "pages/home", "c", "failed")
    before = team.progress()
    expect before.int_at("compared") == 1
      and before.json_at("regressed") == json.encode(checks_on("pages/home", ["c"]))

    expect carried(team, ["components/menu"]) == 2
    expect team.outcomes("pages/home", 2) == ["failed", "not_applicable in 1"]
    expect team.outcomes("pages/bill", 2) == ["passed in 1", "untested"]
    expect team.progress().body == before.body

    expect carried(team) == 3 and team.progress().body == before.body
    record(team, "components/menu", "d", "untested")
    expect team.outcomes("components/menu", 2) == ["untested", "untested"]

    expect carried(team, ["pages/home", "pages/bill", "pages/home"]) == 1
    expect team.outcomes("components/menu", 2) == ["untested", "passed in 1"]
    expect team.outcomes("pages/home", 2) == ["failed", "untested"]
    expect team.outcomes("pages/bill", 2) == ["untested", "untested"]
    expect team.progress().body == before.body
  })
}

test "a carried finding is carried again, and still says where it was made" {
  with_server(() => {
    team = team_after(two_defects)
    _ = carried(team)
    record(team, "components/menu", "c", "passed")
    record(team, "pages/home", "d", "untested")
    team.next_round(2)
    expect carried(team, round: 3) == 4
    expect team.outcomes("components/menu", 3) == ["passed in 2", "passed in 1"]
    expect team.outcomes("pages/home", 3) == ["passed in 1", "untested"]
    expect team.outcomes("pages/bill", 3) == ["passed in 1", "untested"]

    record(team, "pages/home", "c", "failed", 3)
    expect ints(team.progress(2, 3), ["compared", "only_before", "only_after"]) == [0, 1, 1]
    expect team.progress(2, 3).json_at("failing_only_after")
      == json.encode(checks_on("pages/home", ["c"]))
    expect team.progress(1, 3).int_at("compared") == 1
    expect team.progress(1, 3).json_at("regressed") == json.encode(checks_on("pages/home", ["c"]))
  })
}

test "a page that changes loses its carried findings, until it's changed back and carried again" {
  changed = each(PlannedPage { ..bill, components: [] }, moved_bill)
  with_server(() => {
    team = team_after(two_defects)
    _ = carried(team)
    record(team, "pages/bill", "d", "passed")
    team.put_page(PlannedPage { ..bill, components: ["menu", "menu"] }, 2, title: "Factură")
    expect carried_in_rollup(team) == 4

    team.put_page(changed, 2)
    expect team.outcomes("pages/bill", 2) == ["untested", "passed"]
    expect carried_in_rollup(team) == 3 and carried(team) == 3

    team.put_page(bill, 2)
    expect carried_in_rollup(team) == 3 and carried(team) == 4
  })
}

const old_bill = PlannedPage { key: "bill", url: "https://example.ro/old" }

test "a page with a new address isn't carried, but its defect is still retested and compared" {
  with_server(() => {
    findings = found_on("pages/bill", [("c", "failed"), ("d", "passed")])
    team = team_after(FirstRound { pages: [old_bill], findings })
    team.put_page(PlannedPage { key: "bill", url: "https://example.ro/new" }, 2)
    expect team.carry().body == `{"carried":0}` and to_retest(team) == ["pages/bill c 1"]

    record(team, "pages/bill", "c", "passed")
    expect team.progress().json_at("fixed") == json.encode(checks_on("pages/bill", ["c"]))
    expect verdict_on_paying(team) == "untested"
  })
}

test "an address that's left out is removed, and one is compared as it's spelled" {
  with_server(() => {
    findings = found_on("pages/bill", [("c", "passed"), ("d", "passed")])
    team = team_after(FirstRound { pages: [old_bill], findings })
    expect carried(team) == 2

    expect team.enter_page("bill", [], 2).status() == 204
    expect team.show("scope", 2).json_at("pages.0")
      == `{"key":"bill","title":"Page bill","components":[]}`
    expect carried_in_rollup(team) == 0

    team.put_page(PlannedPage { key: "bill", url: "https://example.ro/old/" }, 2)
    expect carried(team) == 0
    team.put_page(old_bill, 2)
    expect carried(team) == 2
  })
}

test "a criterion's carried findings go with it, unless one was recorded in this round" {
  with_server(() => {
    team = team_after(two_defects)
    _ = team.enter("criteria/e", round: 2)
    expect carried(team) == 4 and team.show("rollup", 2).int_at("criteria.2.untested") == 3
    expect team.delete("criteria/d", 2).status() == 204
    expect carried_in_rollup(team) == 2

    record(team, "pages/home", "c", "passed")
    refused = team.delete("criteria/c", 2)
    expect refused.status() == 409 and refused.text_at("code") == "has_findings"
    expect team.outcomes("pages/bill", 2) == ["passed in 1", "untested"]
  })
}

test "a part's carried findings go with it, and no others do" {
  with_server(() => {
    team = team_after(two_defects)
    _ = carried(team)
    _ = team.enter_page("menu", [], round: 2)
    for item in ["pages/menu", "journeys/pay", "journeys/visit", "pages/home"] {
      expect team.delete(item, 2).status() == 204
    }

    expect carried_in_rollup(team) == 2
    for item in ["pages/bill", "components/menu"] { expect team.delete(item, 2).status() == 204 }

    expect carried(team) == 0
  })
}

test "a carry that races a page's new address leaves nothing carried on that page" {
  with_server(() => {
    team = team_after(two_defects)
    _ = simulate(only: [], () => tasks.all(() => carried(team), () => team.put_page(moved_bill, 2)))
    expect team.outcomes("pages/bill", 2) == ["untested", "untested"]
  })
}

test "a carry that's refused changes nothing" {
  with_server(() => {
    team = team_after(two_defects)
    _ = carried(team)
    (path, body) = ("{team.round(2)}/carry", `{"changed":[{"kind":"page","key":"home"}]}`)
    for member in [team.auditor, team.client] { expect member.post(path, body).status() == 403 }
    expect new_account("dan", "consultant").post(path, body).status() == 404
    expect team.lead.post(path, "\{}").status() == 400

    unknown = team.carry(["pages/home", "pages/menu"])
    expect unknown.status() == 400 and unknown.text_at("code") == "unknown_key"
    expect unknown.text_at("field") == "changed[1]"
    closed = team.carry(round: 1)
    expect closed.status() == 409 and closed.text_at("code") == "round_closed"
    expect carried_in_rollup(team) == 4

    first = new_team("shop").carry(round: 1)
    expect first.status() == 409 and first.text_at("code") == "first_round"
  })
}

test "a carry that's repeated under its idempotency key is done once" {
  with_server(() => {
    team = team_after(two_defects)
    (lead, path) = (with_key(team.lead, "first"), "{team.round(2)}/carry")
    expect lead.post(path, `{"changed":[]}`).body == `{"carried":4}`
    record(team, "pages/home", "c", "untested")

    expect lead.post(path, `{"changed":[]}`).body == `{"carried":4}`
    other = `{"changed":[{"kind":"page","key":"bill"}]}`
    expect lead.post(path, other).text_at("code") == "key_reused"
    expect carried_in_rollup(team) == 3
  })
}

test "a carry that races the close is in the round by the time it's closed, or is refused" {
  with_server(() => {
    team = team_after(two_defects)
    ends = simulate(
      only: [],
      () => tasks.all(
        () => team.carry().status(),
        () => {
          expect team.close(2).status() == 204
          carried_in_rollup(team)
        },
      ),
    )
    expect ends is (200, 4) | (409, 0)
    expect carried_in_rollup(team) == ends.1
  })
}

test "a failure that's recorded during two carries is kept" {
  with_server(() => {
    team = team_after(two_defects)
    _ = simulate(
      only: [],
      () => tasks.all(
        () => carried(team),
        () => record(team, "pages/home", "c", "failed"),
        () => carried(team),
      ),
    )
    expect team.outcomes("pages/home", 2) == ["failed", "not_applicable in 1"]
    expect carried_in_rollup(team) == 3
  })
}

test "a carry replaces the last one whole, or not at all, whatever fails on the way" {
  set_time_limit(120s)
  with_server(() => {
    team = team_after(two_defects)
    expect carried(team, ["components/menu"]) == 3
    reply = simulate(() => team.carry(["pages/home"]))

    expect becomes_true(1m, () => team.show("rollup", 2).end is :status(200))
    count = carried_in_rollup(team)
    expect count == 2 or (count == 3 and reply.end is not :status(200))
  })
}

// ## A check that has failed in this round

fn verdict_on_paying(team: Team) -> Text { team.show("rollup", 2).text_at("journeys.0.verdict") }

test "a failure that's withdrawn stays untested, in its round and the next" {
  with_server(() => {
    team = billing_team([("c", "passed"), ("d", "passed")])
    expect team.carry().body == `{"carried":2}`
    for outcome in ["failed", "untested"] { record(team, "pages/bill", "c", outcome) }

    expect carried(team) == 1
    expect team.outcomes("pages/bill", 2) == ["untested", "passed in 1"]
    expect verdict_on_paying(team) == "untested" and to_retest(team) == []
    expect ints(team.progress(), ["compared", "only_after"]) == [0, 0]

    team.next_round(2)
    expect carried(team, round: 3) == 1
    expect team.outcomes("pages/bill", 3) == ["untested", "passed in 1"]
  })
}

test "a check that has failed isn't carried when it's entered again, but can still be passed" {
  with_server(() => {
    team = billing_team([("c", "passed"), ("d", "passed")])
    for outcome in ["failed", "passed", "untested"] { record(team, "pages/bill", "c", outcome) }
    for outcome in ["passed", "untested"] { record(team, "pages/bill", "d", outcome) }
    expect team.delete("criteria/c", 2).status() == 204
    expect team.enter("criteria/c", round: 2).status() == 204

    expect carried(team) == 1
    expect team.outcomes("pages/bill", 2) == ["passed in 1", "untested"]  // `c` is now after `d`.
    record(team, "pages/bill", "c", "passed")
    expect verdict_on_paying(team) == "passed"

    team.next_round(2)
    expect carried(team, round: 3) == 2
  })
}

// What a check that passed in round 1 shows after these outcomes in round 2, and then a carry.
fn line_after(history: [Outcome]) -> Text {
  if history.last() is some(last) and last is not :untested { return last.name }
  if history.has(:failed) { "untested" } else { "passed in 1" }
}

// Each criterion has a history of its own. The page and the component share a key, and only one of
// them is worked on.
test "whatever is recorded, withdrawn or entered again, a carry leaves out just what has failed" {
  set_time_limit(120s)
  (worked_on, other) = each(("pages/x", "components/x"), ("components/x", "pages/x"))
  reenters_criteria = each(false, true)
  histories = Outcome.all.flat_map(first => Outcome.all.flat_map(second => {
    Outcome.all.map(third => [first, second, third, :untested])
  }))

  criteria = List.filled_by(histories.size, at => "c{at}")
  with_server(() => {
    team = new_team()
    for key in criteria { enter_item(team, "criteria/{key}", 1) }
    for path in [worked_on, other] {
      enter_item(team, path, 1)
      expect team.record(path, criteria.map(key => (key[..], "passed"))).status() == 204
    }

    team.next_round()
    for step in 0..4 {
      outcomes = List.filled_by(criteria.size, at => (criteria[at][..], histories[at][step].name))
      expect team.record(worked_on, outcomes, 2).status() == 204
      _ = carried(team)
      expect team.outcomes(worked_on, 2)
        == histories.map(history => line_after(history[..step + 1]))
    }

    items: List<Text> = if reenters_criteria {
      criteria.map(key => "criteria/{key}")
    } else {
      [worked_on]
    }

    for item in items {
      expect team.delete(item, 2).status() == 204
      enter_item(team, item)
    }

    _ = carried(team)
    expect team.outcomes(worked_on, 2) == histories.map(history => line_after(history))
    expect team.outcomes(other, 2).all(line => line == "passed in 1")
  })
}

// ## Any order of work

// The parts of `two_defects`, in the order of the retest list.
table SitePart | path: Str {
  menu         | "components/menu"
  home         | "pages/home"
  bill         | "pages/bill"
}

type Action = record(SitePart, Criterion, Outcome) | carry(SitePart?) | move_bill(Bool) | next_round
type Actions = List<Action> where it.size <= 12

// What the auditor really found, and in which round. It knows nothing of carrying.
data Made { found: Found, round: Int }

fn Made.is_of(self, part: SitePart, criterion: Criterion) -> Bool {
  @found.part == part.path and @found.criterion == criterion.name
}

// `history` has the oldest first.
fn check_against(team: Team, history: [Made], round: Int) {
  var defects = List<Text>()
  for part in SitePart.all {
    shown = team.outcomes(part.path, round)
    for criterion in Criterion.all {
      line = shown[Int(criterion)]
      last = history.last_where(made => made.is_of(part, criterion))
        else panic("round 1 made every check")
      if last.round == round {
        expect line == last.found.outcome
      } else if last.found.outcome == "failed" {
        expect line == "untested"
        defects.push("{part.path} {criterion.name} {last.round}")
      } else {
        expect line == "untested" or line == "{last.found.outcome} in {last.round}"
      }
    }
  }

  expect to_retest(team, round) == defects
}

test "no order of work carries a stale finding, changes progress or loses a defect" (
  actions: Actions,
) {
  set_time_limit(240s)
  with_server(() => {
    team = team_after(two_defects)
    var round = 2, history = two_defects.findings.map(found => Made { found, round: 1 })
    for action in actions {
      match action {
        :record(part, criterion, outcome) => {
          record(team, part.path, criterion.name, outcome.name, round)
          history.retain(made => not (made.is_of(part, criterion) and made.round == round))
          found = Found { part: part.path, criterion: criterion.name, outcome: outcome.name }
          if outcome is not :untested { history.push(Made { found, round }) }
        }
        :carry(changed) => {
          before = team.progress(round - 1, round).body
          _ = carried(team, if changed is some(part) { [part.path] } else { [] }, round)
          expect team.progress(round - 1, round).body == before
        }
        :move_bill(is_back) => team.put_page(if is_back { bill } else { moved_bill }, round)
        :next_round => {
          team.next_round(round)
          round += 1
        }
      }

      check_against(team, history, round)
    }
  })
}
