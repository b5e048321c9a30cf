// What the tests of carrying and of the retest list share. Unless a helper is given another round,
// it works in round 2.
import server/scenarios { Reply }
import ./scenes { FirstRound, Found, PlannedPage, Team }

pub const bill = PlannedPage { key: "bill", components: ["menu"], url: "https://example.ro/bill" }

// The defects are the menu's `c` and the bill's `d`.
pub const two_defects = FirstRound {
  components: ["menu"],
  pages: [PlannedPage { key: "home", components: ["menu"] }, bill],
  journeys: [("pay", ["home", "bill"]), ("visit", ["home"])],
  findings: [
    Found { part: "components/menu", criterion: "c", outcome: "failed", note: "no focus" },
    Found { part: "components/menu", criterion: "d", outcome: "passed" },
    Found { part: "pages/home", criterion: "c", outcome: "passed" },
    Found { part: "pages/home", criterion: "d", outcome: "not_applicable" },
    Found { part: "pages/bill", criterion: "c", outcome: "passed", note: "by keyboard" },
    Found { part: "pages/bill", criterion: "d", outcome: "failed", note: "no label" },
  ],
}

pub type Criterion = c | d

pub fn carried(team: Team, changed: [Str] = [], round: Int = 2) -> Int {
  team.carry(changed, round).int_at("carried")
}

pub fn record(team: Team, path: Str, criterion: Str, outcome: Str, round: Int = 2) {
  expect team.record(path, [(criterion, outcome)], round).status() == 204
}

// Enters a criterion, a component, or a page that shows no component.
pub fn enter_item(team: Team, item: Str, round: Int = 2) {
  reply = if item.strip_prefix("pages/") is some(key) {
    team.enter_page(key, [], round)
  } else {
    team.enter(item, round: round)
  }

  expect reply.status() == 204
}

// Each entry on a page of the list, as in "pages/bill d 1".
pub fn entries(shown: Reply) -> List<Text> {
  List.filled_by(shown.int_at("items.size"), at => {
    item = "items.{at}"
    path = "{shown.text_at("{item}.part.kind")}s/{shown.text_at("{item}.part.key")}"
    "{path} {shown.text_at("{item}.criterion")} {shown.int_at("{item}.failed_in")}"
  })
}

pub fn to_retest(team: Team, round: Int = 2) -> List<Text> { entries(team.show("retest", round)) }
