// Helpers for the tests that run the real server beside an empty database, on a simulated network
// and clock.
import json
import keys { FakeKeys }
import server/db { Schema }
import server/scenarios { Reply, TestClient, as_user, served_routes, wait }
import server/test_db
import ./database
import ./main as server
import ./samples { part_from }

const admin_token: Str = "the admin's token for tests"

// The test database accepts any client, so its password is empty.
pub fn fake_keys() -> FakeKeys {
  FakeKeys.with_keys([("DATABASE_URL", "".bytes), ("ADMIN_TOKEN", admin_token.bytes)])
}

pub fn with_server(scene: fn()) { test_db.run(server.main, database.Migrations.steps, scene) }

pub fn with_token(name: Str, token: Str) -> TestClient {
  as_user(name).with_header("authorization", "Bearer {token}")
}

pub fn with_key(client: TestClient, key: Str) -> TestClient {
  client.with_header("idempotency-key", key)
}

pub fn admin() -> TestClient { with_token("admin", admin_token) }

pub fn new_account(name: Str, role: Str) -> TestClient {
  body = json.object().put("name", name).put("role", role).finish()
  with_token(name, admin().post("/accounts", body).text_at("token"))
}

// An audit with someone in each role. `path` is the start of its routes.
pub data Team { path: Text, lead: TestClient, auditor: TestClient, client: TestClient }

// The accounts are called `name`-lead, `name`-auditor and `name`-client.
pub fn new_team(name: Str = "bank") -> Team {
  lead = new_account("{name}-lead", "consultant")
  id = lead.post("/audits", json.object().put("title", "{name}'s site").finish()).text_at("id")
  team = Team {
    path: "/audits/{id}",
    lead,
    auditor: new_account("{name}-auditor", "consultant"),
    client: new_account("{name}-client", "client"),
  }

  for role in ["auditor", "client"] { expect team.set_role("{name}-{role}", role).status() == 204 }
  team
}

pub fn Team.set_role(self, name: Str, role: Str) -> Reply {
  @lead.put("{@path}/members/{name}", json.object().put("role", role).finish())
}

pub fn Team.round(self, number: Int = 1) -> Text { "{@path}/rounds/{number}" }

pub fn Team.close(self, number: Int = 1) -> Reply { @lead.post("{@round(number)}/close", "") }

pub fn Team.start_round(self) -> Reply { @lead.post("{@path}/rounds", "") }

// Closes the round that has this number, and opens the next.
pub fn Team.next_round(self, closing: Int = 1) {
  expect @close(closing).status() == 204
  expect @start_round().status() == 201
}

// The lead enters an item of the scope, at a path such as "pages/home".
pub fn Team.enter(self, item: Str, body: Str = `{"title":"Title"}`, round: Int = 1) -> Reply {
  @lead.put("{@round(round)}/{item}", body)
}

pub fn Team.enter_page(self, key: Str, components: [Str], round: Int = 1) -> Reply {
  body = json.object().put("title", "Page {key}").put("components", components).finish()
  @enter("pages/{key}", body, round)
}

pub fn Team.enter_journey(self, key: Str, pages: [Str], round: Int = 1) -> Reply {
  body = json.object().put("title", "Journey {key}").put("pages", pages).finish()
  @enter("journeys/{key}", body, round)
}

pub fn Team.delete(self, item: Str, round: Int = 1) -> Reply {
  @lead.delete("{@round(round)}/{item}")
}

// What the client sees at a path such as "scope".
pub fn Team.show(self, path: Str, round: Int = 1) -> Reply { @client.get("{@round(round)}/{path}") }

pub fn Team.progress(self, from: Int = 1, to: Int = 2) -> Reply {
  @client.get("{@path}/progress?from={from}&to={to}")
}

// Each outcome on a part such as "pages/home". One that's carried reads as "passed in 1".
pub fn Team.outcomes(self, part: Str, round: Int = 1) -> List<Text> {
  json.parse(@show("{part}/findings", round).body).at("findings").items().map(line => {
    outcome = line.at("outcome").text()
    if line.at("tested_in").opt_int() is some(number) { "{outcome} in {number}" } else { outcome }
  })
}

// A team whose first round has two criteria, and a menu that both of its pages show.
pub fn planned_team(name: Str = "bank") -> Team {
  team = new_team(name)
  for item in ["criteria/1.1.1", "criteria/2.1.1", "components/menu"] {
    expect team.enter(item, json.object().put("title", "{name}'s {item}").finish()).status() == 204
  }

  for page in ["home", "bill"] { expect team.enter_page(page, ["menu"]).status() == 204 }
  team
}

// A page for a `FirstRound` to enter.
pub data PlannedPage { key: Text, components: List<Text> = [], url: Text? = none }

pub fn Team.put_page(self, page: PlannedPage, round: Int = 1, title: Str = "Title") {
  body = json.object().put("title", title).put("url", page.url).put("components", page.components)
  expect @enter("pages/{page.key}", body.finish(), round).status() == 204
}

// An outcome that an auditor records on a part such as "pages/bill".
pub data Found { part: Text, criterion: Text, outcome: Text, note: Text = "" }

// A finding for each (criterion, outcome) on one part.
pub fn found_on(part: Str, outcomes: [(Str, Str)]) -> List<Found> {
  outcomes.map(((criterion, outcome)) => Found { part, criterion, outcome })
}

// What's entered and found in an audit's first round, in this order. A journey is a key and pages.
pub data FirstRound {
  criteria: List<Text> = ["c", "d"],
  components: List<Text> = [],
  pages: List<PlannedPage> = [PlannedPage { key: "bill" }],
  journeys: List<(Text, List<Str>)> = [("pay", ["bill"])],
  findings: List<Found> = [],
}

// A team that has done that work, and is still in round 1.
pub fn team_in(first: FirstRound, name: Str = "bank") -> Team {
  team = new_team(name)
  for key in first.criteria { expect team.enter("criteria/{key}").status() == 204 }
  for key in first.components { expect team.enter("components/{key}").status() == 204 }
  for page in first.pages { team.put_page(page) }
  for (key, pages) in first.journeys { expect team.enter_journey(key, pages).status() == 204 }
  for found in first.findings {
    body = findings_body([(found.criterion, found.outcome)], found.note)
    expect team.auditor.patch("{team.round()}/{found.part}/findings", body).status() == 204
  }

  team
}

// A team that has done that work and closed the round. Round 2 is open.
pub fn team_after(first: FirstRound, name: Str = "bank") -> Team {
  team = team_in(first, name)
  wait(1m)  // so that round 2's times differ from round 1's
  team.next_round()
  team
}

// A team whose one journey, `pay`, has one page, `bill`. Round 1 found each (criterion, outcome) on
// it, and round 2 is open.
pub fn billing_team(outcomes: [(Str, Str)]) -> Team {
  criteria = outcomes.map(((criterion, _)) => "{criterion}")
  team_after(FirstRound { criteria, findings: found_on("pages/bill", outcomes) })
}

// The body that records each (criterion, outcome).
pub fn findings_body(outcomes: [(Str, Str)], note: Str = "") -> Text {
  lines = outcomes.map(((criterion, outcome)) => {
    json.object().put("criterion", criterion).put("outcome", outcome).put("note", note).finish()
  })

  `{"findings":[` + lines.join(",") + "]}"
}

// The auditor records outcomes on a part such as "pages/home".
pub fn Team.record(self, part: Str, outcomes: [(Str, Str)], round: Int = 1) -> Reply {
  @auditor.patch("{@round(round)}/{part}/findings", findings_body(outcomes))
}

// `changed` has paths such as "pages/home".
pub fn Team.carry(self, changed: [Str] = [], round: Int = 2) -> Reply {
  body = json.object().put("changed", changed.map(path => part_from(path))).finish()
  @lead.post("{@round(round)}/carry", body)
}

// The method and a path of each route whose pattern begins with `prefix`, including any route
// that's added later. A path names the team's audit, its first round and its home page, and
// `account` or else its lead.
pub fn Team.routes_under(self, prefix: Str, account: Str? = none) -> List<(Text, Text)> {
  served_routes().filter(((_, pattern)) => pattern.starts_with(prefix)).map(((method, pattern)) => {
    path = pattern
      .replace("/audits/:audit", @path)
      .replace(":round", "1")
      .replace(":name", account else @lead.name)
      .replace(":key", "home")
    (method, path)
  })
}
