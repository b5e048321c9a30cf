// Compares the server's reports with a slow model, on generated audits. The model is written from
// the spec's words, and calls none of the server's code.
import json
import keys { KeyChecks }
import server/scenarios { Reply }
import ./scenes { Team, new_team, with_server }

with scenarios
with Keys, KeyChecks = scenes.fake_keys()

// Passes are the commonest, or a journey would hardly ever pass.
table Mark | outcome: Str {
  pass_a   | "passed"
  pass_b   | "passed"
  pass_c   | "passed"
  fail_a   | "failed"
  fail_b   | "failed"
  exempt   | "not_applicable"
  skipped  | "untested"
}

// The first three parts are components, and the others are pages. Each has two criteria.
const part_keys: List<Text> = ["menu", "form", "search", "home", "bill", "help"]
type Marks = [[Mark; 2]; 6]

// `shows` has each page's components, and `visits` each journey's pages. Journey n always has page
// n.
data Site { shows: [[Bool; 3]; 3], visits: [[Bool; 3]; 3] }

fn where_true(size: Size, test_at: fn(Int) -> Bool) -> List<Int> {
  List.filled_by(size, at => at).filter(at => test_at(at))
}

fn Site.pages_of(self, journey: Int) -> List<Int> {
  where_true(3, page => page == journey or @visits[journey][page])
}

fn Site.components_of(self, page: Int) -> List<Int> { where_true(3, part => @shows[page][part]) }

// ## The model

fn Site.verdict(self, marks: Marks, pages: [Int]) -> Str {
  var met = List<Mark>()
  for page in pages {
    for part in @components_of(page) + [3 + page] { met.extend(marks[part]) }
  }

  if met.any(mark => mark.outcome == "failed") { return "failed" }
  if met.any(mark => mark.outcome == "untested") { "untested" } else { "passed" }
}

fn is_broken(marks: Marks, part: Int) -> Bool { marks[part].any(mark => mark.outcome == "failed") }

fn repaired(take marks: Marks, part: Int) -> Marks {
  for edit mark in marks[part] {
    if mark.outcome == "failed" { mark = :pass_a }
  }

  marks
}

// The failing journeys that would have `verdict` after the part's repair.
fn Site.moved_to(self, verdict: Str, marks: Marks, part: Int) -> List<Text> {
  where_true(3, journey => {
    @verdict(marks, @pages_of(journey)) == "failed"
      and @verdict(repaired(marks, part), @pages_of(journey)) == verdict
  }).map(journey => "j{journey}")
}

// How many checks went from one of `before` to one of `after`.
fn count_moves(first: Marks, second: Marks, before: [Str], after: [Str]) -> Int {
  where_true(12, at => {
    before.has(first[at / 2][at % 2].outcome) and after.has(second[at / 2][at % 2].outcome)
  }).size
}

// ## The comparison

fn enter_site(team: Team, site: Site) {
  for criterion in 0..2 { _ = team.enter("criteria/c{criterion}") }
  for part in 0..3 { _ = team.enter("components/{part_keys[part]}") }
  for page in 0..3 {
    _ = team.enter_page(
      part_keys[3 + page],
      site.components_of(page).map(part => part_keys[part][..]),
    )
  }

  for journey in 0..3 {
    _ = team.enter_journey(
      "j{journey}",
      site.pages_of(journey).map(page => part_keys[3 + page][..]),
    )
  }
}

fn record_marks(team: Team, marks: Marks, number: Int) {
  for part, key in part_keys {
    path = if part < 3 { "components/{key}" } else { "pages/{key}" }
    outcomes = [("c0", marks[part][0].outcome), ("c1", marks[part][1].outcome)]
    expect team.record(path, outcomes, number).status() == 204
  }
}

fn check_rollup(shown: Reply, site: Site, marks: Marks) {
  for at in 0..3 {
    expect shown.text_at("pages.{at}.verdict") == site.verdict(marks, [at])
    expect shown.text_at("journeys.{at}.verdict") == site.verdict(marks, site.pages_of(at))
  }

  for criterion in 0..2 {
    found = ["failed", "untested", "passed", "not_applicable"].filter(outcome => {
      marks.any(row => row[criterion].outcome == outcome)
    })

    expect shown.text_at("criteria.{criterion}.verdict") == found[0]
  }

  expect shown.int_at("defects") == marks.sum(row => row.count(mark => mark.outcome == "failed"))
}

// Returns the part that the fix at `path` is for.
fn check_fix(shown: Reply, path: Str, site: Site, marks: Marks) -> Int {
  part = part_keys.find(shown.text_at("{path}.part.key")) else panic("an unknown part")
  expect is_broken(marks, part)
  expect shown.json_at("{path}.unblocks") == json.encode(site.moved_to("passed", marks, part))
  expect shown.json_at("{path}.leaves_untested")
    == json.encode(site.moved_to("untested", marks, part))
  part
}

fn check_ranking(shown: Reply, site: Site, marks: Marks) {
  ranked = List.filled_by(shown.int_at("components.size"), at => {
    check_fix(shown, "components.{at}", site, marks)
  })

  expect ranked.sorted() == where_true(3, part => is_broken(marks, part))
  expect ranked.map(part => -site.moved_to("passed", marks, part).size).is_sorted()
}

fn check_repair_order(shown: Reply, site: Site, take marks: Marks) {
  for at in 0..shown.int_at("fixes.size") {
    part = check_fix(shown, "fixes.{at}", site, marks)
    gain = site.moved_to("passed", marks, part).size
    for other in 0..6 { expect site.moved_to("passed", marks, other).size <= gain }
    marks = repaired(marks, part)
  }

  expect where_true(6, part => is_broken(marks, part)).is_empty()
}

fn check_progress(shown: Reply, first: Marks, second: Marks) {
  made = ["passed", "failed", "not_applicable"]
  expect shown.int_at("compared") == count_moves(first, second, made, made)
  expect shown.int_at("fixed.size") == count_moves(first, second, ["failed"], ["passed"])
  expect shown.int_at("defects_before") == count_moves(first, second, ["failed"], made)
  expect shown.int_at("defects_after") == count_moves(first, second, made, ["failed"])
  expect shown.int_at("only_before") == count_moves(first, second, made, ["untested"])
  expect shown.int_at("only_after") == count_moves(first, second, ["untested"], made)
}

test "the reports on two rounds agree with the model" (site: Site, first: Marks, second: Marks) {
  set_time_limit(120s)
  with_server(() => {
    team = new_team()
    enter_site(team, site)
    record_marks(team, first, 1)
    _ = team.close()
    _ = team.start_round()
    record_marks(team, second, 2)

    for (number, marks) in [(1, first), (2, second)] {
      check_rollup(team.show("rollup", number), site, marks)
      check_ranking(team.show("ranking", number), site, marks)
      check_repair_order(team.show("repair-order", number), site, marks)
    }

    check_progress(team.client.get("{team.path}/progress?from=1&to=2"), first, second)
  })
}
