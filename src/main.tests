// Compares the server's reports with a slow model, on generated audits. The model is written from
// the spec's words, and calls none of the server's code.
import json
import keys { KeyChecks }
import server/scenarios { Reply }
import ./scenes { Team, new_team, with_server }

with scenarios
with Keys, KeyChecks = scenes.fake_keys()

// Passes are the commonest, or a journey would hardly ever pass. A check that's `withdrawn` is
// recorded as failed first, so it's never carried.
table Mark  | outcome: Str {
  pass_a    | "passed"
  pass_b    | "passed"
  pass_c    | "passed"
  fail_a    | "failed"
  fail_b    | "failed"
  exempt    | "not_applicable"
  untested  | "untested"
  withdrawn | "untested"
}

// A part is known by its index here. The components come first, and then the pages. One of each is
// called "search".
const part_keys: List<Text> = ["menu", "form", "search", "home", "bill", "search"]
const first_page = 3
type Marks = [[Mark; 2]; 6]  // for each part, on each of two criteria

fn is_component(part: Int) -> Bool { part < first_page }
fn is_page(part: Int) -> Bool { part >= first_page }

fn kind_of(part: Int) -> Str {
  if is_component(part) { "component" } else { "page" }
}

fn path_of(part: Int) -> Text { "{kind_of(part)}s/{part_keys[part]}" }

// `shows` has each page's components, and `visits` each journey's pages. Journey n always has page
// n, and is in a round's scope when that page is.
data Site { shows: [[Bool; 3]; 3], visits: [[Bool; 3]; 3] }

fn Site.page_shows(self, page: Int, component: Int) -> Bool { @shows[page - first_page][component] }

fn Site.journey_visits(self, journey: Int, page: Int) -> Bool {
  @visits[journey - first_page][page - first_page]
}

// Which criteria and parts a round has. Most are in it, or two rounds would have little in common.
type Choice = in_a | in_b | in_c | left_out
data Sample { criteria: [Choice; 2], parts: [Choice; 6] }
const everything = Sample { criteria: [:in_a; 2], parts: [:in_a; 6] }

// In a round that ends with a carry, what happens to each part.
type Fate = kept_a | kept_b | retested | changed | changed_and_retested
type Fates = [Fate; 6]

// A client skips the parts that are left out of `repairs`.
data Plan {
  site: Site,
  sample: Sample,
  marks: Marks,
  fates: Fates? = none,
  repairs: [Choice; 6] = [:in_a; 6],
}

fn Plan.is_recorded(self, part: Int) -> Bool {
  fates = @fates else return true
  fates[part] is :retested | :changed_and_retested
}

fn Plan.changed(self) -> List<Int> {
  fates = @fates else return []
  where_true(6, part => fates[part] is :changed | :changed_and_retested)
}

fn where_true(size: Size, test_at: fn(Int) -> Bool) -> List<Int> {
  List.filled_by(size, at => at).filter(at => test_at(at))
}

// ## The model

// A round. Its criteria and parts are in the order of entry. `marks` has what was recorded, and
// `carried` the outcome of each (part, criterion) that was carried. The parts in `skip` are never
// repaired.
data Model {
  site: Site,
  marks: Marks,
  criteria: List<Int> = [],
  parts: List<Int> = [],
  carried: Map<(Int, Int), Mark> = Map(),
  skip: List<Int> = [],
}

fn Model.followed_by(self, plan: Plan) -> Model {
  var next = Model {
    site: plan.site,
    marks: plan.marks,
    criteria: kept_then_added(@criteria, plan.sample.criteria),
    parts: kept_then_added(@parts, plan.sample.parts),
  }

  if plan.fates is none { return next }
  for part in copy next.parts {
    if not plan.is_recorded(part) { next.marks[part] = [:untested; 2] }
    if plan.changed().has(part) { continue }
    if is_page(part) and next.components_of(part) != @components_of(part) { continue }
    for criterion in copy next.criteria {
      if next.marks[part][criterion] is not :untested { continue }
      match @outcome(part, criterion) {
        "passed" => next.carried[(part, criterion)] = :pass_a
        "not_applicable" => next.carried[(part, criterion)] = :exempt
        else => {}
      }
    }
  }

  next
}

fn kept_then_added(earlier: [Int], choices: [Choice]) -> List<Int> {
  chosen = where_true(choices.size, at => choices[at] is not :left_out)
  earlier.filter(at => chosen.has(at)) + chosen.filter(at => not earlier.has(at))
}

fn Model.pages(self) -> List<Int> { @parts.filter(part => is_page(part)) }

fn Model.components_of(self, page: Int) -> List<Int> {
  where_true(first_page, part => @parts.has(part) and @site.page_shows(page, part))
}

// A journey has the number of its own page.
fn Model.pages_of(self, journey: Int) -> List<Int> {
  @pages().sorted().filter(page => page == journey or @site.journey_visits(journey, page))
}

fn Model.parts_on(self, pages: [Int]) -> List<Int> {
  pages.flat_map(page => @components_of(page) + [page])
}

fn Model.outcome(self, part: Int, criterion: Int) -> Str {
  if @carried.get((part, criterion)) is some(mark) {
    mark.outcome
  } else {
    @recorded(part, criterion)
  }
}

fn Model.carried_on(self, pages: [Int]) -> Int {
  @carried.keys().count(((part, _)) => @parts_on(pages).has(part))
}

fn Model.recorded(self, part: Int, criterion: Int) -> Str {
  is_in_scope = @parts.has(part) and @criteria.has(criterion)
  if is_in_scope { @marks[part][criterion].outcome } else { "untested" }
}

fn Model.verdict(self, pages: [Int]) -> Str {
  met = @parts_on(pages).flat_map(part => @criteria.map(criterion => @outcome(part, criterion)))
  if met.has("failed") { return "failed" }
  if met.has("untested") or met.is_empty() { "untested" } else { "passed" }
}

fn Model.failed_criteria(self, part: Int) -> List<Int> {
  @criteria.filter(criterion => @outcome(part, criterion) == "failed")
}

fn Model.broken_parts(self) -> List<Int> {
  where_true(6, part => not @failed_criteria(part).is_empty())
}

fn Model.repaired(take self, part: Int) -> Model {
  for criterion in @failed_criteria(part) { @marks[part][criterion] = :pass_a }
  self
}

// The failing journeys that meet the part, and would have `verdict` after its repair.
fn Model.moved_to(self, verdict: Str, part: Int) -> List<Text> {
  @pages()
    .filter(journey => {
      pages = @pages_of(journey)
      @parts_on(pages).has(part)
        and @verdict(pages) == "failed"
        and @repaired(part).verdict(pages) == verdict
    })
    .map(journey => "j{journey}")
}

// The fewest broken parts on any journey that meets the part: first of those that have no skipped
// one, and then of them all. No journey has as many as 7.
fn Model.nearness(self, part: Int) -> (Int, Int) {
  journeys = @pages().map(journey => @parts_on(@pages_of(journey))).filter(met => met.has(part))
  broken = journeys.map(met => @broken_parts().filter(each => met.has(each)))
  repairable = broken.filter(parts => not parts.any(each => @skip.has(each)))
  (repairable.map(parts => parts.size).min() else 7, broken.map(parts => parts.size).min() else 7)
}

// The broken parts that aren't skipped, the most useful repair first, with ties broken as NOTES.md
// says.
fn Model.by_usefulness(self, weighs_nearness: Bool) -> List<Int> {
  broken = @parts.filter(part => @broken_parts().has(part) and not @skip.has(part))
  broken.sorted_by(part => {
    unblocked = @moved_to("passed", part).size
    cleared = unblocked + @moved_to("untested", part).size
    nearness = if weighs_nearness { @nearness(part) } else { (0, 0) }
    blocked = cleared + @moved_to("failed", part).size
    (pages, criteria) = (@pages_affected(part), @failed_criteria(part).size)
    (-unblocked, -cleared, nearness, -blocked, -pages, -criteria, is_page(part))
  })
}

fn Model.pages_affected(self, part: Int) -> Int {
  @pages().count(page => @parts_on([page]).has(part))
}

// The checks that went from one of `before` to one of `after`, by their paths.
fn moves(first: Model, second: Model, before: [Str], after: [Str]) -> List<Text> {
  where_true(12, at => {
    before.has(first.recorded(at / 2, at % 2)) and after.has(second.recorded(at / 2, at % 2))
  })
    .map(at => "{path_of(at / 2)}/c{at % 2}")
    .sorted()
}

// The defects to retest in the last of these rounds, each with the round in which it failed.
fn to_retest(rounds: [Model]) -> List<Text> {
  now = rounds[rounds.size - 1]
  var listed = List<Text>()
  for part in now.parts.sorted_by(part => is_page(part)) {
    for criterion in now.criteria.filter(criterion => now.outcome(part, criterion) == "untested") {
      made_in =
        rounds.find_last_where(round => round.recorded(part, criterion) != "untested") else continue
      if rounds[made_in].recorded(part, criterion) == "failed" {
        listed.push("{path_of(part)}/c{criterion} {made_in}")
      }
    }
  }

  listed
}

// ## Entering a round

fn keys_of(parts: [Int]) -> List<Str> { parts.map(part => part_keys[part][..]) }

// The round began with the scope of `earlier`, and only what differs is sent.
fn edit_scope(team: Team, earlier: Model, model: Model, round: Int) {
  var replies = List<Reply>()
  for criterion in model.criteria.filter(at => not earlier.criteria.has(at)) {
    replies.push(team.enter("criteria/c{criterion}", round: round))
  }

  for part in model.parts.filter(at => is_component(at) and not earlier.parts.has(at)) {
    replies.push(team.enter(path_of(part), round: round))
  }

  for page in model.pages() {
    shown = model.components_of(page)
    if earlier.parts.has(page) and earlier.components_of(page) == shown { continue }
    replies.push(team.enter_page(part_keys[page], keys_of(shown), round))
  }

  for journey in model.pages() {
    pages = model.pages_of(journey)
    if earlier.parts.has(journey) and earlier.pages_of(journey) == pages { continue }
    replies.push(team.enter_journey("j{journey}", keys_of(pages), round))
  }

  // Journeys go before their pages, and pages before their components.
  parts = earlier.parts.filter(at => not model.parts.has(at)).sorted().reversed()
  dropped = parts.filter(at => is_page(at)).map(journey => "journeys/j{journey}")
    + parts.map(part => path_of(part))
    + earlier.criteria.filter(at => not model.criteria.has(at)).map(at => "criteria/c{at}")
  for item in dropped { replies.push(team.delete(item, round)) }

  expect replies.all(reply => reply.status() == 204)
}

fn record_marks(team: Team, model: Model, round: Int) {
  keys = ["c0", "c1"]
  for part in model.parts {
    for criterion in model.criteria.filter(at => model.marks[part][at] is :withdrawn) {
      expect team.record(path_of(part), [(keys[criterion], "failed")], round).status() == 204
    }

    outcomes =
      model.criteria.map(criterion => (keys[criterion][..], model.recorded(part, criterion)))
    expect team.record(path_of(part), outcomes, round).status() == 204
  }
}

fn carry(team: Team, plan: Plan, model: Model, round: Int) {
  changed = plan.changed().filter(part => model.parts.has(part)).map(part => path_of(part))
  expect team.carry(changed, round).int_at("carried") == model.carried.size
}

// ## The comparison

fn part_at(shown: Reply, path: Str) -> Int {
  named = "{shown.text_at("{path}.kind")}s/{shown.text_at("{path}.key")}"
  where_true(6, part => path_of(part) == named).first() else panic("an unknown part")
}

fn parts_at(shown: Reply, path: Str) -> List<Int> {
  List.filled_by(shown.int_at("{path}.size"), at => part_at(shown, "{path}.{at}")).sorted()
}

fn check_rollup(shown: Reply, model: Model) {
  pages = model.pages()
  expect shown.int_at("pages.size") == pages.size and shown.int_at("journeys.size") == pages.size
  for at, page in pages {
    expect shown.text_at("pages.{at}.verdict") == model.verdict([page])
    expect parts_at(shown, "pages.{at}.failed")
      == model.broken_parts().filter(part => model.parts_on([page]).has(part))
    expect shown.text_at("journeys.{at}.verdict") == model.verdict(model.pages_of(page))
    expect shown.int_at("pages.{at}.carried") == model.carried_on([page])
    expect shown.int_at("journeys.{at}.carried") == model.carried_on(model.pages_of(page))
  }

  expect shown.int_at("criteria.size") == model.criteria.size
  for at, criterion in model.criteria {
    outcomes = model.parts.map(part => model.outcome(part, criterion))
    found = ["failed", "untested", "passed", "not_applicable"].filter(kind => outcomes.has(kind))
    expect shown.text_at("criteria.{at}.verdict") == (found.first() else "untested")
    expect shown.int_at("criteria.{at}.untested") == outcomes.count(kind => kind == "untested")
    expect shown.int_at("criteria.{at}.carried")
      == model.carried.keys().count(check => check.1 == criterion)
  }

  expect shown.int_at("defects") == model.parts.sum(part => model.failed_criteria(part).size)
  expect shown.int_at("carried") == model.carried.size
}

fn check_retest_list(shown: Reply, rounds: [Model]) {
  listed = List.filled_by(shown.int_at("items.size"), at => {
    (part, criterion) = (part_at(shown, "items.{at}.part"), shown.text_at("items.{at}.criterion"))
    "{path_of(part)}/{criterion} {shown.int_at("items.{at}.failed_in")}"
  })

  expect listed == to_retest(rounds)
}

// Returns the part that the fix at `path` is for.
fn check_fix(shown: Reply, path: Str, model: Model) -> Int {
  part = part_at(shown, "{path}.part")
  expect model.broken_parts().has(part)
  expect shown.json_at("{path}.criteria")
    == json.encode(model.failed_criteria(part).map(at => "c{at}"))
  expect shown.int_at("{path}.pages_affected") == model.pages_affected(part)
  expect shown.json_at("{path}.unblocks") == json.encode(model.moved_to("passed", part))
  expect shown.json_at("{path}.leaves_untested") == json.encode(model.moved_to("untested", part))
  expect shown.json_at("{path}.still_blocked") == json.encode(model.moved_to("failed", part))
  part
}

fn check_ranking(shown: Reply, model: Model) {
  ranked = List.filled_by(shown.int_at("components.size"), at => {
    check_fix(shown, "components.{at}", model)
  })

  expect ranked.sorted() == model.broken_parts().filter(part => is_component(part))
  expect ranked.map(part => -model.moved_to("passed", part).size).is_sorted()
  expect ranked == model.by_usefulness(weighs_nearness: false).filter(part => is_component(part))
}

fn check_repair_order(shown: Reply, take model: Model) {
  for at in 0..shown.int_at("fixes.size") {
    part = check_fix(shown, "fixes.{at}", model)
    gain = model.moved_to("passed", part).size
    for other in 0..6 {
      expect model.skip.has(other) or model.moved_to("passed", other).size <= gain
    }

    expect part == model.by_usefulness(weighs_nearness: true)[0]
    model = model.repaired(part)
  }

  expect model.broken_parts().all(part => model.skip.has(part))
}

fn check_skipping(team: Team, plan: Plan, model: Model, round: Int) {
  skip = model.parts.filter(part => plan.repairs[part] is :left_out).reversed()
  if skip.is_empty() { return }

  entries = skip.map(part => "{kind_of(part)}:{part_keys[part]}")
  shown = team.show("repair-order?skip={entries.join(",")}", round)
  check_repair_order(shown, Model { ..model, skip })

  listed = model.parts
    .filter(part => skip.has(part) and model.broken_parts().has(part))
    .sorted_by(part => is_page(part))
  expect shown.int_at("skipped.size") == listed.size
  for at, part in listed {
    expect part_at(shown, "skipped.{at}.part") == part
    expect shown.json_at("skipped.{at}.criteria")
      == json.encode(model.failed_criteria(part).map(criterion => "c{criterion}"))
  }
}

fn checks_at(shown: Reply, field: Str) -> List<Text> {
  List
    .filled_by(shown.int_at("{field}.size"), at => {
      "{path_of(part_at(shown, "{field}.{at}.part"))}/{shown.text_at("{field}.{at}.criterion")}"
    })
    .sorted()
}

fn check_progress(shown: Reply, first: Model, second: Model) {
  (made, clear) = (["passed", "failed", "not_applicable"], ["passed", "not_applicable"])
  expect shown.int_at("compared") == moves(first, second, made, made).size
  expect checks_at(shown, "fixed") == moves(first, second, ["failed"], ["passed"])
  expect checks_at(shown, "no_longer_applies")
    == moves(first, second, ["failed"], ["not_applicable"])
  expect checks_at(shown, "still_failing") == moves(first, second, ["failed"], ["failed"])
  expect checks_at(shown, "regressed") == moves(first, second, clear, ["failed"])
  expect shown.int_at("still_clear") == moves(first, second, clear, clear).size
  expect shown.int_at("defects_before") == moves(first, second, ["failed"], made).size
  expect shown.int_at("defects_after") == moves(first, second, made, ["failed"]).size
  expect shown.int_at("only_before") == moves(first, second, made, ["untested"]).size
  expect shown.int_at("only_after") == moves(first, second, ["untested"], made).size
  expect checks_at(shown, "failing_only_before") == moves(first, second, ["failed"], ["untested"])
  expect checks_at(shown, "failing_only_after") == moves(first, second, ["untested"], ["failed"])
}

// Plays a round for each plan. Then it checks each round's reports, and the progress to it from
// each earlier one. Skipping comes first, so that they'd show anything that it changed.
fn check_audit(plans: [Plan]) {
  with_server(() => {
    team = new_team()

    // Round 0 has nothing in its scope.
    var rounds: List<Model> = [Model { site: plans[0].site, marks: plans[0].marks }]
    for at, plan in plans {
      if at > 0 { team.next_round(at) }
      rounds.push(rounds[at].followed_by(plan))
      edit_scope(team, rounds[at], rounds[at + 1], at + 1)
      record_marks(team, rounds[at + 1], at + 1)
      if at > 0 and plan.fates is not none { carry(team, plan, rounds[at + 1], at + 1) }
    }

    for to in 1..rounds.size {
      check_skipping(team, plans[to - 1], rounds[to], to)
      check_rollup(team.show("rollup", to), rounds[to])
      check_ranking(team.show("ranking", to), rounds[to])
      check_repair_order(team.show("repair-order", to), rounds[to])
      check_retest_list(team.show("retest", to), rounds[..to + 1])
      for from in 1..to {
        check_progress(team.progress(from, to), rounds[from], rounds[to])
      }
    }
  })
}

test "the reports on two rounds agree with the model" (site: Site, first: Marks, second: Marks) {
  set_time_limit(120s)
  check_audit([first, second].map(marks => Plan { site, sample: everything, marks }))
}

// With three rounds, an item can be dropped and then come back. Round 1 has nothing to carry.
test "they agree when the scope changes between rounds" (plans: [Plan; 3]) {
  set_time_limit(240s)
  check_audit([Plan { ..plans[0], fates: none }, plans[1], plans[2]])
}

// The site stays as it is, or most pages would count as changed.
test "they agree when passes are carried twice" (site: Site, marks: [Marks; 3], fates: [Fates; 2]) {
  set_time_limit(240s)
  check_audit([
    Plan { site, sample: everything, marks: marks[0] },
    Plan { site, sample: everything, marks: marks[1], fates: fates[0] },
    Plan { site, sample: everything, marks: marks[2], fates: fates[1] },
  ])
}

test "they agree when parts are skipped" (site: Site, marks: Marks, repairs: [Choice; 6]) {
  set_time_limit(120s)
  check_audit([Plan { site, sample: everything, marks, repairs }])
}

// Generated audits seldom have this. The home page is nearest, but the skipped menu is on it.
test "they agree when the nearest journey needs a repair that's skipped" {
  check_audit([
    Plan {
      site: Site {
        shows: [[true, false, false], [false, true, true], [false, true, true]],
        visits: [[false; 3]; 3],
      },
      sample: everything,
      marks: [[:fail_a; 2]; 6],
      repairs: [:left_out, :in_a, :in_a, :in_a, :in_a, :in_a],
    },
  ])
}

test "they agree when a broken page, component and criterion are dropped, and come back repaired" {
  site = Site { shows: [[true; 3]; 3], visits: [[true; 3]; 3] }
  fewer = Sample {
    criteria: [:left_out, :in_a],
    parts: [:in_a, :in_a, :left_out, :left_out, :in_a, :in_a],
  }

  check_audit([
    Plan { site, sample: everything, marks: [[:fail_a; 2]; 6] },
    Plan { site, sample: fewer, marks: [[:pass_a; 2]; 6] },
    Plan { site, sample: everything, marks: [[:pass_a; 2]; 6] },
  ])
}
