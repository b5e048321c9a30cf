// The reports, which any member of an audit may read. Each is worked out from one snapshot.
import error
import json { Json }
import server/db { Tx }
import server/http
import server/verbs { Verbs }
import ./access { Member }
import ./criteria { Tally }
import ./names { Slug }
import ./progress { Progress }
import ./repairs { Fix, Skipped }
import ./round { Journey, Kind, Page, Part }
import ./scope
import ./stored { Stored }
import ./turns
import ./verdicts { Rollup, Verdict }

pub fn add_routes(edit router: http.Router<access.Bearer>) {
  // The largest round has 120,000 findings. The reports on them are computed off the core, but
  // reading the rows and writing the reply aren't. Comparing two such rounds takes 128 to 256 MiB.
  router.with(http.Options { cpu: 2s, memory: 512 << 20, time_limit: 60s }, group => {
    group.read("GET /audits/:audit/rounds/:round/rollup", show_rollup)
    group.read("GET /audits/:audit/rounds/:round/ranking", show_ranking)
    group.read("GET /audits/:audit/rounds/:round/repair-order", show_repair_order)
    group.read("GET /audits/:audit/progress", show_progress)
  })
}

// Waits for a turn, reads the rounds that have these numbers, and makes a report from their rows.
// Only the reading holds one of the database's connections.
fn make_report<Report: Copy + Owned>(
  member: Member,
  request: http.Request,
  numbers: [Int],
  make: pure fn([Stored]) -> Report fails error.Error,
) -> Report {
  turns.with_turn(() => {
    rows = db.snapshot(tx => {
      admitted = member.admit_again(edit tx)
      numbers.map(number => stored.read(admitted.reader(edit tx, number), edit tx))
    })

    request.compute(() => make(rows))
  })
}

// ## The rollup

data PageLine is Json {
  key: Text,
  verdict: Verdict,
  failed: List<Part>,
  untested: List<Part>,
  carried: Int,
}

data JourneyLine is Json {
  key: Text,
  verdict: Verdict,
  failed_pages: List<Text>,
  untested_pages: List<Text>,
  carried: Int,
}

data RollupReport is Json {
  defects: Int,
  carried: Int,
  criteria: List<Tally>,
  journeys: List<JourneyLine>,
  pages: List<PageLine>,
}

fn show_rollup(member: Member, request: http.Request, round: Int) -> RollupReport {
  make_report(member, request, [round], rows => rollup_report(Rollup(rows[0].round())))
}

fn rollup_report(rollup: Rollup) -> RollupReport {
  // The total is of failed checks, so a component's defect counts once however many pages show it.
  spec round = rollup.round
  claim result.defects == round.criteria.sum(key => criteria.parts_with(:failed, round, key))
  claim result.carried
    == round.criteria.sum(key => round.parts.count(part => round.is_carried(part, key)))

  // Nothing is left out, and each line is about its own criterion, journey or page.
  claim result.criteria == round.criteria.map(key => criteria.tally(round, key))
  claim result.journeys == round.journeys.map(journey => journey_line(rollup, journey))
  claim result.pages == round.pages.map(page => page_line(rollup, page))

  tallies = rollup.round.criteria.map(criterion => criteria.tally(rollup.round, criterion))
  RollupReport {
    defects: tallies.sum(tally => tally.defects.size),
    carried: tallies.sum(tally => tally.carried),
    criteria: tallies,
    journeys: rollup.round.journeys.map(journey => journey_line(rollup, journey)),
    pages: rollup.round.pages.map(page => page_line(rollup, page)),
  }
}

fn page_line(rollup: Rollup, page: Frozen<Page>) -> PageLine {
  claim result.key == page.key and result.verdict == rollup.page_verdict(page)
  claim result.failed == page.parts.filter(part => rollup.round.has_defect(part))
  claim result.untested == page.parts.filter(part => not rollup.round.is_tested(part))
  claim result.carried == rollup.round.carried_on_pages([page])

  PageLine {
    key: page.key,
    verdict: rollup.page_verdict(page),
    failed: page.parts.filter(part => rollup.standing(part).has_defect),
    untested: page.parts.filter(part => not rollup.standing(part).is_tested),
    carried: rollup.count_carried([page]),
  }
}

fn journey_line(rollup: Rollup, journey: Journey) -> JourneyLine {
  spec round = rollup.round
  claim result.key == journey.key and result.verdict == rollup.journey_verdict(journey)
  claim result.failed_pages
    == journey.pages.filter(page => round.page_fails(page)).map(page => page.key)
  claim result.untested_pages
    == journey.pages
      .filter(page => not round.page_fails(page) and not round.page_passes(page))
      .map(page => page.key)
  claim result.carried == round.carried_on_pages(journey.pages)

  JourneyLine {
    key: journey.key,
    verdict: rollup.journey_verdict(journey),
    failed_pages: pages_with(:failed, rollup, journey),
    untested_pages: pages_with(:untested, rollup, journey),
    carried: rollup.count_carried(journey.pages),
  }
}

fn pages_with(verdict: Verdict, rollup: Rollup, journey: Journey) -> List<Text> {
  journey.pages.filter(page => rollup.page_verdict(page) == verdict).map(page => page.key)
}

// ## Repairs

data Ranking is Json { components: List<Fix> }

fn show_ranking(member: Member, request: http.Request, round: Int) -> Ranking {
  make_report(member, request, [round], rows => {
    Ranking { components: repairs.ranking(Rollup(rows[0].round())) }
  })
}

data RepairOrder is Json { fixes: List<Fix>, skipped: List<Skipped>? }

// This reads ?skip=component:chat,page:news. An empty `skip` is none.
data Skipping is http.Query { skip: Text? }

const max_skip_entries = 50

fn show_repair_order(
  member: Member,
  request: http.Request,
  round: Int,
  query: Skipping,
) -> RepairOrder {
  skip = if query.skip is some(text) { parse_skip(text) } else { [] }
  make_report(member, request, [round], rows => {
    rollup = Rollup(rows[0].round())
    scope.check_known("skip", skip, rollup.round.parts)
    repair_report(rollup, skip)
  })
}

fn parse_skip(text: Str) -> List<Part> {
  entries = text.split(',').list()
  if entries.size > max_skip_entries {
    fail error.with_field(error.bad_request("must have at most {max_skip_entries} entries"), "skip")
  }

  List.filled_by(entries.size, at => {
    error.check_field("skip[{at}]", parse_part(entries[at]), "must be component:KEY or page:KEY")
  })
}

fn parse_part(entry: Str) -> Part? {
  (kind, key) = entry.cut(':')
  Part { kind: try Kind.from_name(kind), key: try Slug.of(try key) }
}

fn repair_report(rollup: Rollup, skip: [Part]) -> RepairOrder {
  claim (result.skipped is none) == skip.is_empty()

  // Each broken part is listed exactly once: in `skipped` if it was named, and otherwise in
  // `fixes`.
  claim every part in rollup.round.parts {
    is_broken = rollup.round.has_defect(part)
    (result.skipped else []).count(each => each.part == part) == Int(is_broken and skip.has(part))
      and result.fixes.count(fix => fix.part == part) == Int(is_broken and not skip.has(part))
  }

  RepairOrder {
    fixes: repairs.repair_order(rollup, skip),
    skipped: if skip.is_empty() { none } else { repairs.skipped(rollup, skip) },
  }
}

// ## Progress

data Between is http.Query { from: Int, to: Int }

fn show_progress(member: Member, request: http.Request, rounds: Between) -> Progress {
  // The other way round, each regression would be reported as a fix.
  if rounds.from >= rounds.to {
    fail error.bad_request("`from` has to be an earlier round than `to`.")
  }

  make_report(member, request, [rounds.from, rounds.to], rows => {
    progress.compare(rows[0].round(), rows[1].round())
  })
}
