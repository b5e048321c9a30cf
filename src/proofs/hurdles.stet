// The lemmas that tie what the code keeps about each journey to the findings.
part of repairs

// ## Terms

spec fn Hurdles.describes(self, round: Round, done: [Fix], journey: Journey) -> Bool {
  @journey == journey.key
    and @is_tested == (every page in journey.pages {
      every part in page.parts { round.is_tested(part) }
    })
    and every part: Part { @blockers.has(part) == blocks(round, done, part, journey) }
}

spec fn describe_all(hurdles: [Hurdles], round: Round, done: [Fix], journeys: [Journey]) -> Bool {
  hurdles.size == journeys.size
    and every at in 0..hurdles.size { hurdles[at].describes(round, done, journeys[at]) }
}

spec fn Hurdles.is_without(self, part: Part, before: Hurdles) -> Bool {
  @journey == before.journey
    and @is_tested == before.is_tested
    and @is_stuck == before.is_stuck
    and every other: Part {
      @blockers.has(other) == (before.blockers.has(other) and other != part)
    }
}

spec fn unblocked(hurdles: [Hurdles], part: Part) -> [Text] {
  hurdles.filter(each => each.is_unblocked_by(part)).map(each => each.journey)
}

spec fn left_untested(hurdles: [Hurdles], part: Part) -> [Text] {
  hurdles.filter(each => not each.is_tested and each.is_cleared_by(part)).map(each => each.journey)
}

spec fn left_blocked(hurdles: [Hurdles], part: Part) -> [Text] {
  hurdles
    .filter(each => each.blockers.has(part) and not each.is_cleared_by(part))
    .map(each => each.journey)
}

spec fn Fix.follows_from(self, hurdles: [Hurdles]) -> Bool {
  @unblocks == unblocked(hurdles, @part)
    and @leaves_untested == left_untested(hurdles, @part)
    and @still_blocked == left_blocked(hurdles, @part)
}

spec fn Candidate.describes(self, round: Round) -> Bool {
  @criteria == failed_criteria(round, @part) and @pages_affected == pages_showing(round, @part)
}

spec fn Candidate.is_placed_in(self, hurdles: [Hurdles]) -> Bool {
  (every at in @journeys { 0 <= at < hurdles.size })
    and every at in 0..hurdles.size { @journeys.has(at) == hurdles[at].blockers.has(@part) }
}

spec fn Fix.is_for(self, candidate: Candidate) -> Bool {
  @part == candidate.part
    and @criteria == candidate.criteria
    and @pages_affected == candidate.pages_affected
}

// ## Lemmas

proof fn same_journeys(
  hurdles: [Hurdles],
  round: Round,
  done: [Fix],
  part: Part,
  journeys: [Journey],
) {
  require describe_all(hurdles, round, done, journeys)

  claim unblocked(hurdles, part) == would_pass(round, done, part, journeys)

  if hurdles.size > 0 {
    last = hurdles.size - 1
    same_journeys(hurdles[..last], round, done, part, journeys[..last])
    same_journey(hurdles[last], round, done, part, journeys[last])
    prove hurdles == hurdles[..last] + [hurdles[last]]
    prove journeys == journeys[..last] + [journeys[last]]
  }
}

proof fn same_journey(hurdles: Hurdles, round: Round, done: [Fix], part: Part, journey: Journey) {
  require hurdles.describes(round, done, journey)

  claim hurdles.is_unblocked_by(part) == unblocks(round, done, part, journey)
}

proof fn is_best(hurdles: [Hurdles], round: Round, skip: [Part], done: [Fix], fix: Fix) {
  require describe_all(hurdles, round, done, round.journeys)
  require fix.unblocks == unblocked(hurdles, fix.part)
  require every part in round.parts {
    if round.has_defect(part)
        and not skip.has(part)
        and done.count(made => made.part == part) == 0 {
      unblocked(hurdles, part).size <= fix.unblocks.size
    }
  }

  claim is_best_next(round, skip, done, fix)

  same_journeys(hurdles, round, done, fix.part, round.journeys)
}

proof fn same_leftovers(
  hurdles: [Hurdles],
  round: Round,
  done: [Fix],
  part: Part,
  journeys: [Journey],
) {
  require describe_all(hurdles, round, done, journeys)

  claim left_untested(hurdles, part) == would_be_untested(round, done, part, journeys)
  claim left_blocked(hurdles, part) == would_still_fail(round, done, part, journeys)

  if hurdles.size > 0 {
    last = hurdles.size - 1
    same_leftovers(hurdles[..last], round, done, part, journeys[..last])
    same_journey(hurdles[last], round, done, part, journeys[last])
    same_blockers(hurdles[last], round, done, part, journeys[last])
    prove hurdles == hurdles[..last] + [hurdles[last]]
    prove journeys == journeys[..last] + [journeys[last]]
  }
}

proof fn same_blockers(hurdles: Hurdles, round: Round, done: [Fix], part: Part, journey: Journey) {
  require hurdles.describes(round, done, journey)

  claim hurdles.is_cleared_by(part)
    == (blocks(round, done, part, journey) and not needs_more(round, done, part, journey))
}

proof fn details_are_true(hurdles: [Hurdles], round: Round, done: [Fix], fix: Fix) {
  require describe_all(hurdles, round, done, round.journeys)
  require fix.follows_from(hurdles)
  require fix.criteria == failed_criteria(round, fix.part)
  require fix.pages_affected == pages_showing(round, fix.part)

  claim has_true_details(round, done, fix)

  same_leftovers(hurdles, round, done, fix.part, round.journeys)
}

proof fn one_for_each_broken_part(candidates: [Candidate], round: Round) {
  require candidates.map(candidate => candidate.part)
    == round.parts.filter(part => round.has_defect(part))

  claim every part in round.parts {
    candidates.count(candidate => candidate.part == part) == Int(round.has_defect(part))
  }
}
