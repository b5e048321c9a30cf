// The lemmas that tie what the code keeps about each journey to the findings.
part of repairs

proof fn same_journeys(
  hurdles: [Hurdles],
  round: Round,
  done: [Fix],
  part: Part,
  journeys: [Journey],
) {
  require describe_all(hurdles, round, done, journeys)

  claim unblocked(hurdles, part) == would_pass(round, done, part, journeys)

  if hurdles.size > 0 {
    last = hurdles.size - 1
    same_journeys(hurdles[..last], round, done, part, journeys[..last])
    same_journey(hurdles[last], round, done, part, journeys[last])
    prove hurdles == hurdles[..last] + [hurdles[last]]
    prove journeys == journeys[..last] + [journeys[last]]
  }
}

proof fn same_journey(hurdles: Hurdles, round: Round, done: [Fix], part: Part, journey: Journey) {
  require hurdles.describes(round, done, journey)

  claim hurdles.is_unblocked_by(part) == unblocks(round, done, part, journey)
}

proof fn is_best(hurdles: [Hurdles], round: Round, skip: [Part], done: [Fix], fix: Fix) {
  require describe_all(hurdles, round, done, round.journeys)
  require fix.unblocks == unblocked(hurdles, fix.part)
  require every part in round.parts {
    if round.has_defect(part)
        and not skip.has(part)
        and done.count(made => made.part == part) == 0 {
      unblocked(hurdles, part).size <= fix.unblocks.size
    }
  }

  claim is_best_next(round, skip, done, fix)

  same_journeys(hurdles, round, done, fix.part, round.journeys)
}

proof fn same_leftovers(
  hurdles: [Hurdles],
  round: Round,
  done: [Fix],
  part: Part,
  journeys: [Journey],
) {
  require describe_all(hurdles, round, done, journeys)

  claim left_untested(hurdles, part) == would_be_untested(round, done, part, journeys)
  claim left_blocked(hurdles, part) == would_still_fail(round, done, part, journeys)

  if hurdles.size > 0 {
    last = hurdles.size - 1
    same_leftovers(hurdles[..last], round, done, part, journeys[..last])
    same_journey(hurdles[last], round, done, part, journeys[last])
    same_blockers(hurdles[last], round, done, part, journeys[last])
    prove hurdles == hurdles[..last] + [hurdles[last]]
    prove journeys == journeys[..last] + [journeys[last]]
  }
}

proof fn same_blockers(hurdles: Hurdles, round: Round, done: [Fix], part: Part, journey: Journey) {
  require hurdles.describes(round, done, journey)

  claim hurdles.is_cleared_by(part)
    == (blocks(round, done, part, journey) and not needs_more(round, done, part, journey))
}

proof fn details_are_true(hurdles: [Hurdles], round: Round, done: [Fix], fix: Fix) {
  require describe_all(hurdles, round, done, round.journeys)
  require fix.follows_from(hurdles)
  require fix.criteria == failed_criteria(round, fix.part)
  require fix.pages_affected == pages_showing(round, fix.part)

  claim has_true_details(round, done, fix)

  same_leftovers(hurdles, round, done, fix.part, round.journeys)
}

proof fn one_for_each_broken_part(candidates: [Candidate], round: Round) {
  require candidates.map(candidate => candidate.part)
    == round.parts.filter(part => round.has_defect(part))

  claim every part in round.parts {
    candidates.count(candidate => candidate.part == part) == Int(round.has_defect(part))
  }
}
