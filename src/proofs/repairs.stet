// The lemmas that tie what the code keeps about each journey to the findings.
part of repairs

proof fn same_journeys(
  hurdles: [Hurdles],
  round: Round,
  done: [Fix],
  part: Part,
  journeys: [Journey],
) {
  require describe_all(hurdles, round, done, journeys)

  claim unblocked(hurdles, part) == would_pass(round, done, part, journeys)

  if hurdles.size > 0 {
    last = hurdles.size - 1
    same_journeys(hurdles[..last], round, done, part, journeys[..last])
    same_journey(hurdles[last], round, done, part, journeys[last])
    prove hurdles == hurdles[..last] + [hurdles[last]]
    prove journeys == journeys[..last] + [journeys[last]]
  }
}

proof fn same_journey(hurdles: Hurdles, round: Round, done: [Fix], part: Part, journey: Journey) {
  require hurdles.describes(round, done, journey)

  claim hurdles.is_unblocked_by(part) == unblocks(round, done, part, journey)
}

proof fn is_best(hurdles: [Hurdles], round: Round, done: [Fix], fix: Fix) {
  require describe_all(hurdles, round, done, round.journeys)
  require fix.unblocks == unblocked(hurdles, fix.part)
  require every part in round.parts {
    if round.has_defect(part) and done.count(made => made.part == part) == 0 {
      unblocked(hurdles, part).size <= fix.unblocks.size
    }
  }

  claim is_best_next(round, done, fix)

  same_journeys(hurdles, round, done, fix.part, round.journeys)
}
