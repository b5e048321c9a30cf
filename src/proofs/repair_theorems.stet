// What a client can rely on, which follows from the claims on the ranking and the repair order.
part of repairs

// What a client is promised comes true. Suppose that `after` is `before` with the repairs made, so
// that their failed checks pass and nothing else has changed. Then a journey that the last repair
// unblocks was failing, and now passes.
pub proof fn promise_is_kept(
  before: Round,
  after: Rollup,
  done: [Fix],
  last: Part,
  journey: Journey,
) {
  require unblocks(before, done, last, journey)
  require after.round.criteria == before.criteria
  require every part: Part {
    every criterion in before.criteria {
      is_repaired = part == last or any fix in done { fix.part == part }
      was = before.outcome(part, criterion)
      after.round.outcome(part, criterion)
        == if is_repaired and was == :failed { :passed } else { was }
    }
  }

  claim any page in journey.pages { before.page_fails(page) }
  claim after.journey_verdict(journey) == :passed
}

// Skipping a defect doesn't hide it. No fix promises that a journey on which it stands will pass or
// have no known defect, and each of that journey's fixes says that it needs another repair.
pub proof fn skipped_part_still_blocks(rollup: Rollup, skip: [Part], at: Size, journey: Journey) {
  spec round = rollup.round
  spec order = repair_order(rollup, skip)

  require at < order.size and is_stuck(round, skip, journey)

  claim not unblocks(round, order[..at], order[at].part, journey)
  claim needs_more(round, order[..at], order[at].part, journey)
}

// No other order would have a journey lose its last defect sooner. Suppose that a client makes the
// first `at` fixes, and that making `others` next, none of them skipped, would clear a journey.
// Then going on in order clears one too, in no more repairs.
pub proof fn no_order_is_sooner(
  rollup: Rollup,
  skip: [Part],
  at: Size,
  others: [Fix],
  journey: Journey,
) {
  spec round = rollup.round
  spec order = repair_order(rollup, skip)

  require round.lists_all_parts() and round.journeys.has(journey) and at <= order.size
  require every fix in others { not skip.has(fix.part) }
  require clears(round, order[..at], order[..at] + others, journey)

  claim clears_within(round, order, at, others.size)

  each_mends_one(round, order[..at], others, journey)
  nearest_is_cleared(round, skip, order, at, others.size, journey)
}
