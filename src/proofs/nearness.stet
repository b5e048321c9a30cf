// The lemmas that show that the repair order clears a journey as soon as any order could.
part of repairs

// ## Terms

// Whether, for each journey that `other` blocks, `part` blocks one that has no more blockers.
// Neither of the two may be stuck.
spec fn is_as_near(hurdles: [Hurdles], part: Part, other: Part) -> Bool {
  every far in 0..hurdles.size {
    hurdles[far].is_stuck or not hurdles[far].blockers.has(other) or any near in 0..hurdles.size {
      not hurdles[near].is_stuck
        and hurdles[near].blockers.has(part)
        and hurdles[near].blockers.size <= hurdles[far].blockers.size
    }
  }
}

spec fn clears_no_stuck(hurdles: [Hurdles], part: Part) -> Bool {
  every each in hurdles { not (each.is_stuck and each.is_cleared_by(part)) }
}

spec fn marks_stuck(hurdles: [Hurdles], round: Round, skip: [Part]) -> Bool {
  hurdles.size == round.journeys.size
    and every at, each in hurdles { each.is_stuck == is_stuck(round, skip, round.journeys[at]) }
}

// ## One step

proof fn lower_is_nearer(hurdles: [Hurdles], best: Candidate, other: Candidate) {
  require every each in hurdles { each.blockers.all_distinct(part => part) }
  require clears_no_stuck(hurdles, best.part)
  require best.is_placed_in(hurdles) and other.is_placed_in(hurdles)
  require (gain(hurdles, best), distance(hurdles, best))
    <= (gain(hurdles, other), distance(hurdles, other))

  claim is_as_near(hurdles, best.part, other.part)

  // A journey that one repair clears is as near as any can be.
  prove every each in hurdles { not each.is_cleared_by(best.part) or each.blockers.size == 1 }
}

proof fn stay_stuck(
  hurdles: [Hurdles],
  round: Round,
  skip: [Part],
  done: [Fix],
  waiting: [Candidate],
) {
  require describe_all(hurdles, round, done, round.journeys) and marks_stuck(hurdles, round, skip)
  require every fix in done { not skip.has(fix.part) }
  require every candidate in waiting { not skip.has(candidate.part) }

  claim every candidate in waiting { clears_no_stuck(hurdles, candidate.part) }
}

proof fn stay_placed(waiting: [Candidate], before: [Hurdles], after: [Hurdles], repaired: Part) {
  require after.size == before.size
  require every at, each in after { each.is_without(repaired, before[at]) }
  require every candidate in waiting {
    candidate.part != repaired and candidate.is_placed_in(before)
  }

  claim every candidate in waiting { candidate.is_placed_in(after) }
}

proof fn counts_repairs_left(hurdles: Hurdles, round: Round, done: [Fix], journey: Journey) {
  require round.lists_all_parts() and round.journeys.has(journey)
  require hurdles.describes(round, done, journey) and hurdles.blockers.all_distinct(part => part)

  claim hurdles.blockers.size == repairs_left(round, done, journey)

  spec left = round.parts.filter(part => blocks(round, done, part, journey))
  prove round.parts.all_distinct(part => part)
  pigeonhole(left, part => part, hurdles.blockers)
  pigeonhole(hurdles.blockers, part => part, left)
}

proof fn is_nearest(
  hurdles: [Hurdles],
  round: Round,
  skip: [Part],
  done: [Fix],
  waiting: [Candidate],
  part: Part,
) {
  require describe_all(hurdles, round, done, round.journeys)
  require marks_stuck(hurdles, round, skip)
  require every each in hurdles { each.blockers.all_distinct(blocker => blocker) }
  require every candidate in waiting { is_as_near(hurdles, part, candidate.part) }
  require every other in round.parts {
    done.count(fix => fix.part == other) + waiting.count(candidate => candidate.part == other)
      == if round.has_defect(other) and not skip.has(other) { 1 } else { 0 }
  }

  claim if round.lists_all_parts() { helps_nearest(round, skip, done, part) }

  if round.lists_all_parts() {
    prove every at in 0..hurdles.size {
      hurdles[at].blockers.size == repairs_left(round, done, round.journeys[at])
    } by {
      counts_repairs_left(hurdles[at], round, done, round.journeys[at])
    }
  }
}

// ## Many steps

proof fn mends_one(round: Round, done: [Fix], fix: Fix, journey: Journey) {
  claim repairs_left(round, done + [fix], journey)
    == repairs_left(round, done, journey)
      - Int(round.parts.has(fix.part) and blocks(round, done, fix.part, journey))

  if round.parts.find(fix.part) is some(at) {
    count_differs_at(
      round.parts,
      at,
      part => blocks(round, done + [fix], part, journey),
      part => blocks(round, done, part, journey),
    )
  }
}

proof fn each_mends_one(round: Round, done: [Fix], more: [Fix], journey: Journey) {
  claim 0
    <= repairs_left(round, done, journey) - repairs_left(round, done + more, journey)
    <= more.size

  if more.size > 0 {
    last = more.size - 1
    each_mends_one(round, done, more[..last], journey)
    mends_one(round, done + more[..last], more[last], journey)
  }
}

proof fn nearest_is_cleared(
  round: Round,
  skip: [Part],
  order: [Fix],
  at: Int,
  most: Int,
  journey: Journey,
) {
  decreases most
  require round.lists_all_parts() and round.journeys.has(journey) and 0 <= at <= order.size
  require every step, fix in order { helps_nearest(round, skip, order[..step], fix.part) }
  require every part in round.parts {
    not round.has_defect(part) or skip.has(part) or any fix in order { fix.part == part }
  }

  require not is_stuck(round, skip, journey)
  require 0 < repairs_left(round, order[..at], journey) <= most

  claim clears_within(round, order, at, most)

  // The next fix is on a journey that's at least as near, and leaves it one repair nearer.
  spec done = order[..at]
  spec end = min(at + most, order.size)
  near = round.journeys.first_where(each => {
    blocks(round, done, order[at].part, each)
      and not is_stuck(round, skip, each)
      and repairs_left(round, done, each) <= repairs_left(round, done, journey)
  }) else return

  mends_one(round, done, order[at], near)
  prove order[..at + 1] == done + [order[at]]
  if repairs_left(round, order[..at + 1], near) == 0 {
    prove clears(round, done, order[..end], near)
  } else {
    nearest_is_cleared(round, skip, order, at + 1, most - 1, near)
  }
}
