// The terms in which the ranking and the repair order are judged. They go back to the round's
// findings, and share no code with what they judge.
part of repairs

// ## One repair

// Whether the part has a defect that's in the journey's way, once the fixes in `done` are made.
pub spec fn blocks(round: Round, done: [Fix], part: Part, journey: Journey) -> Bool {
  round.has_defect(part)
    and (any page in journey.pages { page.parts.has(part) })
    and every fix in done { fix.part != part }
}

// Whether repairing the part, after `done`, takes the journey from failing to passing.
pub spec fn unblocks(round: Round, done: [Fix], part: Part, journey: Journey) -> Bool {
  blocks(round, done, part, journey) and every page in journey.pages {
    every other in page.parts {
      round.is_tested(other) and (other == part or not blocks(round, done, other, journey))
    }
  }
}

// The keys of the journeys that it unblocks.
pub spec fn would_pass(round: Round, done: [Fix], part: Part, journeys: [Journey]) -> [Text] {
  journeys.filter(journey => unblocks(round, done, part, journey)).map(journey => journey.key)
}

// Whether the journey has a defect in some other part too, after `done`.
pub spec fn needs_more(round: Round, done: [Fix], part: Part, journey: Journey) -> Bool {
  any page in journey.pages {
    any other in page.parts { other != part and blocks(round, done, other, journey) }
  }
}

// The keys of the journeys that it takes from failing to untested.
pub spec fn would_be_untested(
  round: Round,
  done: [Fix],
  part: Part,
  journeys: [Journey],
) -> [Text] {
  journeys
    .filter(journey => {
      blocks(round, done, part, journey)
        and not needs_more(round, done, part, journey)
        and not unblocks(round, done, part, journey)
    })
    .map(journey => journey.key)
}

// The keys of the journeys that it blocks, and that would fail even so.
pub spec fn would_still_fail(round: Round, done: [Fix], part: Part, journeys: [Journey]) -> [Text] {
  journeys
    .filter(
      journey => blocks(round, done, part, journey) and needs_more(round, done, part, journey)
    )
    .map(journey => journey.key)
}

// Whether the fix is honest about what's to be repaired, and about the journeys that it doesn't
// unblock after `done`.
pub spec fn has_true_details(round: Round, done: [Fix], fix: Fix) -> Bool {
  opaque
  fix.criteria == failed_criteria(round, fix.part)
    and fix.pages_affected == pages_showing(round, fix.part)
    and fix.leaves_untested == would_be_untested(round, done, fix.part, round.journeys)
    and fix.still_blocked == would_still_fail(round, done, fix.part, round.journeys)
}

pub spec fn failed_criteria(round: Round, part: Part) -> [Text] {
  round.criteria.filter(criterion => round.outcome(part, criterion) == :failed)
}

pub spec fn pages_showing(round: Round, part: Part) -> Int {
  round.pages.count(page => page.parts.has(part))
}

// ## The repair order

// Whether `fix` is honest about the journeys that it unblocks after `done`, and no other repair
// that isn't skipped would unblock more.
pub spec fn is_best_next(round: Round, skip: [Part], done: [Fix], fix: Fix) -> Bool {
  fix.unblocks == would_pass(round, done, fix.part, round.journeys) and every part in round.parts {
    skip.has(part) or would_pass(round, done, part, round.journeys).size <= fix.unblocks.size
  }
}

pub spec fn repairs_left(round: Round, done: [Fix], journey: Journey) -> Int {
  round.parts.count(part => blocks(round, done, part, journey))
}

// Whether the journey has a defect in a skipped part, so that it fails whatever else is repaired.
pub spec fn is_stuck(round: Round, skip: [Part], journey: Journey) -> Bool {
  any part in skip { blocks(round, [], part, journey) }
}

// Whether no journey that still has a defect after `done` needs fewer repairs than one that the
// part blocks. Neither of the two may be stuck.
pub spec fn helps_nearest(round: Round, skip: [Part], done: [Fix], part: Part) -> Bool {
  opaque
  every journey in round.journeys {
    repairs_left(round, done, journey) == 0
      or is_stuck(round, skip, journey)
      or any near in round.journeys {
        blocks(round, done, part, near)
          and not is_stuck(round, skip, near)
          and repairs_left(round, done, near) <= repairs_left(round, done, journey)
      }
  }
}

// Whether the journey has a defect after `done`, and none after `later`.
pub spec fn clears(round: Round, done: [Fix], later: [Fix], journey: Journey) -> Bool {
  repairs_left(round, done, journey) > 0 and repairs_left(round, later, journey) == 0
}

// Whether, after its first `at` fixes, the order clears a journey in at most `most` more.
pub spec fn clears_within(round: Round, order: [Fix], at: Int, most: Int) -> Bool {
  0 <= at <= order.size and most >= 0 and any journey in round.journeys {
    clears(round, order[..at], order[..min(at + most, order.size)], journey)
  }
}
