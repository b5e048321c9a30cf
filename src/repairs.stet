// Works out what each repair would do for the journeys. One repair mends all the defects of one
// part.
//
// This file has the code that runs. The terms that its claims use are in proofs/repair_terms.stet,
// and what follows from those claims is in proofs/repair_theorems.stet. The other two parts have
// the lemmas.
part proofs/repair_terms, proofs/repair_theorems, proofs/hurdles, proofs/nearness

import json { Json }
import ./round { Journey, Part, Round }
import ./verdicts { Rollup }

// Each journey that the part blocks is in one of the last three lists.
pub data Fix is Json {
  part: Part,
  criteria: List<Text>,  // those that the part fails
  pages_affected: Int,
  unblocks: List<Text>,         // These would then pass.
  leaves_untested: List<Text>,  // These would have no known defect, but aren't fully tested.
  still_blocked: List<Text>,    // These need another repair too.
}

// ## The ranking

// The broken components, each with what its repair alone would do, and the most useful first.
pub fn ranking(rollup: Rollup) -> List<Fix> {
  // Each is listed exactly once, and nothing else is listed.
  claim every part in rollup.round.parts {
    result.count(fix => fix.part == part)
      == if part.kind == :component and rollup.round.has_defect(part) { 1 } else { 0 }
  }

  claim every fix in result { rollup.round.parts.has(fix.part) }
  claim every fix in result { has_true_details(rollup.round, [], fix) }
  claim every fix in result {
    fix.unblocks == would_pass(rollup.round, [], fix.part, rollup.round.journeys)
  }

  claim every at in 1..result.size { result[at - 1].unblocks.size >= result[at].unblocks.size }

  hurdles = all_hurdles(rollup, skip: [])
  fixes = ranked_components(rollup, hurdles).map(candidate => fix_for(hurdles, candidate))
  prove every fix in fixes {
    fix.unblocks == would_pass(rollup.round, [], fix.part, rollup.round.journeys)
  } by {
    same_journeys(hurdles, rollup.round, [], fix.part, rollup.round.journeys)
  }

  prove every fix in fixes { has_true_details(rollup.round, [], fix) } by {
    details_are_true(hurdles, rollup.round, [], fix)
  }

  fixes
}

fn ranked_components(rollup: Rollup, hurdles: [Hurdles]) -> List<Candidate> {
  claim every part in rollup.round.parts {
    result.count(candidate => candidate.part == part)
      == if part.kind == :component and rollup.round.has_defect(part) { 1 } else { 0 }
  }

  claim every candidate in result {
    rollup.round.parts.has(candidate.part) and candidate.describes(rollup.round)
  }

  claim every at in 1..result.size {
    unblocked(hurdles, result[at - 1].part).size >= unblocked(hurdles, result[at].part).size
  }

  candidates = all_candidates(rollup, hurdles)
  components = candidates.filter(candidate => candidate.part.kind == :component)
  proof one_for_each_broken_part(candidates, rollup.round)
  prove every part in rollup.round.parts {
    components.count(candidate => candidate.part == part)
      == if part.kind == :component {
        candidates.count(candidate => candidate.part == part)
      } else {
        0
      }
  }

  components.sorted_by(candidate => (gain(hurdles, candidate), reach(candidate)))
}

// ## The repair order

// Every broken part that isn't in `skip`, with each chosen as the most useful once those before it
// are repaired. A skipped part stays broken, so it goes on blocking its journeys.
pub fn repair_order(rollup: Rollup, skip: [Part] = []) -> List<Fix> {
  // No other defect is left out, and nothing is repaired twice or for no reason.
  claim every part in rollup.round.parts {
    result.count(fix => fix.part == part)
      == if rollup.round.has_defect(part) and not skip.has(part) { 1 } else { 0 }
  }

  claim every fix in result { rollup.round.parts.has(fix.part) }
  claim every at, fix in result { is_best_next(rollup.round, skip, result[..at], fix) }
  claim every at, fix in result { has_true_details(rollup.round, result[..at], fix) }
  claim if rollup.round.lists_all_parts() {
    every at, fix in result { helps_nearest(rollup.round, skip, result[..at], fix.part) }
  }

  spec round = rollup.round
  var hurdles = all_hurdles(rollup, skip), order = List<Fix>()
  var waiting = all_candidates(rollup, hurdles)
  proof one_for_each_broken_part(waiting, round)
  waiting.retain(candidate => not skip.has(candidate.part))
  while not waiting.is_empty() {
    // The prover can find most of these. They're kept to say what holds at each step.
    invariant describe_all(hurdles, round, order, round.journeys)
    invariant marks_stuck(hurdles, round, skip)
    invariant every part in round.parts {
      order.count(fix => fix.part == part) + waiting.count(candidate => candidate.part == part)
        == if round.has_defect(part) and not skip.has(part) { 1 } else { 0 }
    }

    invariant every fix in order { round.parts.has(fix.part) and not skip.has(fix.part) }
    invariant every candidate in waiting {
      round.parts.has(candidate.part) and not skip.has(candidate.part)
    }

    invariant every at, fix in order { is_best_next(round, skip, order[..at], fix) }
    invariant every candidate in waiting { candidate.describes(round) }
    invariant every at, fix in order { has_true_details(round, order[..at], fix) }
    invariant every each in hurdles { each.blockers.all_distinct(part => part) }
    invariant every candidate in waiting { candidate.is_placed_in(hurdles) }
    invariant if round.lists_all_parts() {
      every at, fix in order { helps_nearest(round, skip, order[..at], fix.part) }
    }

    spec candidates = waiting
    proof stay_stuck(hurdles, round, skip, order, candidates)
    fix = take_best(edit waiting, hurdles)
    proof is_nearest(hurdles, round, skip, order, candidates, fix.part)
    proof is_best(hurdles, round, skip, order, fix)
    proof details_are_true(hurdles, round, order, fix)

    spec before = hurdles
    remove_blocker(edit hurdles, fix.part)
    proof stay_placed(waiting, before, hurdles, fix.part)
    order.push(fix)
  }

  order
}

pub data Skipped is Json { part: Part, criteria: List<Text> }

// The broken parts that `skip` keeps out of the repair order.
pub fn skipped(rollup: Rollup, skip: [Part]) -> List<Skipped> {
  claim result.map(each => each.part)
    == rollup.round.parts.filter(part => skip.has(part) and rollup.round.has_defect(part))
  claim every part in rollup.round.parts {
    result.count(each => each.part == part) == Int(skip.has(part) and rollup.round.has_defect(part))
  }

  claim every each in result { each.criteria == failed_criteria(rollup.round, each.part) }

  round = rollup.round
  round.parts
    .filter(part => skip.has(part) and rollup.standing(part).has_defect)
    .map(part => Skipped { part, criteria: criteria_to_repair(round, part) })
}

// Of those that tie, this takes the first.
fn take_best(edit waiting: List<Candidate>, hurdles: [Hurdles]) -> Fix {
  require not waiting.is_empty()
  proved require every each in hurdles { each.blockers.all_distinct(part => part) }
  proved require every candidate in waiting { candidate.is_placed_in(hurdles) }
  proved require every candidate in waiting { clears_no_stuck(hurdles, candidate.part) }

  claim any candidate in old waiting { result.is_for(candidate) }
  claim result.follows_from(hurdles)
  claim every candidate in waiting { (old waiting).has(candidate) }
  claim every candidate in old waiting {
    unblocked(hurdles, candidate.part).size <= result.unblocks.size
  }

  claim every candidate in old waiting { is_as_near(hurdles, result.part, candidate.part) }
  claim every part: Part {
    waiting.count(candidate => candidate.part == part) + Int(result.part == part)
      == (old waiting).count(candidate => candidate.part == part)
  }

  best = waiting.find_min_by(candidate => {
    (gain(hurdles, candidate), distance(hurdles, candidate), reach(candidate))
  }) else panic("one is waiting")

  prove every candidate in waiting { is_as_near(hurdles, waiting[best].part, candidate.part) } by {
    lower_is_nearer(hurdles, waiting[best], candidate)
  }

  fix_for(hurdles, waiting.remove(best))
}

fn remove_blocker(edit hurdles: List<Hurdles>, part: Part) {
  claim hurdles.size == (old hurdles).size
  claim every at, each in hurdles { each.is_without(part, (old hurdles)[at]) }
  claim every at, each in hurdles {
    if (old hurdles)[at].blockers.all_distinct(blocker => blocker) {
      each.blockers.all_distinct(blocker => blocker)
    }
  }

  for edit each in hurdles { each.blockers.retain(blocker => blocker != part) }
}

// ## What stands in each journey's way

data Hurdles {
  journey: Text,
  is_tested: Bool,
  is_stuck: Bool,        // A skipped part blocks it, so it fails whatever else is repaired.
  blockers: List<Part>,  // its broken parts that aren't yet repaired
}

fn all_hurdles(rollup: Rollup, skip: [Part]) -> List<Hurdles> {
  claim describe_all(result, rollup.round, [], rollup.round.journeys)
  claim marks_stuck(result, rollup.round, skip)
  claim every each in result { each.blockers.all_distinct(part => part) }

  rollup.round.journeys.map(journey => hurdles_of(rollup, skip, journey))
}

fn hurdles_of(rollup: Rollup, skip: [Part], journey: Journey) -> Hurdles {
  claim result.describes(rollup.round, [], journey)
  claim result.is_stuck == is_stuck(rollup.round, skip, journey)
  claim result.blockers.all_distinct(part => part)

  var parts = Set<Part>()
  for at, page in journey.pages {
    invariant every part: Part {
      parts.has(part) == any seen in journey.pages[..at] { seen.parts.has(part) }
    }

    parts.extend(page.parts)
  }

  blockers = parts.keys().filter(part => rollup.standing(part).has_defect)
  Hurdles {
    journey: journey.key,
    is_tested: parts.all(part => rollup.standing(part).is_tested),
    is_stuck: skip.any(part => blockers.has(part)),
    blockers,
  }
}

fn Hurdles.is_cleared_by(self, part: Part) -> Bool {
  not @blockers.is_empty() and @blockers.all(blocker => blocker == part)
}

fn Hurdles.is_unblocked_by(self, part: Part) -> Bool { @is_tested and @is_cleared_by(part) }

// ## Weighing a repair

// A broken part, with what doesn't change as other parts are repaired.
data Candidate {
  part: Part,
  criteria: List<Text>,
  pages_affected: Size,
  journeys: List<Int>,  // the positions of those that it blocks
}

fn all_candidates(rollup: Rollup, hurdles: [Hurdles]) -> List<Candidate> {
  claim result.map(candidate => candidate.part)
    == rollup.round.parts.filter(part => rollup.round.has_defect(part))
  claim every candidate in result { candidate.describes(rollup.round) }
  claim every candidate in result { candidate.is_placed_in(hurdles) }

  round = rollup.round
  round.parts.filter(part => rollup.standing(part).has_defect).map(part => Candidate {
    part,
    criteria: criteria_to_repair(round, part),
    pages_affected: round.pages.count(page => page.parts.has(part)),
    journeys: List.filled_by(hurdles.size, at => at).filter(at => hurdles[at].blockers.has(part)),
  })
}

fn criteria_to_repair(round: Round, part: Part) -> List<Text> {
  claim result == failed_criteria(round, part)

  round.criteria.filter(criterion => round.outcome(part, criterion) is :failed)
}

// The repair order sorts by `gain`, `distance` and `reach`, and the ranking by `gain` and `reach`.
// Lower is more useful in each. Ties on `gain` are common while each journey has several blockers.

// The journeys that the repair unblocks, and then all those that it leaves with no known defect.
fn gain(hurdles: [Hurdles], candidate: Candidate) -> (Int, Int) {
  claim result.0 == -unblocked(hurdles, candidate.part).size

  (
    -hurdles.count(each => each.is_unblocked_by(candidate.part)),
    -hurdles.count(each => each.is_cleared_by(candidate.part)),
  )
}

// The fewest repairs that any journey it blocks still needs. A part that blocks none comes last.
// A stuck journey is never cleared, however near it seems, so it only counts to break a tie.
fn distance(hurdles: [Hurdles], candidate: Candidate) -> (Int, Int) {
  claim every at in candidate.journeys {
    hurdles[at].is_stuck or result.0 <= hurdles[at].blockers.size
  }

  claim result.0 == Int.max_value() or any at in candidate.journeys {
    not hurdles[at].is_stuck and result.0 == hurdles[at].blockers.size
  }

  var to_clear = Int.max_value(), to_any = Int.max_value()
  for at in candidate.journeys {
    repairs = hurdles[at].blockers.size
    if not hurdles[at].is_stuck { to_clear = min(to_clear, repairs) }
    to_any = min(to_any, repairs)
  }

  (to_clear, to_any)
}

// The journeys that the part blocks, the pages that show it and the criteria that it fails.
fn reach(candidate: Candidate) -> (Int, Int, Int) {
  (-candidate.journeys.size, -candidate.pages_affected, -candidate.criteria.size)
}

fn fix_for(hurdles: [Hurdles], candidate: Candidate) -> Fix {
  claim result.is_for(candidate) and result.follows_from(hurdles)

  part = candidate.part
  Fix {
    part,
    criteria: candidate.criteria,
    pages_affected: candidate.pages_affected,
    unblocks: hurdles.filter(each => each.is_unblocked_by(part)).map(each => each.journey),
    leaves_untested: hurdles
      .filter(each => not each.is_tested and each.is_cleared_by(part))
      .map(each => each.journey),
    still_blocked: hurdles
      .filter(each => each.blockers.has(part) and not each.is_cleared_by(part))
      .map(each => each.journey),
  }
}
