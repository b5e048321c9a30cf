// Rolls a round's findings up by criterion.
import json { Json }
import ./round { Outcome, Part, Round }

// The counts are of checks, so each is of parts and not of the pages that show them.
pub data Tally is Json {
  key: Text,
  verdict: Outcome,
  passed: Int,
  not_applicable: Int,
  untested: Int,
  carried: Int,  // how many of those that passed or don't apply weren't made in this round
  defects: List<Part>,
  pages_affected: Int,  // how many pages show one of the defects
}

// How many parts have that outcome on the criterion. The pages that show them play no role.
pub spec fn parts_with(outcome: Outcome, round: Round, criterion: Str) -> Int {
  round.parts.count(part => round.outcome(part, criterion) == outcome)
}

spec fn has(round: Round, criterion: Str, outcome: Outcome) -> Bool {
  any part in round.parts { round.outcome(part, criterion) == outcome }
}

pub fn tally(round: Round, criterion: Str) -> Tally {
  claim result.key == criterion

  // Each defect is listed exactly once, whichever pages show it, and nothing else is listed.
  claim every part in round.parts {
    result.defects.count(listed => listed == part)
      == if round.outcome(part, criterion) == :failed { 1 } else { 0 }
  }

  claim every part in result.defects { round.parts.has(part) }

  claim (result.verdict == :failed) == has(round, criterion, :failed)
  claim (result.verdict == :passed)
    == (has(round, criterion, :passed)
      and not has(round, criterion, :failed)
      and not has(round, criterion, :untested))
  claim (result.verdict == :not_applicable)
    == (round.parts.size > 0
      and every part in round.parts { round.outcome(part, criterion) == :not_applicable })

  // Only a recorded pass is counted as one.
  claim result.passed == parts_with(:passed, round, criterion)
  claim result.not_applicable == parts_with(:not_applicable, round, criterion)
  claim result.untested == parts_with(:untested, round, criterion)
  claim result.defects.size == parts_with(:failed, round, criterion)

  claim result.carried == round.parts.count(part => round.is_carried(part, criterion))

  // No check is lost, or counted twice.
  claim result.passed + result.not_applicable + result.untested + result.defects.size
    == round.parts.size

  claim result.pages_affected
    == round.pages.count(page => any part in page.parts { result.defects.has(part) })

  defects = round.parts.filter(part => round.outcome(part, criterion) == :failed)
  passed = round.parts.count(part => round.outcome(part, criterion) == :passed)
  untested = round.parts.count(part => round.outcome(part, criterion) == :untested)
  broken = Set.of(defects)
  Tally {
    key: criterion,
    verdict: verdict(not defects.is_empty(), untested > 0 or round.parts.is_empty(), passed > 0),
    passed,
    not_applicable: round.parts.count(part => round.outcome(part, criterion) == :not_applicable),
    untested,
    carried: round.parts.count(part => round.is_carried(part, criterion)),
    defects,
    pages_affected: round.pages.count(page => page.parts.any(part => broken.has(part))),
  }
}

table verdict(has_defect: Bool, is_unfinished: Bool, has_pass: Bool) -> Outcome {
  true  | _     | _     => :failed
  false | true  | _     => :untested
  false | false | true  => :passed
  false | false | false => :not_applicable
}
