// Compares two rounds, on the checks that were made in both. Each round's other failures are
// listed apart. A carried finding counts as untested, since its check wasn't made in that round.
part proofs/progress

import json { Json }
import ./round { Check, Outcome, Round }

pub type Change = fixed | no_longer_applies | still_failing | regressed | still_clear

// It's none unless the check was made both times.
table change(before: Outcome, after: Outcome) -> Change? {
  :untested                  | _                          => none
  _                          | :untested                  => none
  :failed                    | :passed                    => :fixed
  :failed                    | :not_applicable            => :no_longer_applies
  :failed                    | :failed                    => :still_failing
  :passed or :not_applicable | :failed                    => :regressed
  :passed or :not_applicable | :passed or :not_applicable => :still_clear
}

pub data Progress is Json {
  compared: Int,  // Each of these checks is in one of the next five fields.
  fixed: List<Check>,
  no_longer_applies: List<Check>,
  still_failing: List<Check>,
  regressed: List<Check>,
  still_clear: Int,
  defects_before: Int,  // of the checks that were compared
  defects_after: Int,
  only_before: Int,  // These two count the checks that weren't compared.
  only_after: Int,
  failing_only_before: List<Check>,  // those of `only_before` that failed
  failing_only_after: List<Check>,   // those of `only_after` that failed
}

spec fn was(round: Round, check: Check, outcome: Outcome) -> Bool {
  round.findings.get(check) is some(found) and found.outcome == outcome and not found.is_carried
}

spec fn was_made(round: Round, check: Check) -> Bool {
  was(round, check, :passed) or was(round, check, :failed) or was(round, check, :not_applicable)
}

spec fn made_in_both(round: Round, other: Round) -> [Check] {
  round.findings.keys().filter(check => was_made(round, check) and was_made(other, check))
}

spec fn made_only_in(round: Round, other: Round) -> Int {
  round.findings.keys().count(check => was_made(round, check) and not was_made(other, check))
}

spec fn Progress.adds_up(self) -> Bool {
  @defects_before == @fixed.size + @no_longer_applies.size + @still_failing.size
    and @defects_after == @still_failing.size + @regressed.size
    and @compared == @defects_before + @regressed.size + @still_clear
}

pub fn compare(before: Round, after: Round) -> Progress {
  claim every check: Check {
    result.fixed.has(check) == (was(before, check, :failed) and was(after, check, :passed))
  }

  claim every check: Check {
    result.no_longer_applies.has(check)
      == (was(before, check, :failed) and was(after, check, :not_applicable))
  }

  claim every check: Check {
    result.still_failing.has(check) == (was(before, check, :failed) and was(after, check, :failed))
  }

  claim every check: Check {
    result.regressed.has(check)
      == (was_made(before, check)
        and not was(before, check, :failed)
        and was(after, check, :failed))
  }

  claim every check: Check {
    result.failing_only_before.has(check)
      == (was(before, check, :failed) and not was_made(after, check))
  }

  claim every check: Check {
    result.failing_only_after.has(check)
      == (not was_made(before, check) and was(after, check, :failed))
  }

  claim result.fixed.all_distinct(check => check)
  claim result.no_longer_applies.all_distinct(check => check)
  claim result.still_failing.all_distinct(check => check)
  claim result.regressed.all_distinct(check => check)
  claim result.failing_only_before.all_distinct(check => check)
  claim result.failing_only_after.all_distinct(check => check)

  // Leaving a check out of a round can't make the numbers look better, or worse.
  spec common = made_in_both(before, after)
  claim result.compared == common.size
  claim result.defects_before == common.count(check => was(before, check, :failed))
  claim result.defects_after == common.count(check => was(after, check, :failed))
  claim result.still_clear
    == common.count(check => not was(before, check, :failed) and not was(after, check, :failed))

  claim result.only_before == made_only_in(before, after) by { split_made(before, after) }
  claim result.only_after == made_only_in(after, before) by {
    split_made(after, before)
    common_either_way(before, after)
  }

  // The numbers add up, so no check is listed twice, and no defect goes missing between the rounds.
  claim result.adds_up() by { changes_add_up(result, common, before, after) }

  checks = common_checks(before, after)
  Progress {
    compared: checks.size,
    fixed: checks.filter(check => change_of(check, before, after) == :fixed),
    no_longer_applies: checks.filter(
      check => change_of(check, before, after) == :no_longer_applies
    ),
    still_failing: checks.filter(check => change_of(check, before, after) == :still_failing),
    regressed: checks.filter(check => change_of(check, before, after) == :regressed),
    still_clear: checks.count(check => change_of(check, before, after) == :still_clear),
    defects_before: checks.count(check => before.fresh_outcome(check) == :failed),
    defects_after: checks.count(check => after.fresh_outcome(check) == :failed),
    only_before: count_made(before) - checks.size,
    only_after: count_made(after) - checks.size,
    failing_only_before: failures_only_in(before, after),
    failing_only_after: failures_only_in(after, before),
  }
}

// No defect of the later round is hidden from the client, or shown twice.
pub proof fn shows_each_later_defect_once(before: Round, after: Round, check: Check) {
  spec shown = compare(before, after)
  claim shown.still_failing.count(listed => listed == check)
      + shown.regressed.count(listed => listed == check)
      + shown.failing_only_after.count(listed => listed == check)
    == Int(after.findings.get(check)?.outcome == some(:failed))

  // No list has a check twice, and `compare` says which list has it.
  listed_once(shown.still_failing, check)
  listed_once(shown.regressed, check)
  listed_once(shown.failing_only_after, check)
}

// Nor does a defect of the earlier round drop out of sight, whatever became of its check.
pub proof fn shows_each_earlier_defect_once(before: Round, after: Round, check: Check) {
  spec shown = compare(before, after)
  claim shown.fixed.count(listed => listed == check)
      + shown.no_longer_applies.count(listed => listed == check)
      + shown.still_failing.count(listed => listed == check)
      + shown.failing_only_before.count(listed => listed == check)
    == Int(before.findings.get(check)?.outcome == some(:failed))

  // As above, there's a step for each list, though the prover can do without some.
  listed_once(shown.fixed, check)
  listed_once(shown.no_longer_applies, check)
  listed_once(shown.still_failing, check)
  listed_once(shown.failing_only_before, check)
}

// Whether the rounds differ only in what was carried into them.
spec fn has_same_work(round: Round, other: Round) -> Bool {
  identical(made_in(round), made_in(other))
    and every check in made_in(round) { round.findings.get(check) == other.findings.get(check) }
}

spec fn made_in(round: Round) -> [Check] {
  round.findings.keys().filter(check => was_made(round, check))
}

// Whatever is carried into either round, the client's progress stays as it was.
pub proof fn ignores_carried(before: Round, after: Round, new_before: Round, new_after: Round) {
  require has_same_work(before, new_before) and has_same_work(after, new_after)

  claim compare(before, after) == compare(new_before, new_after)

  // Each list in the progress is picked from the checks that were made, and those are the same.
  same_outcomes(before, new_before)
  same_outcomes(after, new_after)
  same_common(before, after, new_before, new_after)
  same_failures_only_in(before, after, new_before, new_after)
  same_failures_only_in(after, before, new_after, new_before)
  spell_out_compare(before, after)
  spell_out_compare(new_before, new_after)
  same_changes(made_in_both(before, after), before, after, new_before, new_after)
}

fn common_checks(before: Round, after: Round) -> List<Check> {
  claim identical(result, made_in_both(before, after))
  claim result.all_distinct(check => check)

  before.findings.keys().filter(check => change_of(check, before, after) is not none)
}

fn failures_only_in(round: Round, other: Round) -> List<Check> {
  claim result.all_distinct(check => check)
  claim every check: Check {
    result.has(check) == (was(round, check, :failed) and not was_made(other, check))
  }

  round.findings.keys().filter(check => {
    round.fresh_outcome(check) == :failed and other.fresh_outcome(check) == :untested
  })
}

fn change_of(check: Check, before: Round, after: Round) -> Change? {
  change(before.fresh_outcome(check), after.fresh_outcome(check))
}

fn count_made(round: Round) -> Size {
  claim result == round.findings.keys().count(check => was_made(round, check))

  round.findings.count((_, found) => found.outcome != :untested and not found.is_carried)
}
