// The counting that `compare` relies on.
part of progress

proof fn split_made(round: Round, other: Round) {
  claim round.findings.keys().count(check => was_made(round, check))
    == made_in_both(round, other).size + made_only_in(round, other)
}

// The two lists have the same checks, each once, though maybe in different orders.
proof fn common_either_way(a: Round, b: Round) {
  claim made_in_both(a, b).size == made_in_both(b, a).size

  pigeonhole(made_in_both(a, b), check => check, made_in_both(b, a))
  pigeonhole(made_in_both(b, a), check => check, made_in_both(a, b))
}

spec fn count_of(checks: [Check], before: Round, after: Round, kind: Change) -> Int {
  checks.count(check => change_of(check, before, after) == kind)
}

proof fn counts_add_up(checks: [Check], before: Round, after: Round) {
  require every check in checks { change_of(check, before, after) is not none }

  spec defects_before = checks.count(check => before.fresh_outcome(check) == :failed)
  spec still_failing = count_of(checks, before, after, :still_failing)
  spec regressed = count_of(checks, before, after, :regressed)
  claim defects_before
    == count_of(checks, before, after, :fixed)
      + count_of(checks, before, after, :no_longer_applies)
      + still_failing
  claim checks.count(check => after.fresh_outcome(check) == :failed) == still_failing + regressed
  claim checks.size == defects_before + regressed + count_of(checks, before, after, :still_clear)

  if checks.size > 0 { counts_add_up(checks[..checks.size - 1], before, after) }
}

proof fn changes_add_up(progress: Progress, checks: [Check], before: Round, after: Round) {
  require every check in checks { change_of(check, before, after) is not none }
  require progress.compared == checks.size
  require progress.fixed.size == count_of(checks, before, after, :fixed)
  require progress.no_longer_applies.size == count_of(checks, before, after, :no_longer_applies)
  require progress.still_failing.size == count_of(checks, before, after, :still_failing)
  require progress.regressed.size == count_of(checks, before, after, :regressed)
  require progress.still_clear == count_of(checks, before, after, :still_clear)
  require progress.defects_before == checks.count(check => before.fresh_outcome(check) == :failed)
  require progress.defects_after == checks.count(check => after.fresh_outcome(check) == :failed)

  claim progress.adds_up()

  counts_add_up(checks, before, after)
}

proof fn listed_once(checks: [Check], check: Check) {
  require checks.all_distinct(listed => listed)

  claim checks.count(listed => listed == check) == Int(checks.has(check))

  if checks.size > 0 { listed_once(checks[..checks.size - 1], check) }
}

proof fn same_outcomes(round: Round, other: Round) {
  require has_same_work(round, other)

  claim every check: Check { round.fresh_outcome(check) == other.fresh_outcome(check) }
}

// Picking the checks to compare, or the failures to list apart, gives the same if the checks that
// weren't made are dropped first.
proof fn unmade_checks_are_ignored(checks: [Check], round: Round, other: Round) {
  spec made = checks.filter(check => was_made(round, check))
  claim checks.filter(check => was_made(round, check) and was_made(other, check))
    == made.filter(check => was_made(other, check))
  claim checks.filter(
    check => round.fresh_outcome(check) == :failed and other.fresh_outcome(check) == :untested
  )
    == made.filter(
      check => round.fresh_outcome(check) == :failed and other.fresh_outcome(check) == :untested
    )

  if checks.size > 0 {
    unmade_checks_are_ignored(checks[..checks.size - 1], round, other)
  }
}

proof fn same_common(before: Round, after: Round, new_before: Round, new_after: Round) {
  require has_same_work(before, new_before) and has_same_work(after, new_after)

  claim made_in_both(before, after) == made_in_both(new_before, new_after)

  same_outcomes(after, new_after)
  unmade_checks_are_ignored(before.findings.keys(), before, after)
  unmade_checks_are_ignored(new_before.findings.keys(), new_before, new_after)
}

proof fn same_failures_only_in(round: Round, other: Round, new_round: Round, new_other: Round) {
  require has_same_work(round, new_round) and has_same_work(other, new_other)

  claim failures_only_in(round, other) == failures_only_in(new_round, new_other)

  same_outcomes(other, new_other)
  same_outcomes(round, new_round)
  unmade_checks_are_ignored(round.findings.keys(), round, other)
  unmade_checks_are_ignored(new_round.findings.keys(), new_round, new_other)
}

spec fn with_change(checks: [Check], before: Round, after: Round, kind: Change) -> [Check] {
  checks.filter(check => change_of(check, before, after) == kind)
}

// The lists and the leftover counts of `compare`, in terms of the checks that were made.
proof fn spell_out_compare(before: Round, after: Round) {
  spec shown = compare(before, after)
  spec common = made_in_both(before, after)
  claim shown.fixed == with_change(common, before, after, :fixed)
  claim shown.no_longer_applies == with_change(common, before, after, :no_longer_applies)
  claim shown.still_failing == with_change(common, before, after, :still_failing)
  claim shown.regressed == with_change(common, before, after, :regressed)
  claim shown.failing_only_before == failures_only_in(before, after)
  claim shown.failing_only_after == failures_only_in(after, before)
  claim shown.only_before == made_in(before).size - common.size
  claim shown.only_after == made_in(after).size - common.size
}

proof fn same_changes(
  checks: [Check],
  before: Round,
  after: Round,
  new_before: Round,
  new_after: Round,
) {
  require has_same_work(before, new_before) and has_same_work(after, new_after)

  claim every kind: Change {
    with_change(checks, before, after, kind) == with_change(checks, new_before, new_after, kind)
  }

  same_outcomes(before, new_before)
  same_outcomes(after, new_after)
  if checks.size > 0 {
    same_changes(checks[..checks.size - 1], before, after, new_before, new_after)
  }
}
