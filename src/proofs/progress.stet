// The counting that `compare` relies on.
part of progress

proof fn split_made(round: Round, other: Round) {
  claim round.findings.keys().count(check => was_made(round, check))
    == made_in_both(round, other).size + made_only_in(round, other)
}

// The two lists have the same checks, each once, though maybe in different orders.
proof fn common_either_way(a: Round, b: Round) {
  claim made_in_both(a, b).size == made_in_both(b, a).size

  pigeonhole(made_in_both(a, b), check => check, made_in_both(b, a))
  pigeonhole(made_in_both(b, a), check => check, made_in_both(a, b))
}

spec fn count_of(checks: [Check], before: Round, after: Round, kind: Change) -> Int {
  checks.count(check => change_of(check, before, after) == kind)
}

proof fn counts_add_up(checks: [Check], before: Round, after: Round) {
  require every check in checks { change_of(check, before, after) is not none }

  spec defects_before = checks.count(check => before.fresh_outcome(check) == :failed)
  spec still_failing = count_of(checks, before, after, :still_failing)
  spec regressed = count_of(checks, before, after, :regressed)
  claim defects_before
    == count_of(checks, before, after, :fixed)
      + count_of(checks, before, after, :no_longer_applies)
      + still_failing
  claim checks.count(check => after.fresh_outcome(check) == :failed) == still_failing + regressed
  claim checks.size == defects_before + regressed + count_of(checks, before, after, :still_clear)

  if checks.size > 0 { counts_add_up(checks[..checks.size - 1], before, after) }
}

proof fn changes_add_up(progress: Progress, checks: [Check], before: Round, after: Round) {
  require every check in checks { change_of(check, before, after) is not none }
  require progress.compared == checks.size
  require progress.fixed.size == count_of(checks, before, after, :fixed)
  require progress.no_longer_applies.size == count_of(checks, before, after, :no_longer_applies)
  require progress.still_failing.size == count_of(checks, before, after, :still_failing)
  require progress.regressed.size == count_of(checks, before, after, :regressed)
  require progress.still_clear == count_of(checks, before, after, :still_clear)
  require progress.defects_before == checks.count(check => before.fresh_outcome(check) == :failed)
  require progress.defects_after == checks.count(check => after.fresh_outcome(check) == :failed)

  claim progress.adds_up()

  counts_add_up(checks, before, after)
}

proof fn listed_once(checks: [Check], check: Check) {
  require checks.all_distinct(listed => listed)

  claim checks.count(listed => listed == check) == Int(checks.has(check))

  if checks.size > 0 { listed_once(checks[..checks.size - 1], check) }
}
