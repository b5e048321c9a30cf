import ./samples { part, sample }

test "a broken menu is one defect, on however many pages" {
  round = sample(["*menu F", "a P", "b P", "c F", "d -"], ["a *menu", "b *menu", "c *menu", "d"])
  expect tally(round, "c0") == Tally {
    key: "c0",
    verdict: :failed,
    passed: 2,
    not_applicable: 0,
    untested: 1,
    carried: 0,
    defects: [part("*menu"), part("c")],
    pages_affected: 3,
  }
}

test "a criterion passes only if it was checked everywhere, and applies somewhere" {
  round = sample(["*menu PP-NN", "home PNPN-"], ["home *menu"])
  expect round.criteria.map(criterion => tally(round, criterion).verdict)
    == [:passed, :passed, :untested, :not_applicable, :untested]
}

test "a criterion with nothing to test it on is untested" {
  expect tally(sample([]), "c0").verdict == :untested
}
