import ./samples { sample }

// The verdict on a journey of two pages, of which the second shows a menu.
fn verdict(home: Str, bill: Str, menu: Str) -> Verdict {
  rollup = Rollup(
    sample(
      ["home {home}", "bill {bill}", "*menu {menu}"],
      ["home", "bill *menu"],
      ["pay home bill"],
    )
  )
  rollup.journey_verdict(rollup.round.journeys[0])
}

test "a journey passes when each check on it passed or doesn't apply" {
  expect verdict("PP", "PN", "NN") == :passed
}

test "one failure fails a journey, whatever is untested" {
  expect verdict("PP", "PF", "PP") == :failed
  expect verdict("PP", "PP", "PF") == :failed
  expect verdict("--", "--", "F-") == :failed
}

test "one untested check keeps a journey from passing" {
  expect verdict("P-", "PP", "PP") == :untested
  expect verdict("PP", "PP", "-P") == :untested
}

test "nothing passes an empty checklist" { expect verdict("", "", "") == :untested }

test "a journey with no pages doesn't pass" {
  rollup = Rollup(sample(["home P"], ["home"], ["nowhere"]))
  expect rollup.journey_verdict(rollup.round.journeys[0]) == :untested
}

test "a component doesn't fail a page that doesn't show it" {
  rollup = Rollup(sample(["home P", "*menu F"], ["home"]))
  expect rollup.page_verdict(rollup.round.pages[0]) == :passed
}

test "a journey can pass on carried findings" { expect verdict("pn", "pP", "pp") == :passed }
