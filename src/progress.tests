import ./samples { checks_on, part, sample }

test "each pair of outcomes is put in its place" {
  expect compare(sample(["home FFFPPPNNNFPN----"]), sample(["home PFNPFNPFN---PFN-"])) == Progress {
    compared: 9,
    fixed: checks_on("pages/home", ["c0"]),
    no_longer_applies: checks_on("pages/home", ["c2"]),
    still_failing: checks_on("pages/home", ["c1"]),
    regressed: checks_on("pages/home", ["c4", "c7"]),
    still_clear: 4,
    defects_before: 3,
    defects_after: 3,
    only_before: 3,
    only_after: 3,
    failing_only_before: checks_on("pages/home", ["c9"]),
    failing_only_after: checks_on("pages/home", ["c13"]),
  }
}

test "dropping a broken page from the sample isn't progress" {
  found = compare(sample(["home PF", "bill FF"]), sample(["home PF", "help PP"]))
  expect found.fixed.is_empty() and found.defects_before == 1 and found.defects_after == 1
}

test "a page isn't compared with a component that has its key" {
  expect compare(sample(["*menu F"]), sample(["menu P"])).compared == 0
}

test "a new failure has regressed if the check was made before, and is listed apart if not" {
  found = compare(sample(["x N", "y -", "z -"]), sample(["x F", "y F", "z P"]))
  expect found.regressed == [Check { part: part("x"), criterion: "c0" }]
  expect found.failing_only_after == [Check { part: part("y"), criterion: "c0" }]
  expect found.compared == 1 and found.defects_after == 1 and found.only_after == 2
}

test "a carried finding counts as untested, in either round" {
  expect compare(sample(["home PFNpnppp-"]), sample(["home ppnPFFn-p"]))
    == compare(sample(["home PFN------"]), sample(["home ---PFF---"]))
}
