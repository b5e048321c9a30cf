import ./samples { part, sample }

fn part_keys(fixes: [Fix]) -> List<Text> { fixes.map(fix => fix.part.key) }

// The menu is on more pages and has more defects, but only the form is alone in a journey's way.
fn shop() -> Rollup {
  Rollup(
    sample(
      ["*menu FF", "*form FP", "*search PF", "*footer PP", "a PP", "b PP", "c PP", "d PP"],
      ["a *menu *search", "b *menu *search *footer", "c *menu", "d *form"],
      ["find a", "browse b", "pay d"],
    )
  )
}

test "components are ranked by the journeys that their repair alone would unblock" {
  ranked = ranking(shop())
  expect part_keys(ranked) == ["form", "menu", "search"]
  expect ranked[0].unblocks == ["pay"]
  expect ranked[1] == Fix {
    part: part("*menu"),
    criteria: ["c0", "c1"],
    pages_affected: 3,
    unblocks: [],
    leaves_untested: [],
    still_blocked: ["find", "browse"],
  }
}

test "a repair doesn't unblock a journey that has an untested check, or a page's own defect" {
  round = sample(["*menu F", "a -", "b F"], ["a *menu", "b *menu"], ["find a", "pay b"])
  [menu] = ranking(Rollup(round)) else panic("only the menu is a component")
  expect menu.unblocks.is_empty()
  expect menu.leaves_untested == ["find"] and menu.still_blocked == ["pay"]
}

test "components that tie stay in the order of entry" {
  expect part_keys(ranking(Rollup(sample(["*z F", "*a F", "*m F"])))) == ["z", "a", "m"]
}

test "each fix is weighed again after those before it" {
  round = sample(
    ["*menu F", "*search F", "*form F", "a P", "b P", "c P"],
    ["a *menu", "b *menu *search", "c *form"],
    ["read a", "find b", "compare a b", "pay c"],
  )
  expect part_keys(ranking(Rollup(round))) == ["menu", "form", "search"]

  order = repair_order(Rollup(round))
  expect part_keys(order) == ["menu", "search", "form"]
  expect order.map(fix => fix.unblocks.join(" ")) == ["read", "find compare", "pay"]
}

test "the order goes on where no single fix unblocks anything" {
  order = repair_order(shop())
  expect part_keys(order) == ["form", "menu", "search"]
  expect order.map(fix => fix.unblocks.size) == [1, 0, 2]
}

test "a defect that's on no journey comes last, but isn't left out" {
  round = sample(["about FF", "*unused FF", "home F-"], ["about", "home"], ["read home"])
  expect part_keys(repair_order(Rollup(round))) == ["home", "about", "unused"]
}

// Each component wins on one term and loses on the next, and they're entered in the opposite order.
test "ties go by journeys cleared, journeys blocked, pages affected and criteria failed" {
  round = sample(
    [
      "*least FP", "*criteria FF", "*pages FP", "*blocks FP", "*clears FP", "a --", "b FP", "c PP",
      "d PP",
    ],
    ["a *clears", "b *blocks", "c *pages *criteria", "d *pages *least"],
    ["read a", "find b", "pay b"],
  )
  expect part_keys(ranking(Rollup(round))) == ["clears", "blocks", "pages", "criteria", "least"]
}
