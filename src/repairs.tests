import ./samples { part, sample }

fn part_keys(fixes: [Fix]) -> List<Text> { fixes.map(fix => fix.part.key) }

// The menu is on more pages and has more defects, but only the form is alone in a journey's way.
fn shop() -> Rollup {
  Rollup(
    sample(
      ["*menu FF", "*form FP", "*search PF", "*footer PP", "a PP", "b PP", "c PP", "d PP"],
      ["a *menu *search", "b *menu *search *footer", "c *menu", "d *form"],
      ["find a", "browse b", "pay d"],
    )
  )
}

test "components are ranked by the journeys that their repair alone would unblock" {
  ranked = ranking(shop())
  expect part_keys(ranked) == ["form", "menu", "search"]
  expect ranked[0].unblocks == ["pay"]
  expect ranked[1] == Fix {
    part: part("*menu"),
    criteria: ["c0", "c1"],
    pages_affected: 3,
    unblocks: [],
    leaves_untested: [],
    still_blocked: ["find", "browse"],
  }
}

test "a repair doesn't unblock a journey that has an untested check, or a page's own defect" {
  round = sample(["*menu F", "a -", "b F"], ["a *menu", "b *menu"], ["find a", "pay b"])
  [menu] = ranking(Rollup(round)) else panic("only the menu is a component")
  expect menu.unblocks.is_empty()
  expect menu.leaves_untested == ["find"] and menu.still_blocked == ["pay"]
}

test "components that tie stay in the order of entry" {
  expect part_keys(ranking(Rollup(sample(["*z F", "*a F", "*m F"])))) == ["z", "a", "m"]
}

test "each fix is weighed again after those before it" {
  round = sample(
    ["*menu F", "*search F", "*form F", "a P", "b P", "c P"],
    ["a *menu", "b *menu *search", "c *form"],
    ["read a", "find b", "compare a b", "pay c"],
  )
  expect part_keys(ranking(Rollup(round))) == ["menu", "form", "search"]

  order = repair_order(Rollup(round))
  expect part_keys(order) == ["menu", "search", "form"]
  expect order.map(fix => fix.unblocks.join(" ")) == ["read", "find compare", "pay"]
}

test "the order goes on where no single fix unblocks anything" {
  order = repair_order(shop())
  expect part_keys(order) == ["form", "menu", "search"]
  expect order.map(fix => fix.unblocks.size) == [1, 0, 2]
}

test "a defect that's on no journey comes last, but isn't left out" {
  round = sample(["about FF", "*unused FF", "home F-"], ["about", "home"], ["read home"])
  expect part_keys(repair_order(Rollup(round))) == ["home", "about", "unused"]
}

// Each component wins on one term and loses on the next, and they're entered in the opposite order.
test "ties go by journeys cleared, journeys blocked, pages affected and criteria failed" {
  round = sample(
    [
      "*least FP", "*criteria FF", "*pages FP", "*blocks FP", "*clears FP", "a --", "b FP", "c PP",
      "d PP",
    ],
    ["a *clears", "b *blocks", "c *pages *criteria", "d *pages *least"],
    ["read a", "find b", "pay b"],
  )
  expect part_keys(ranking(Rollup(round))) == ["clears", "blocks", "pages", "criteria", "least"]
}

test "the journey that's nearest to passing is mended first" {
  pages: List<Str> = ["n1", "n2", "n3", "p1", "p2"]
  round = sample(["n1 F", "n2 F", "n3 F", "p1 F", "p2 F"], pages, ["news n1 n2 n3", "pay p1 p2"])
  order = repair_order(Rollup(round))
  expect part_keys(order) == ["p1", "p2", "n1", "n2", "n3"]
  expect order.map(fix => fix.unblocks.join(" ")) == ["", "pay", "", "", "news"]
}

test "an untested page doesn't put a journey further off" {
  round = sample(
    ["n1 F", "n2 F", "n3 F", "p1 F", "p2 F", "p3 -"],
    ["n1", "n2", "n3", "p1", "p2", "p3"],
    ["news n1 n2 n3", "pay p1 p2 p3"],
  )
  order = repair_order(Rollup(round))
  expect part_keys(order) == ["p1", "p2", "n1", "n2", "n3"]
  expect order[1].unblocks == [] and order[1].leaves_untested == ["pay"]
}

test "nearness outweighs the journeys blocked in the repair order, but not in the ranking" {
  round = sample(
    ["*banner F", "*carousel F", "*form F", "a1 F", "a2 F", "b1 F", "b2 F", "bill F"],
    ["a1 *carousel", "a2", "b1 *carousel", "b2", "bill *form"],
    ["a a1 a2", "b b1 b2", "pay bill"],
  )
  order = repair_order(Rollup(round))
  expect part_keys(order) == ["form", "bill", "carousel", "a1", "a2", "b1", "b2", "banner"]
  expect order.map(fix => fix.unblocks.join(" ")) == ["", "pay", "", "", "a", "", "b", ""]
  expect part_keys(ranking(Rollup(round))) == ["carousel", "form", "banner"]
}

test "a part counts once, however many pages show it and criteria it fails" {
  round = sample(
    ["n1 FP", "n2 FP", "n3 FP", "*menu FF", "p1 FF", "p2 PP", "p3 PP"],
    ["n1", "n2", "n3", "p1 *menu", "p2 *menu", "p3 *menu"],
    ["news n1 n2 n3", "pay p1 p2 p3"],
  )
  expect part_keys(repair_order(Rollup(round))) == ["menu", "p1", "n1", "n2", "n3"]
}

// At first `pay` is further off than `news`, but it shares two repairs with `find`.
test "the counts are taken afresh at each step" {
  round = sample(
    ["n1 F", "n2 F", "n3 F", "p1 F", "p2 F", "f1 F", "f2 F"],
    ["n1", "n2", "n3", "p1", "p2", "f1", "f2"],
    ["news n1 n2 n3", "pay f1 f2 p1 p2", "find f1 f2"],
  )
  expect part_keys(repair_order(Rollup(round))) == ["f1", "f2", "p1", "p2", "n1", "n2", "n3"]
}

test "a skipped part stays broken, so no fix unblocks a journey that it's on" {
  round = sample(
    ["*chat F", "*menu F", "home P", "help P", "faq -"],
    ["home *menu", "help *menu *chat", "faq *menu *chat"],
    ["visit home", "ask help", "learn faq"],
  )
  [menu] = repair_order(Rollup(round), [part("*chat")]) else panic("only the menu is left")
  expect menu.unblocks == ["visit"] and menu.leaves_untested == []
  expect menu.still_blocked == ["ask", "learn"]
}

test "the fixes are weighed without the repairs that are skipped" {
  round = sample(
    ["*menu F", "*search F", "*form F", "a P", "b P", "c P"],
    ["a *menu", "b *menu *search", "c *form"],
    ["read a", "find b", "compare a b", "pay c"],
  )
  expect part_keys(repair_order(Rollup(round), [part("*menu")])) == ["form", "search"]
}

test "skipping a page skips neither the components that it shows nor one that has its key" {
  rollup = Rollup(sample(["*news FP", "*map PF", "news FF"], ["news *news *map"], ["read news"]))
  expect repair_order(rollup, [part("news")]).map(fix => fix.part) == [part("*news"), part("*map")]
  expect skipped(rollup, [part("news")]) == [Skipped { part: part("news"), criteria: ["c0", "c1"] }]
}

// `ask` has fewer broken parts than `pay`, but repairing `help` first would only make `pay` wait.
test "a journey that a skipped part blocks doesn't draw repairs from one that can be cleared" {
  rollup = Rollup(
    sample(
      ["*chat F", "help F", "p1 F", "p2 F", "p3 F"],
      ["help *chat", "p1", "p2", "p3"],
      ["ask help", "pay p1 p2 p3"],
    )
  )
  expect part_keys(repair_order(rollup)) == ["chat", "help", "p1", "p2", "p3"]
  expect part_keys(repair_order(rollup, [part("*chat")])) == ["p1", "p2", "p3", "help"]
}

test "skipping a part that has no defect doesn't put its journey further off" {
  round = sample(
    ["*map P", "*new -", "n1 F", "n2 F", "n3 F", "p1 F", "p2 F"],
    ["n1", "n2", "n3", "p1 *map", "p2 *new"],
    ["news n1 n2 n3", "pay p1 p2"],
  )
  expect repair_order(Rollup(round), [part("*map"), part("*new")]) == repair_order(Rollup(round))
}

// `p3` and `help` are on `ask`, which is the nearest, while `p1` and `a1` block more journeys.
test "where it delays no journey, one that a skipped part blocks counts for nearness as usual" {
  round = sample(
    ["*chat F", "idle F", "a1 F", "a2 F", "a3 F", "help F", "p1 F", "p2 F", "p3 F", "p4 F"],
    ["idle", "a1 *chat", "a2", "a3", "help *chat", "p1", "p2", "p3", "p4"],
    ["ask help p3", "a a1 a2 a3 p1", "b a1 a2 a3 p1", "pay p1 p2 p3 p4"],
  )
  expect part_keys(repair_order(Rollup(round), [part("*chat")]))
    == ["p3", "p1", "p2", "p4", "help", "a1", "a2", "a3", "idle"]
}
