// Rolls a round's findings up into a verdict on each page and journey.
import json { Json }
import ./round { Journey, Page, Part, Round }

// A known failure outweighs an untested check, which outweighs any number of passes.
pub type Verdict = passed | failed | untested
pub Verdict is Json

pub data Standing { has_defect: Bool, is_tested: Bool, carried: Int }

spec fn Standing.describes(self, round: Round, part: Part) -> Bool {
  @has_defect == round.has_defect(part)
    and @is_tested == round.is_tested(part)
    and @carried == round.carried_on(part)
}

fn standing_in(round: Round, part: Part) -> Standing {
  claim result.describes(round, part)

  Standing {
    has_defect: round.criteria.any(criterion => round.outcome(part, criterion) is :failed),
    is_tested: not round.criteria.is_empty()
      and round.criteria.all(criterion => round.outcome(part, criterion) is not :untested),
    carried: round.criteria.count(criterion => round.is_carried(part, criterion)),
  }
}

// A round, with each part's standing worked out once, since many pages may show the same part.
pub type Rollup { pub readonly round: Round, standings: Map<Part, Standing> }
  claim every part, standing in @standings { standing.describes(@round, part) }

pub fn Rollup.new(take round: Round) -> Rollup {
  claim identical(result.round, round)

  var standings = Map<Part, Standing>()
  for part in round.parts { standings[part] = standing_in(round, part) }
  Rollup { round, standings }
}

pub fn Rollup.standing(self, part: Part) -> Standing {
  claim result.has_defect == @round.has_defect(part)
  claim result.is_tested == @round.is_tested(part)
  claim result.carried == @round.carried_on(part)

  @standings.get(part) else standing_in(@round, part)
}

pub fn Rollup.page_verdict(self, page: Page) -> Verdict {
  claim (result == :passed) == @round.page_passes(page)
  claim (result == :failed) == @round.page_fails(page)

  if page.parts.any(part => @standing(part).has_defect) { return :failed }
  if page.parts.all(part => @standing(part).is_tested) { :passed } else { :untested }
}

pub fn Rollup.journey_verdict(self, journey: Journey) -> Verdict {
  claim (result == :passed)
    == (journey.pages.size > 0 and every page in journey.pages { @round.page_passes(page) })
  claim (result == :failed) == any page in journey.pages { @round.page_fails(page) }

  // Nobody who is told that a journey passes meets a barrier on it, or something nobody looked at.
  claim if result == :passed {
    @round.findings.size > 0 and every page in journey.pages {
      every part in page.parts {
        every criterion in @round.criteria {
          @round.findings.get(round.Check { part, criterion }) is some(found)
            and found.outcome is :passed | :not_applicable
        }
      }
    }
  }

  if journey.pages.any(page => @page_verdict(page) is :failed) { return :failed }
  if journey.pages.is_empty() { return :untested }
  if journey.pages.all(page => @page_verdict(page) is :passed) { :passed } else { :untested }
}

// How many of the checks on these pages have a carried finding.
pub fn Rollup.count_carried(self, pages: [Frozen<Page>]) -> Int {
  claim result == @round.carried_on_pages(pages)

  var shown = Set<Part>()
  for at, page in pages {
    invariant every part: Part {
      shown.has(part) == any done in pages[..at] { done.parts.has(part) }
    }

    shown.extend(page.parts)
  }

  @round.parts.filter(part => shown.has(part)).sum(part => @standing(part).carried)
}
