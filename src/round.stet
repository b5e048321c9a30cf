// One round of an audit as a plain value: what was to be tested, and what was found. Everything is
// known by its key, which is how two rounds are matched.
import json { Json }
import sql { Row }

pub type Outcome = passed | failed | not_applicable | untested
pub Outcome is Json
pub Outcome is Row

pub type Kind = page | component
pub Kind is Json
pub Kind is Row

// What an auditor tests, and a developer repairs: a shared component, or a page's own content.
pub data Part is Json { kind: Kind, key: Text }

// One criterion, on one part. A check that failed is a defect. It names no page that shows a
// component, so a component's defect can only be recorded once.
pub data Check is Json { part: Part, criterion: Text }

// A finding is carried if its check was made in an earlier round, and not in this one.
pub data Finding { outcome: Outcome, is_carried: Bool }
  where not is_carried or outcome is :passed | :not_applicable

// `parts` has the page's own content, and each component that it shows.
pub data Page { key: Text, parts: List<Part> } where parts.has(Part { kind: :page, key })

pub data Journey { key: Text, pages: List<Frozen<Page>> }

pub data Round {
  criteria: List<Text>,
  parts: List<Part>,
  pages: List<Frozen<Page>>,
  journeys: List<Journey>,
  findings: Map<Check, Finding>,
} where every part in parts { parts.count(other => other == part) == 1 }

pub fn Round.outcome(self, part: Part, criterion: Str) -> Outcome {
  // What nobody recorded is untested.
  claim if not @findings.has(Check { part, criterion }) { result == :untested }
  claim if @findings.get(Check { part, criterion }) is some(found) { result == found.outcome }

  @findings.get(Check { part, criterion })?.outcome else :untested
}

pub fn Round.is_carried(self, part: Part, criterion: Str) -> Bool {
  claim result == (@findings.get(Check { part, criterion }) is some(found) and found.is_carried)

  @findings.get(Check { part, criterion })?.is_carried else false
}

// The outcome of making the check in this round, so a carried finding is untested.
pub fn Round.fresh_outcome(self, check: Check) -> Outcome {
  found = @findings.get(check) else return :untested
  if found.is_carried { :untested } else { found.outcome }
}

// ## Terms for claims
// These go back to the findings, and share no other code with what they judge.

pub spec fn Round.has_defect(self, part: Part) -> Bool {
  any criterion in @criteria { @outcome(part, criterion) == :failed }
}

// An empty checklist tests nothing.
pub spec fn Round.is_tested(self, part: Part) -> Bool {
  @criteria.size > 0 and every criterion in @criteria { @outcome(part, criterion) != :untested }
}

pub spec fn Round.page_passes(self, page: Page) -> Bool {
  every part in page.parts { @is_tested(part) and not @has_defect(part) }
}

pub spec fn Round.page_fails(self, page: Page) -> Bool {
  any part in page.parts { @has_defect(part) }
}

pub spec fn Round.carried_on(self, part: Part) -> Int {
  @criteria.count(criterion => @is_carried(part, criterion))
}

// Each part counts once, however many of the pages show it.
pub spec fn Round.carried_on_pages(self, pages: [Frozen<Page>]) -> Int {
  @parts.filter(part => any page in pages { page.parts.has(part) }).sum(part => @carried_on(part))
}

// Whether each part that a journey meets is one of the round's. The database's keys see to that.
pub spec fn Round.lists_all_parts(self) -> Bool {
  every journey in @journeys {
    every page in journey.pages {
      every part in page.parts { @parts.has(part) }
    }
  }
}
