// Reads a round from the database, for the reports.
import sql { Row }
import server/db { Tx }
import ./access { Reader }
import ./round { Check, Finding, Journey, Kind, Outcome, Page, Part, Round }
import ./scope { JourneyItem, PageItem, Scope }
import ./verdicts { Rollup }

data FindingRow is Row {
  kind: Kind,
  part: Text,
  criterion: Text,
  outcome: Outcome,
  is_carried: Bool,
}

// A round's rows. Linking them is a step of its own, so that it can run off the request's core.
pub type Stored { scope: Scope, findings: List<FindingRow> }

pub fn read(reader: Reader, edit tx: Tx) -> Stored {
  Stored {
    scope: scope.show_scope(reader, edit tx),
    findings: tx.all<FindingRow>("""
      select kind, part, criterion, outcome, tested_in is not null as is_carried
      from {reader.findings()} order by kind, part, criterion
      """),
  }
}

// ## Terms for claims

// Whether the page has its own content and each component that was entered for it, and no more.
spec fn is_page_for(page: Page, entered: PageItem) -> Bool {
  page.key == entered.key and every part: Part {
    page.parts.has(part) == match part.kind {
      :page => part.key == entered.key
      :component => entered.components.has(part.key)
    }
  }
}

// Whether the journey has each page that was entered for it, and no more, as they are in `pages`.
spec fn is_journey_for(journey: Journey, entered: JourneyItem, pages: [Frozen<Page>]) -> Bool {
  journey.key == entered.key
    and (every key in entered.pages {
      any page in journey.pages { page.key == key }
    })
    and every page in journey.pages { entered.pages.has(page.key) and pages.has(page) }
}

spec fn FindingRow.is_of(self, check: Check) -> Bool {
  @kind == check.part.kind and @part == check.part.key and @criterion == check.criterion
}

// ## Linking the rows

// The round has all that was entered and recorded, and nothing else.
pub fn Stored.round(self) -> Round {
  claim result.criteria == @scope.criteria.map(criterion => criterion.key)
  claim every part: Part {
    result.parts.has(part) == match part.kind {
      :page => any page in @scope.pages { page.key == part.key }
      :component => any component in @scope.components { component.key == part.key }
    }
  }

  claim result.pages.size == @scope.pages.size
    and every at, page in result.pages { is_page_for(page, @scope.pages[at]) }
  claim result.journeys.size == @scope.journeys.size and every at, journey in result.journeys {
    is_journey_for(journey, @scope.journeys[at], result.pages)
  }

  claim every check: Check {
    result.findings.has(check) == any row in @findings { row.is_of(check) }
  }

  claim every check, found in result.findings {
    any row in @findings {
      row.is_of(check) and row.outcome == found.outcome and row.is_carried == found.is_carried
    }
  }

  pages = @scope.pages.map(page => {
    shown = page.components.map(key => Part { kind: :component, key })
    Frozen.of(Page { key: page.key, parts: [Part { kind: :page, key: page.key }] + shown })
  })

  pages_by_key = Map.of(pages, page => (page.key, page))

  Round {
    criteria: @scope.criteria.map(criterion => criterion.key),
    parts: @scope.components.map(component => Part { kind: :component, key: component.key })
      + pages.map(page => Part { kind: :page, key: page.key }),
    journeys: @scope.journeys.map(journey => Journey {
      key: journey.key,
      pages: Set.of(journey.pages).map(key => {
        pages_by_key.get(key) else panic("a foreign key ties each step to a page")
      }),
    }),
    pages,
    findings: Map.of(@findings, row => {
      (
        Check { part: Part { kind: row.kind, key: row.part }, criterion: row.criterion },
        Finding { outcome: row.outcome, is_carried: row.is_carried },
      )
    }),
  }
}

// Nobody who is told that a journey passes meets a barrier on it, or something nobody looked at.
// This is said of the rows, so it holds however they're linked.
pub proof fn pass_rests_on_findings(rows: Stored, rollup: Rollup, at: Size, entered: PageItem) {
  require identical(rollup.round, rows.round())
  require at < rollup.round.journeys.size and at < rows.scope.journeys.size
  require rollup.journey_verdict(rollup.round.journeys[at]) == :passed
  require rows.scope.pages.has(entered) and rows.scope.journeys[at].pages.has(entered.key)

  // The table's primary key sees to this.
  require every page in rows.scope.pages { page.key != entered.key or page == entered }

  claim rows.is_clear(Part { kind: :page, key: entered.key })
  claim every key in entered.components { rows.is_clear(Part { kind: :component, key }) }

  prove any page in rollup.round.journeys[at].pages { is_page_for(page, entered) }
}

// What's proved of the repair order's nearness supposes this of the round.
pub proof fn journeys_meet_listed_parts(rows: Stored, linked: Round) {
  require identical(linked, rows.round())

  // A foreign key sees to this.
  require every page in rows.scope.pages {
    every key in page.components {
      any component in rows.scope.components { component.key == key }
    }
  }

  claim linked.lists_all_parts()
}

// Whether there's a checklist, and a row that clears the part on each of its criteria.
spec fn Stored.is_clear(self, part: Part) -> Bool {
  @scope.criteria.size > 0 and every criterion in @scope.criteria {
    any row in @findings {
      row.is_of(Check { part, criterion: criterion.key })
        and row.outcome is :passed | :not_applicable
    }
  }
}
