// Reads a round from the database, for the reports.
import sql { Row }
import server/db { Tx }
import ./access { Reader }
import ./round { Check, Journey, Kind, Outcome, Page, Part, Round }
import ./scope { Scope }

data Finding is Row { kind: Kind, part: Text, criterion: Text, outcome: Outcome }

// A round's rows. Linking them is a step of its own, so that it can run off the request's core.
pub type Stored { scope: Scope, findings: List<Finding> }

pub fn read(reader: Reader, edit tx: Tx) -> Stored {
  Stored {
    scope: scope.show_scope(reader, edit tx),
    findings: tx.all<Finding>("""
      select kind, part, criterion, outcome from {reader.findings()} order by kind, part, criterion
      """),
  }
}

pub fn Stored.round(self) -> Round {
  pages = @scope.pages.map(page => {
    shown = page.components.map(key => Part { kind: :component, key })
    Frozen.of(Page { key: page.key, parts: [Part { kind: :page, key: page.key }] + shown })
  })

  pages_by_key = Map.of(pages, page => (page.key, page))

  Round {
    criteria: @scope.criteria.map(criterion => criterion.key),
    parts: @scope.components.map(component => Part { kind: :component, key: component.key })
      + pages.map(page => Part { kind: :page, key: page.key }),
    journeys: @scope.journeys.map(journey => Journey {
      key: journey.key,
      pages: Set.of(journey.pages).map(key => {
        pages_by_key.get(key) else panic("a foreign key ties each step to a page")
      }),
    }),
    pages,
    findings: Map.of(@findings, row => {
      (
        Check { part: Part { kind: row.kind, key: row.part }, criterion: row.criterion },
        row.outcome,
      )
    }),
  }
}
