// Builds small rounds for tests, from a few lines of text.
import ./round { Check, Finding, Journey, Outcome, Page, Part, Round }

// A name that begins with "*" is a component's.
pub fn part(name: Str) -> Part {
  if name.strip_prefix("*") is some(key) { return Part { kind: :component, key } }
  Part { kind: :page, key: name }
}

// The part at a path such as "pages/home" or "components/menu", as the routes spell it.
pub fn part_from(path: Str) -> Part {
  if path.strip_prefix("components/") is some(key) { return Part { kind: :component, key } }
  Part { kind: :page, key: path.strip_prefix("pages/") else panic("that isn't a part's path") }
}

pub fn checks_on(path: Str, criteria: [Str]) -> List<Check> {
  criteria.map(criterion => Check { part: part_from(path), criterion })
}

// - Each of `results` is a part and its outcomes, as in "home PFN-", for the criteria c0, c1 and so
//   on. Those are passed, failed, not applicable and untested. A small p or n is carried.
// - Each of `pages` is a page and the components that it shows, as in "home *menu".
// - Each of `journeys` is a key and its pages, as in "pay home bill".
pub fn sample(results: [Str], pages: [Str] = [], journeys: [Str] = []) -> Round {
  var criteria = List<Text>(), parts = List<Part>(), findings = Map<Check, Finding>()
  for line in results {
    (name, letters) = line.cut(' ')
    parts.push(part(name))
    for at, letter in (letters else "").bytes {
      criteria.push_unique("c{at}")
      if letter != '-' {
        findings[Check { part: part(name), criterion: "c{at}" }] = Finding {
          outcome: outcome(letter),
          is_carried: letter is 'p' | 'n',
        }
      }
    }
  }

  sampled = pages.map(line => {
    Frozen.of(Page { key: line.cut(' ').0, parts: line.words().map(name => part(name)) })
  })

  Round {
    criteria,
    parts,
    journeys: journeys.map(line => journey(line, sampled)),
    pages: sampled,
    findings,
  }
}

table outcome(letter: u8) -> Outcome {
  'P' or 'p' => :passed
  'F'        => :failed
  else       => :not_applicable
}

fn journey(line: Str, pages: [Frozen<Page>]) -> Journey {
  names = line.words().list()
  Journey { key: names[0], pages: pages.filter(page => names[1..].has(page.key)) }
}
