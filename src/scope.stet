// What a round is to test. A lead enters each item under a key, and a PUT to a key that's in use
// replaces that item where it stands in its list.
import error
import json { Json }
import sql { Row }
import server/db { Tx }
import server/http
import server/row
import server/verbs { Verbs }
import ./access { Findings, Parts, Planner, Reader }
import ./entry_order { ItemList }
import ./names { Address, Slug, Title }
import ./round { Kind, Part }
import ./writes

pub fn add_routes(edit router: http.Router<access.Bearer>) {
  router.query("GET /audits/:audit/rounds/:round/scope", show_scope)
  writes.change(edit router, "PUT /audits/:audit/rounds/:round/criteria/:key", put_criterion)
  writes.change(edit router, "DELETE /audits/:audit/rounds/:round/criteria/:key", delete_criterion)
  writes.change(edit router, "PUT /audits/:audit/rounds/:round/components/:key", put_component)
  writes.change(
    edit router,
    "DELETE /audits/:audit/rounds/:round/components/:key",
    delete_component,
  )
  writes.change(edit router, "PUT /audits/:audit/rounds/:round/pages/:key", put_page)
  writes.change(edit router, "DELETE /audits/:audit/rounds/:round/pages/:key", delete_page)
  writes.change(edit router, "PUT /audits/:audit/rounds/:round/journeys/:key", put_journey)
  writes.change(edit router, "DELETE /audits/:audit/rounds/:round/journeys/:key", delete_journey)
}

// A report reads a whole round, and these keep that quick.
pub const max_criteria = 200
const max_components = 100
const max_pages = 500
const max_journeys = 200
const max_steps = 100

// ## Reading

pub data Item is Json, Row { key: Text, title: Text }
pub data PageItem is Json, Row { key: Text, title: Text, url: Text?, components: List<Text> }
pub data JourneyItem is Json, Row { key: Text, title: Text, pages: List<Text> }

// Each list is in the order of entry.
pub data Scope is Json {
  criteria: List<Item>,
  components: List<Item>,
  pages: List<PageItem>,
  journeys: List<JourneyItem>,
}

pub fn Scope.parts(self) -> List<Part> {
  @components.map(component => Part { kind: :component, key: component.key })
    + @pages.map(page => Part { kind: :page, key: page.key })
}

// Whether the page already has this address and this set of components.
pub fn PageItem.is_unchanged_by(self, url: Str?, components: [Text]) -> Bool {
  @url == url and Set.of(@components) == Set.of(components)
}

pub fn show_scope(reader: Reader, edit tx: Tx) -> Scope {
  Scope {
    criteria: tx.all<Item>("select key, title from {reader.criteria()} order by position"),
    components: tx.all<Item>(
      "select key, title from {reader.parts()} where kind = 'component' order by position"
    ),
    pages: read_pages(reader, edit tx, reader.parts()),
    journeys: tx.all<JourneyItem>("""
      select key, title, array(
        select page from {reader.steps()} where step.journey = journey.key order by step.position
      ) as pages
      from {reader.journeys()} order by position
      """),
  }
}

// The pages that are among `parts`, in the order of entry.
fn read_pages(reader: Reader, edit tx: Tx, parts: sql.Rows<Parts>) -> List<PageItem> {
  tx.all<PageItem>("""
    select key, title, url, array(
      select component from {reader.placements()} where page = part.key order by component
    ) as components
    from {parts} where kind = 'page' order by position
    """)
}

// ## Criteria

data Titled is Json { title: Title }

fn put_criterion(planner: Planner, edit tx: Tx, key: Slug, new: Titled) {
  check_room(edit tx, planner.criteria().where("key <> {key}"), max_criteria)
  tx.execute("""
    insert into {planner.criteria()} (round, key, title)
    values ({planner.reader.number}, {key}, {new.title})
    on conflict (audit_id, round, key) do update set title = excluded.title
    """)
}

fn delete_criterion(planner: Planner, edit tx: Tx, key: Slug) {
  criterion = planner.criteria().where("key = {key}")
  delete_item(planner, edit tx, :criterion, criterion, "finding.criterion = {key}")
}

// ## Components and pages

fn put_component(planner: Planner, edit tx: Tx, key: Slug, new: Titled) {
  put_part(planner, edit tx, Part { kind: :component, key }, new.title, none)
}

fn delete_component(planner: Planner, edit tx: Tx, key: Slug) {
  if tx.one<Int>("select 1 from {planner.placements()} where component = {key} limit 1")
      is not none {
    fail error.conflict("A page still shows that component.", code: "in_use")
  }

  delete_part(planner, edit tx, Part { kind: :component, key })
}

// `components` is required, since leaving it out by mistake would hide their defects from the page.
data NewPage is Json { title: Title, url: Address? = none, components: List<Slug> }

fn put_page(planner: Planner, edit tx: Tx, key: Slug, new: NewPage) {
  check_known<Text>("components", new.components, part_keys(planner, edit tx, :component))
  part = Part { kind: :page, key }
  entered = read_pages(planner.reader, edit tx, planner.reader.parts().where("key = {key}"))
  if entered.first() is some(page) and not page.is_unchanged_by(new.url, new.components) {
    drop_carried(planner, edit tx, on_part(part))
  }

  put_part(planner, edit tx, part, new.title, new.url)
  tx.execute("delete from {planner.placements()} where page = {key}")
  _ = tx.insert_all(
    planner.placements(),
    Set.of(new.components)
      .map(component => Placement { round: planner.reader.number, page: key, component }),
  )
}

data Placement is Row { round: Int, page: Text, component: Text }

fn delete_page(planner: Planner, edit tx: Tx, key: Slug) {
  if tx.one<Int>("select 1 from {planner.steps()} where page = {key} limit 1") is not none {
    fail error.conflict("A journey still goes through that page.", code: "in_use")
  }

  delete_part(planner, edit tx, Part { kind: :page, key })
}

fn put_part(planner: Planner, edit tx: Tx, part: Part, title: Str, url: Str?) {
  others = planner.parts().where("kind = {part.kind} and key <> {part.key}")
  check_room(edit tx, others, match part.kind {
    :page => max_pages
    :component => max_components
  })

  tx.execute("""
    insert into {planner.parts()} (round, kind, key, title, url)
    values ({planner.reader.number}, {part.kind}, {part.key}, {title}, {url})
    on conflict (audit_id, round, kind, key) do update set title = excluded.title, url = excluded.url
    """)
}

fn delete_part(planner: Planner, edit tx: Tx, part: Part) {
  item = planner.parts().where("kind = {part.kind} and key = {part.key}")
  delete_item(planner, edit tx, :part, item, on_part(part))
}

fn on_part(part: Part) -> sql.Where<Findings> { "kind = {part.kind} and finding.part = {part.key}" }

fn part_keys(planner: Planner, edit tx: Tx, kind: Kind) -> List<Text> {
  tx.all<Text>("select key from {planner.parts()} where kind = {kind}")
}

// ## Deleting a criterion or a part

// `on_item` picks out the item's findings. An edit to the scope never discards an auditor's work,
// but a carried finding is only a copy.
fn delete_item<Table: sql.Named>(
  planner: Planner,
  edit tx: Tx,
  list: ItemList,
  item: sql.Writable<Table>,
  on_item: sql.Where<Findings>,
) {
  findings = planner.reader.findings().where(on_item)
  if tx.one<Int>("select 1 from {findings} where tested_in is null limit 1") is not none {
    fail error.conflict("That has findings. Set them to untested first.", code: "has_findings")
  }

  drop_carried(planner, edit tx, on_item)
  entry_order.leave_vacancy(planner, edit tx, list, item)
  tx.must_change("delete from {item}")
}

fn drop_carried(planner: Planner, edit tx: Tx, on_item: sql.Where<Findings>) {
  tx.execute("delete from {planner.carried_findings().where(on_item)}")
}

// ## Journeys

// A journey may come back to a page.
type JourneyPages = List<Slug> where 1 <= it.size <= max_steps
data NewJourney is Json { title: Title, pages: JourneyPages }
data Step is Row { round: Int, journey: Text, position: Int, page: Text }

fn put_journey(planner: Planner, edit tx: Tx, key: Slug, new: NewJourney) {
  check_known<Text>("pages", new.pages, part_keys(planner, edit tx, :page))
  check_room(edit tx, planner.journeys().where("key <> {key}"), max_journeys)

  number = planner.reader.number
  tx.execute("""
    insert into {planner.journeys()} (round, key, title) values ({number}, {key}, {new.title})
    on conflict (audit_id, round, key) do update set title = excluded.title
    """)
  tx.execute("delete from {planner.steps()} where step.journey = {key}")
  steps = List.filled_by(new.pages.size, position => {
    Step { round: number, journey: key, position, page: new.pages[position] }
  })

  _ = tx.insert_all(planner.steps(), steps)
}

fn delete_journey(planner: Planner, edit tx: Tx, key: Slug) {
  tx.must_change("delete from {planner.journeys()} where key = {key}")
}

// ## A new round

pub fn copy_scope(from: Reader, to: Planner, edit tx: Tx) {
  number = to.reader.number
  tx.execute("""
    insert into {to.criteria()} (round, key, title, position)
    select {number}, key, title, position from {from.criteria()}
    """)
  tx.execute("""
    insert into {to.parts()} (round, kind, key, title, url, position)
    select {number}, kind, key, title, url, position from {from.parts()}
    """)
  tx.execute("""
    insert into {to.placements()} (round, page, component)
    select {number}, page, component from {from.placements()}
    """)
  tx.execute("""
    insert into {to.journeys()} (round, key, title, position)
    select {number}, key, title, position from {from.journeys()}
    """)
  tx.execute("""
    insert into {to.steps()} (round, journey, position, page)
    select {number}, step.journey, position, page from {from.steps()}
    """)
}

// ## Refusals

// `others` leaves out the item that's being entered, so a full list's items can still be replaced.
fn check_room<Table: sql.Named>(edit tx: Tx, others: sql.Writable<Table>, limit: Int) {
  if row.required(tx.one<Int>("select count(*) from {others}")) >= limit {
    fail error.conflict("A round can have at most {limit} of these.", code: "full")
  }
}

// Fails with 400 at the first of `keys` that isn't `known`, and says where it is in `field`.
pub fn check_known<Key: Equal>(field: Str, keys: [Key], known: [Key]) {
  at = keys.find_where(key => not known.has(key)) else return
  fail error.with_field(
    error.bad_request("The round has nothing with that key.", code: "unknown_key"),
    "{field}[{at}]",
  )
}
