// No route sends these statements. They stand for a slip in one, or for another program.
import error
import keys { KeyChecks }
import sql { Statement }
import server/db
import server/scenarios
import server/test_db
import ./main as server
import ./scenes { admin, planned_team, with_server }

with scenarios
with Keys, KeyChecks = scenes.fake_keys()

// Round 1 is closed and round 2 is open. They have the same rows, in every table.
fn set_up_two_rounds() {
  team = planned_team()
  for key in ["form", "spare"] { _ = team.enter("components/{key}") }
  _ = team.enter_journey("pay", ["home"])
  work_in(team, 1)

  // Deleting a journey that has steps would be refused for their sake, whatever its own rule says.
  _ = rows_written("insert into journey select id, 1, 'empty', 'Empty' from audit")
  team.next_round()
  work_in(team, 2)
}

// Leaves a finding, a past failure and a vacancy, which a new round doesn't copy.
fn work_in(team: scenes.Team, round: Int) {
  // A failure only becomes a past one when it's replaced, so this is recorded twice.
  for _ in 0..2 { _ = team.record("pages/home", [("1.1.1", "failed")], round) }

  _ = team.enter("criteria/gone", round: round)
  _ = team.delete("criteria/gone", round)
}

fn rows_written(statement: Statement) -> Int {
  with db.Pool = db.new_pool(), db.Db = test_db.of_scene() { db.execute(statement) }
}

// A table's name, and three statements that each write one of its rows in round `n`.
data Writes { table: Text, insert: Statement, update: Statement, delete: Statement }

fn writes_in(n: Int) -> List<Writes> {
  [
    Writes {
      table: "vacancy",
      insert: "insert into vacancy select id, {n}, 'part', 0 from audit",
      update: "update vacancy set position = 0 where round = {n} and list = 'criterion'",
      delete: "delete from vacancy where round = {n} and list = 'criterion'",
    },
    Writes {
      table: "past_failure",
      insert: "insert into past_failure select id, {n}, 'page', 'bill', '1.1.1' from audit",
      update: "update past_failure set criterion = '2.1.1' where round = {n} and part = 'home'",
      delete: "delete from past_failure where round = {n} and part = 'home'",
    },
    Writes {
      table: "finding",
      insert: """
        insert into finding select id, {n}, 'page', 'bill', '1.1.1', 'passed', '', 'ana' from audit
        """,
      update: "update finding set outcome = 'passed' where round = {n} and part = 'home'",
      delete: "delete from finding where round = {n} and part = 'home'",
    },
    Writes {
      table: "step",
      insert: "insert into step select id, {n}, 'pay', 1, 'bill' from audit",
      update: "update step set page = 'bill' where round = {n} and position = 0",
      delete: "delete from step where round = {n} and position = 0",
    },
    Writes {
      table: "journey",
      insert: "insert into journey select id, {n}, 'new', 'New' from audit",
      update: "update journey set title = 'Other' where round = {n} and key = 'pay'",
      delete: "delete from journey where round = {n} and key = 'empty'",
    },
    Writes {
      table: "placement",
      insert: "insert into placement select id, {n}, 'home', 'form' from audit",
      update: "update placement set component = 'form' where round = {n} and page = 'bill'",
      delete: "delete from placement where round = {n} and page = 'bill'",
    },
    Writes {
      table: "part",
      insert: "insert into part select id, {n}, 'page', 'new', 'New' from audit",
      update: "update part set title = 'Other' where round = {n} and key = 'home'",
      delete: "delete from part where round = {n} and key = 'spare'",
    },
    Writes {
      table: "criterion",
      insert: "insert into criterion select id, {n}, 'new', 'New' from audit",
      update: "update criterion set title = 'Other' where round = {n} and key = '1.1.1'",
      delete: "delete from criterion where round = {n} and key = '2.1.1'",
    },
  ]
}

test "the database refuses each write to a closed round, and takes the same to an open one" {
  with_server(() => {
    set_up_two_rounds()
    for writes in writes_in(1) {
      for statement in [writes.insert, writes.update, writes.delete] {
        expect rows_written(statement) fails error.Error { status: 500, .. }
      }
    }

    for writes in writes_in(2) {
      for statement in [writes.insert, writes.update, writes.delete] {
        expect rows_written(statement) == 1
      }
    }
  })
}

test "that covers every table that has a round's rows, including any that's added later" {
  with_server(() => {
    tables = test_db.rows("""
      select table_name from information_schema.columns
      where table_schema = current_schema() and column_name = 'round'
      """)
    expect tables.filter_map(row => row[0]).sorted() == writes_in(1).map(it => it.table).sorted()
  })
}

test "a row can't be moved into a closed round, or out of one" {
  with_server(() => {
    set_up_two_rounds()
    _ = rows_written("update finding set criterion = '2.1.1' where round = 2")
    for (from, to) in [(1, 2), (2, 1)] {
      expect rows_written(
        "update finding set round = {to} where round = {from}"
      ) fails error.Error { status: 500, .. }
    }
  })
}

test "a closed round can't be dated again, reopened or deleted" {
  with_server(() => {
    _ = scenes.new_team().close()
    statements: List<Statement> = [
      "update round set closed_at = now() + interval '1 day'",
      "update round set closed_at = null",
      "delete from round",
    ]

    for statement in statements {
      expect rows_written(statement) fails error.Error { status: 500, .. }
    }
  })
}

test "a carried finding can't be a failure, or have been made in its own round" {
  with_server(() => {
    set_up_two_rounds()
    statements: List<Statement> = [
      "update finding set tested_in = 1 where round = 2",
      "update finding set tested_in = 2, outcome = 'passed' where round = 2",
    ]

    for statement in statements {
      expect rows_written(statement) fails error.Error { status: 400, .. }
    }

    expect rows_written("update finding set tested_in = 1, outcome = 'passed' where round = 2") == 1
  })
}

// The migrations that come before the one that has this text. A step's name can't be read.
fn migrations_before(text: Str) -> List<db.Step> {
  at = Migrations.steps.find_where(step => step.statement().with_placeholders().contains(text))
    else panic("no migration has that text")
  Migrations.steps[..at]
}

// An audit whose open round 1 has one pass.
const old_rows: Sql = """
  insert into st_seat (tenant, who, role) values ('tenant:old', 'admin', 'lead');
  insert into audit values ('tenant:old', 'Old');
  insert into round values ('tenant:old', 1);
  insert into criterion values ('tenant:old', 1, 'c', 'C');
  insert into part values ('tenant:old', 1, 'page', 'home', 'Home');
  insert into finding values ('tenant:old', 1, 'page', 'home', 'c', 'passed', '', 'ana')
  """

test "a finding that was saved before there was carrying can be carried" {
  steps = migrations_before("add column tested_in")
  test_db.run(server.main, steps, inserts: [old_rows], () => {
    rounds = "/audits/tenant:old/rounds"
    expect admin().get("{rounds}/1/rollup").int_at("carried") == 0
    _ = (admin().post("{rounds}/1/close", ""), admin().post(rounds, ""))
    expect admin().post("{rounds}/2/carry", `{"changed":[]}`).int_at("carried") == 1
  })
}

test "a failure that was saved before there were past failures still stops a carry" {
  steps = migrations_before("create table past_failure")
  second_round: Sql = """
    update round set closed_at = now();
    insert into round values ('tenant:old', 2);
    insert into criterion values ('tenant:old', 2, 'c', 'C');
    insert into part values ('tenant:old', 2, 'page', 'home', 'Home');
    insert into finding values ('tenant:old', 2, 'page', 'home', 'c', 'failed', '', 'ana')
    """
  test_db.run(server.main, steps, inserts: [old_rows, second_round], () => {
    round = "/audits/tenant:old/rounds/2"
    withdrawal = scenes.findings_body([("c", "untested")])
    expect admin().patch("{round}/pages/home/findings", withdrawal).status() == 204
    expect admin().post("{round}/carry", `{"changed":[]}`).int_at("carried") == 0
  })
}
