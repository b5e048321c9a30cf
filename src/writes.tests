import keys { KeyChecks }
import tasks
import server/db
import server/scenarios { Reply, TestClient, wait }
import server/test_db
import ./scenes { Team, billing_team, new_team, with_server }

with scenarios
with Keys, KeyChecks = scenes.fake_keys()

// ## Waiting for a carry

// Starts round 2's carry, and then `meanwhile`. A statement takes none of a test's time, so the
// carry is made to last by holding rows that it needs. Returns its reply, and that of `meanwhile`.
fn during_carry<T: Copy + Owned>(
  team: Team,
  lasting: Duration,
  meanwhile: concurrent fn() -> T,
) -> (Reply, T) {
  (_, carry, result) = tasks.all(
    () => hold_criteria(lasting + 1s),
    () => {
      wait(1s)
      team.lead.with_timeout(10m).post("{team.round(2)}/carry", `{"changed":[]}`)
    },
    () => {
      wait(2s)
      meanwhile()
    },
  )
  (carry, result)
}

fn hold_criteria(time: Duration) {
  var database = test_db.of_scene()
  database.idle_transaction_timeout = none
  with db.Pool = db.new_pool(), db.Db = database {
    db.transaction_no_retry(tx => {
      _ = tx.all<Int>("select 1 from criterion where round = 2 for update")
      wait(time)
    })
  }
}

// The lead reads and writes in their audit's first round. Each call has a second to be answered.
fn expect_prompt_answers(lead: TestClient, audit: Str) {
  (hurried, round) = (lead.with_timeout(1s), "{audit}/rounds/1")
  expect hurried.get("{round}/scope").end is :status(200)
  expect hurried.put("{round}/criteria/a", `{"title":"A"}`).end is :status(204)
  expect hurried.get("{round}/rollup").end is :status(200)
}

test "findings and refused edits that wait for a carry don't hold up another audit" {
  set_time_limit(120s)
  with_server(() => {
    (team, other) = (billing_team([("c", "passed")]), new_team("shop"))
    for at in 0..40 { _ = team.enter_page("p{at}", [], 2) }

    (carry, (findings, edits, closes, _)) = during_carry(
      team,
      10s,
      () => tasks.all(
        () => tasks.map_index(40, at => team.record("pages/p{at}", [("c", "failed")], 2).status()),
        () => tasks.map_index(
          40,
          _ => team.client.put("{team.round(2)}/criteria/x", `{"title":"x"}`).status(),
        ),
        () => tasks.map_index(40, _ => team.client.post("{team.round(2)}/close", "").status()),
        () => {
          wait(1s)
          expect_prompt_answers(other.lead, other.path)
        },
      ),
    )

    expect carry.body == `{"carried":1}`
    expect findings.all(status => status == 204) and (edits + closes).all(status => status == 403)
    expect team.show("rollup", 2).int_at("defects") == 40
  })
}
