import keys { KeyChecks }
import tasks
import server/db
import server/scenarios { Reply, TestClient, wait }
import server/test_db
import ./scenes {
  FirstRound, Team, billing_team, findings_body, new_account, new_team, team_in, with_key,
  with_server,
}

with scenarios
with Keys, KeyChecks = scenes.fake_keys()

// ## Waiting for a carry

// Starts the round's carry, and then `meanwhile`. A statement takes none of a test's time, so the
// carry is made to last by holding rows that it needs. Returns its reply, and that of `meanwhile`.
fn during_carry<T: Copy + Owned>(
  team: Team,
  lasting: Duration,
  round: Int = 2,
  meanwhile: concurrent fn() -> T,
) -> (Reply, T) {
  (_, carry, result) = tasks.all(
    () => hold_criteria(lasting + 1s),
    () => {
      wait(1s)
      team.lead.with_timeout(10m).post("{team.round(round)}/carry", `{"changed":[]}`)
    },
    () => {
      wait(2s)
      meanwhile()
    },
  )
  (carry, result)
}

fn hold_criteria(time: Duration) {
  var database = test_db.of_scene()
  database.idle_transaction_timeout = none
  with db.Pool = db.new_pool(), db.Db = database {
    db.transaction_no_retry(tx => {
      _ = tx.all<Int>("select 1 from criterion where round > 1 for update")
      wait(time)
    })
  }
}

// The lead reads and writes in their audit's first round. Each call has a second to be answered.
fn expect_prompt_answers(lead: TestClient, audit: Str) {
  (hurried, round) = (lead.with_timeout(1s), "{audit}/rounds/1")
  expect hurried.get("{round}/scope").end is :status(200)
  expect hurried.put("{round}/criteria/a", `{"title":"A"}`).end is :status(204)
  expect hurried.get("{round}/rollup").end is :status(200)
}

test "findings and refused edits that wait for a carry don't hold up another audit" {
  set_time_limit(120s)
  with_server(() => {
    (team, other) = (billing_team([("c", "passed")]), new_team("shop"))
    for at in 0..40 { _ = team.enter_page("p{at}", [], 2) }

    (carry, (findings, edits, closes, _)) = during_carry(
      team,
      10s,
      () => tasks.all(
        () => tasks.map_index(40, at => team.record("pages/p{at}", [("c", "failed")], 2).status()),
        () => tasks.map_index(
          40,
          _ => team.client.put("{team.round(2)}/criteria/x", `{"title":"x"}`).status(),
        ),
        () => tasks.map_index(40, _ => team.client.post("{team.round(2)}/close", "").status()),
        () => {
          wait(1s)
          expect_prompt_answers(other.lead, other.path)
        },
      ),
    )

    expect carry.body == `{"carried":1}`
    expect findings.all(status => status == 204) and (edits + closes).all(status => status == 403)
    expect team.show("rollup", 2).int_at("defects") == 40
  })
}

// This finds each route by itself, including any that's added later. Together, the writes outnumber
// the server's connections, its turns for reports, and the 512 requests that it runs at once.
test "no member's writes on any route hold up another audit while they wait for a carry" {
  set_time_limit(5m)
  role = each("lead", "auditor", "client")
  with_server(() => {
    (team, other) = (billing_team([("c", "passed")]), new_team("shop"))
    member = new_account("dan", "consultant")
    expect team.set_role("dan", role).status() == 204
    own = "/audits/{member.post("/audits", `{"title":"Mine"}`).text_at("id")}"

    writes = team.routes_under("/", "nobody").filter(route => route.0 != "GET")
    expect writes.size * 32 > 512
    (carry, (replies, _)) = during_carry(
      team,
      10s,
      () => tasks.all(
        () => tasks.map_index(writes.size * 32, at => {
          (method, path) = writes[at % writes.size]
          body = if path.ends_with("/carry") { `{"changed":[]}` } else { `{"title":"Title"}` }
          member.call(method, path.replace("/rounds/1/", "/rounds/2/"), body)
        }),
        () => {
          wait(1s)
          expect_prompt_answers(other.lead, other.path)
          expect_prompt_answers(member, own)
        },
      ),
    )

    expect carry.status() == 200 and replies.all(reply => reply.status() < 500)
  })
}

// An account has two turns, so one waiting carry that took a turn would leave the lead none.
test "carries that wait for a carry leave the turns for reports to other audits" {
  with_server(() => {
    team = billing_team([("c", "passed")])
    own = "/audits/{team.lead.post("/audits", `{"title":"Mine"}`).text_at("id")}"
    (_, (carries, _)) = during_carry(
      team,
      10s,
      () => tasks.all(
        () => tasks.map_index(4, _ => team.carry().status()),
        () => {
          wait(1s)
          expect_prompt_answers(team.lead, own)
        },
      ),
    )
    expect carries == [200, 200, 200, 200]
  })
}

test "a write outwaits the longest carry, and is then done" {
  set_time_limit(120s)
  with_server(() => {
    team = billing_team([("c", "passed")])
    (auditor, path) = (team.auditor.with_timeout(10m), "{team.round(2)}/pages/bill/findings")
    (carry, statuses) = during_carry(team, 4m, () => tasks.map_index(3, _ => {
      auditor.patch(path, findings_body([("c", "failed")])).status()
    }))

    expect carry.body == `{"carried":1}` and statuses == [204, 204, 204]
    expect team.show("rollup", 2).int_at("defects") == 1
  })
}

// The first write waits at the database, as it would for a carry on another copy of the server.
test "writes that have waited for five minutes get 503, and aren't saved" {
  set_time_limit(120s)
  with_server(() => {
    team = billing_team([("c", "passed")])
    (auditor, path) = (team.auditor.with_timeout(10m), "{team.round(2)}/pages/bill/findings")
    (_, statuses) = tasks.all(
      () => hold_criteria(5m + 10s),
      () => {
        wait(1s)
        tasks.map_index(3, _ => auditor.patch(path, findings_body([("c", "failed")])).status())
      },
    )

    expect statuses == [503, 503, 503] and team.show("rollup", 2).int_at("defects") == 0
  })
}

test "a stranger doesn't wait for a carry, so can't tell that the audit exists" {
  with_server(() => {
    (team, stranger) = (billing_team([("c", "passed")]), new_account("dan", "consultant"))
    routes = team.routes_under("/audits/:audit")
    (_, ends) = during_carry(team, 10s, () => {
      routes.map(((method, path)) => stranger.with_timeout(1s).call(method, path, "").end)
    })

    expect ends.all(end => end is :status(404))
  })
}

test "findings that are slow to arrive don't hold up the audit's other writes" {
  with_server(() => {
    team = billing_team([("c", "passed")])
    (slow, path) = (team.auditor.with_slow_body(10s), "{team.round(2)}/pages/bill/findings")
    statuses = tasks.all(
      () => slow.patch(path, findings_body([("c", "failed")])).status(),
      () => {
        wait(1s)
        team.lead.with_timeout(1s).patch(path, findings_body([("c", "passed")])).status()
      },
    )
    expect statuses == (204, 204)
  })
}

// ## Repeated writes

fn is_refused_as(reply: Reply, code: Str) -> Bool {
  reply.status() == 409 and reply.text_at("code") == code
}

test "a repeat of a finding doesn't undo a later one, and its key is good for nothing else" {
  with_server(() => {
    team = team_in(FirstRound {})
    path = "{team.round()}/pages/bill/findings"
    (failure, other) = (findings_body([("c", "failed")]), findings_body([("d", "failed")]))
    expect with_key(team.lead, "k").patch(path, failure).status() == 204
    expect team.lead.patch(path, findings_body([("c", "passed")])).status() == 204

    expect with_key(team.lead, "k").patch(path, failure).status() == 204
    expect is_refused_as(with_key(team.lead, "k").patch(path, other), "key_reused")

    // A test client leaves an empty header out. HTTP trims a value, so a space arrives as empty.
    empty = with_key(team.lead, " ").patch(path, other)
    expect empty.status() == 400 and empty.text_at("code") == "odd_key"

    expect team.outcomes("pages/bill") == ["passed", "untested"]
  })
}

test "a carry's key is used up only if it's saved, and only for other carries" {
  with_server(() => {
    team = billing_team([("c", "passed"), ("d", "passed")])
    lead = with_key(team.lead, "k")
    unknown = lead.post("{team.round(2)}/carry", `{"changed":[{"kind":"page","key":"gone"}]}`)
    expect unknown.status() == 400 and unknown.text_at("code") == "unknown_key"
    expect lead.post("{team.round(2)}/carry", `{"changed":[]}`).body == `{"carried":2}`
    expect lead.put("{team.round(2)}/criteria/e", `{"title":"E"}`).status() == 204

    team.next_round(2)
    expect is_refused_as(lead.post("{team.round(3)}/carry", `{"changed":[]}`), "key_reused")
    expect team.show("rollup", 3).int_at("carried") == 0
  })
}

test "a carry takes an empty key as a real one" {
  with_server(() => {
    team = billing_team([("c", "passed")])
    (lead, path) = (with_key(team.lead, " "), "{team.round(2)}/carry")
    expect lead.post(path, `{"changed":[]}`).body == `{"carried":1}`
    expect is_refused_as(
      lead.post(path, `{"changed":[{"kind":"page","key":"bill"}]}`),
      "key_reused",
    )
  })
}

test "a finding or a carry that was saved doesn't look refused once the round is closed" {
  with_server(() => {
    team = billing_team([("c", "passed"), ("d", "passed")])
    (findings, failure) = ("{team.round(2)}/pages/bill/findings", findings_body([("c", "failed")]))
    (carry, unchanged) = ("{team.round(2)}/carry", `{"changed":[]}`)
    expect with_key(team.lead, "k1").patch(findings, failure).status() == 204
    expect with_key(team.lead, "k2").post(carry, unchanged).body == `{"carried":1}`
    expect team.close(2).status() == 204

    for _ in 0..2 {
      expect is_refused_as(with_key(team.lead, "k1").patch(findings, failure), "already_done")
      expect is_refused_as(with_key(team.lead, "k2").post(carry, unchanged), "already_done")
      expect is_refused_as(with_key(team.lead, "k3").patch(findings, failure), "round_closed")
      expect is_refused_as(with_key(team.lead, "k4").post(carry, unchanged), "round_closed")
    }

    rollup = team.show("rollup", 2)
    expect rollup.int_at("defects") == 1 and rollup.int_at("carried") == 1
  })
}

// A write on each of an audit's routes, in an order in which they're all saved. They end round 2.
const every_write: List<(Text, Text, Text)> = [
  ("PUT", "members/bank-auditor", `{"role":"client"}`),
  ("DELETE", "members/bank-auditor", ""),
  ("PUT", "rounds/2/criteria/x", `{"title":"X"}`),
  ("PUT", "rounds/2/components/x", `{"title":"X"}`),
  ("PUT", "rounds/2/pages/x", `{"title":"X","components":[]}`),
  ("PUT", "rounds/2/journeys/x", `{"title":"X","pages":["x"]}`),
  ("PATCH", "rounds/2/pages/bill/findings", `{"findings":[{"criterion":"c","outcome":"failed"}]}`),
  ("PATCH", "rounds/2/components/x/findings", `{"findings":[]}`),
  ("POST", "rounds/2/carry", `{"changed":[]}`),
  ("DELETE", "rounds/2/journeys/x", ""),
  ("DELETE", "rounds/2/pages/x", ""),
  ("DELETE", "rounds/2/components/x", ""),
  ("DELETE", "rounds/2/criteria/x", ""),
  ("POST", "rounds/2/close", ""),
  ("POST", "rounds", ""),
]

fn send_write(team: Team, member: TestClient, at: Int) -> Reply {
  (method, path, body) = every_write[at]
  with_key(member, "key{at}").call(method, "{team.path}/{path}", body)
}

fn repeat_all(team: Team, member: TestClient) -> List<Reply> {
  tasks.map_index(every_write.size, at => send_write(team, member, at))
}

fn state_of(team: Team) -> List<Text> {
  ["members", "rounds", "rounds/2/scope", "rounds/2/rollup", "rounds/2/pages/bill/findings"].map(
    path => team.client.get("{team.path}/{path}").body
  )
}

type Fate = stays | demoted | removed

// The repeats are sent to an idle audit, or during a carry in round 3.
test "on every route, a repeat of a saved write says that it's done, and changes nothing" {
  set_time_limit(120s)
  (fate, is_busy) = (each(Fate.all), each(false, true))
  with_server(() => {
    team = billing_team([("c", "passed"), ("d", "passed")])
    expect team.routes_under("/audits/:audit").count(route => route.0 != "GET") == every_write.size
    member = new_account("dan", "consultant")
    _ = team.set_role("dan", "lead")
    firsts = List.filled_by(every_write.size, at => send_write(team, member, at))
    expect firsts.all(reply => reply.status() < 300)

    match fate {
      :stays => {}
      :demoted => expect team.set_role("dan", "client").status() == 204
      :removed => expect team.lead.delete("{team.path}/members/dan").status() == 204
    }

    before = state_of(team)
    repeats = if is_busy {
      during_carry(team, 10s, 3, () => repeat_all(team, member)).1
    } else {
      repeat_all(team, member)
    }

    for at, repeat in repeats {
      expect is_refused_as(repeat, "already_done")
        or (fate is :stays
          and (repeat.status(), repeat.body) == (firsts[at].status(), firsts[at].body))
    }

    expect state_of(team) == before
  })
}

test "on every route, a write that wasn't saved before the close is refused, whatever its key" {
  with_server(() => {
    team = billing_team([("c", "passed"), ("d", "passed")])
    lead = with_key(team.lead, "used")
    expect lead.put("{team.round(2)}/criteria/c", `{"title":"C"}`).status() == 204
    expect lead.post("{team.round(2)}/carry", `{"changed":[{"kind":"page","key":"bill"}]}`).status()
      == 200
    _ = team.close(2)

    for (method, path, body) in every_write.filter(write => write.1.starts_with("rounds/2/")) {
      for client in [lead, with_key(team.lead, "new")] {
        for sent in [body[..], "not JSON"] {
          expect is_refused_as(client.call(method, "{team.path}/{path}", sent), "round_closed")
        }
      }
    }
  })
}

test "twins that race the close are both refused, or neither is" {
  set_time_limit(120s)
  (method, path, body) = each(
    ("POST", "carry", `{"changed":[]}`),
    ("PATCH", "pages/bill/findings", `{"findings":[{"criterion":"c","outcome":"passed"}]}`),
  )
  with_server(() => {
    team = billing_team([("c", "passed")])
    lead = with_key(team.lead, "k")
    (twins, _) = simulate(
      only: [],
      () => tasks.all(
        () => tasks.map_index(2, _ => lead.call(method, "{team.round(2)}/{path}", body)),
        () => team.close(2),
      ),
    )

    is_saved = team.show("rollup", 2).text_at("journeys.0.verdict") == "passed"
    expect twins.all(reply => is_refused_as(reply, "round_closed") != is_saved)
  })
}
