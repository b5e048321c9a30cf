import keys { KeyChecks }
import tasks
import server/scenarios
import ./scenes { findings_body, planned_team, with_server }

with scenarios
with Keys, KeyChecks = scenes.fake_keys()

test "a finding is recorded, replaced and withdrawn, and the others are left alone" {
  with_server(() => {
    team = planned_team()
    body = findings_body([("2.1.1", "failed")], note: "Meniul nu răspunde la tastatură.")
    expect team.auditor.patch("{team.round()}/components/menu/findings", body).status() == 204
    shown = team.show("components/menu/findings")
    expect shown.json_at("findings.0") == `{"criterion":"1.1.1","outcome":"untested"}`
    expect shown.text_at("findings.1.note") == "Meniul nu răspunde la tastatură."
    expect shown.text_at("findings.1.recorded_by") == "bank-auditor"

    _ = team.record("components/menu", [("1.1.1", "not_applicable")])
    expect team.outcomes("components/menu") == ["not_applicable", "failed"]
    _ = team.record("components/menu", [("1.1.1", "untested"), ("2.1.1", "passed")])
    expect team.outcomes("components/menu") == ["untested", "passed"]
  })
}

test "a page and a component with the same key have their own findings" {
  with_server(() => {
    team = planned_team()
    _ = team.enter_page("menu", [])
    _ = team.record("components/menu", [("1.1.1", "failed")])
    _ = team.record("pages/menu", [("1.1.1", "passed")])
    expect team.outcomes("components/menu") == ["failed", "untested"]
    expect team.outcomes("pages/menu") == ["passed", "untested"]
  })
}

test "a request that's refused records nothing" {
  with_server(() => {
    team = planned_team()
    pass = ("1.1.1", "passed")
    expect team.record("pages/home", [pass, ("9.9", "passed")]).text_at("field") == "findings[1]"
    expect team.record("pages/home", [pass, ("1.1.1", "failed")]).status() == 400
    expect team.record("pages/home", [pass, ("2.1.1", "fine")]).status() == 400
    expect team.record("pages/menu", [pass]).status() == 404
    path = "{team.round()}/pages/home/findings"
    expect team.auditor.patch(path, findings_body([pass], note: "a\0b")).status() == 400
    expect team.client.patch(path, findings_body([pass])).status() == 403
    expect team.outcomes("pages/home") == ["untested", "untested"]
  })
}

test "a note on an untested check is refused, and an empty one withdraws the finding" {
  with_server(() => {
    team = planned_team()
    path = "{team.round()}/pages/bill/findings"
    _ = team.auditor.patch(path, findings_body([("1.1.1", "failed")], note: "no label"))

    body = """
      \{"findings":[\{"criterion":"2.1.1","outcome":"passed"},
      \{"criterion":"1.1.1","outcome":"untested","note":"needs a login"}]}
      """
    refused = team.auditor.patch(path, body)
    expect refused.status() == 400
    expect refused.text_at("error").contains("untested check can't have a note")
    expect team.outcomes("pages/bill") == ["failed", "untested"]
    expect team.show("pages/bill/findings").text_at("findings.0.note") == "no label"

    expect team.auditor.patch(path, body.replace("needs a login", "")).status() == 204
    expect team.outcomes("pages/bill") == ["untested", "passed"]
  })
}

test "whatever an auditor sends is read back in full, or is refused and changes nothing" {
  part = each("pages/home", "components/menu")
  with_server(() => {
    team = planned_team()
    for outcome in Outcome.all {
      for note in ["", " ", "cere autentificare"] {
        before = team.show("{part}/findings").body
        body = findings_body([("1.1.1", outcome.name), ("2.1.1", outcome.name)], note)
        status = team.auditor.patch("{team.round()}/{part}/findings", body).status()
        after = team.show("{part}/findings").body
        if status == 204 {
          for line in json.decode<Worksheet>(after).findings {
            expect line.outcome == outcome and (line.note else "") == note
          }
        } else {
          expect status == 400 and after == before
          expect outcome is :untested and note != ""
        }
      }
    }
  })
}

test "what has findings can't be deleted from the scope" {
  with_server(() => {
    team = planned_team()
    _ = team.record("pages/home", [("1.1.1", "failed")])
    for item in ["pages/home", "criteria/1.1.1"] {
      expect team.delete(item).text_at("code") == "has_findings"
    }
  })
}

test "a new round has no findings, and recording in it leaves the last one's alone" {
  with_server(() => {
    team = planned_team()
    _ = team.record("pages/home", [("1.1.1", "failed"), ("2.1.1", "passed")])
    team.next_round()
    _ = team.record("pages/home", [("1.1.1", "passed")], round: 2)
    expect team.outcomes("pages/home", round: 2) == ["passed", "untested"]
    expect team.record("pages/home", [("1.1.1", "passed")]).text_at("code") == "round_closed"
    expect team.outcomes("pages/home") == ["failed", "passed"]
  })
}

test "of two auditors who record the same checks at once, one's findings are kept whole" {
  with_server(() => {
    team = planned_team()
    statuses = tasks.map([(team.lead, "passed"), (team.auditor, "failed")], ((who, outcome)) => {
      body = findings_body([("1.1.1", outcome), ("2.1.1", outcome)])
      who.patch("{team.round()}/pages/home/findings", body).status()
    })

    expect statuses == [204, 204]
    expect team.outcomes("pages/home") is ["passed", "passed"] | ["failed", "failed"]
  })
}

test "a finding that races the close is in the round by the time it's closed, or is refused" {
  with_server(() => {
    team = planned_team()
    (status, at_close) = simulate(
      only: [],
      () => tasks.all(
        () => team.record("pages/home", [("1.1.1", "failed")]).status(),
        () => {
          expect team.close().status() == 204
          team.outcomes("pages/home")
        },
      ),
    )
    expect (status, at_close[0][..]) is (204, "failed") | (409, "untested")
    expect team.outcomes("pages/home") == at_close
  })
}
