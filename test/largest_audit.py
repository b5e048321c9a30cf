#!/usr/bin/env python3
"""Enters the largest round that the limits allow into the built server, and reads its reports.

Round 1 is left empty, so that each of round 2's failures is a new one. In round 2 every check
fails, and round 3 begins with them all on its retest list.

slow/largest_compare_and_carry.sh sets COMPARE_AND_CARRY, which goes on from there. Every check
passes in round 3, which is compared with round 2 and then carried into round 4.
"""
import http.client
import json
import os
import secrets
import select
import subprocess
import time
from concurrent.futures import ThreadPoolExecutor

ADMIN_TOKEN = secrets.token_hex(16)


def longest_keys(prefix, count):
    # Keys that differ only at the end are the slowest to compare.
    return [prefix + str(n).rjust(63, "0") for n in range(count)]


CRITERIA = longest_keys("r", 200)
COMPONENTS = longest_keys("c", 100)
PAGES = longest_keys("p", 500)
JOURNEYS = longest_keys("j", 200)
TITLE = "ș" * 300
CHECKS = len(CRITERIA) * (len(COMPONENTS) + len(PAGES))


def send(method, path, body=None, token=ADMIN_TOKEN):
    connection = http.client.HTTPConnection("127.0.0.1", int(os.environ["PORT"]), timeout=60)
    headers = {"authorization": f"Bearer {token}", "content-type": "application/json"}
    connection.request(method, path, None if body is None else json.dumps(body), headers)
    return connection


def call(method, path, body=None, status=204, token=ADMIN_TOKEN):
    connection = send(method, path, body, token)
    reply = connection.getresponse()
    text = reply.read()
    connection.close()
    assert reply.status == status, (method, path, reply.status, text[:300])
    return json.loads(text) if text.startswith(b"{") else None


def timed(method, path, body=None, status=200):
    start = time.monotonic()
    answer = call(method, path, body, status)
    print(f"{time.monotonic() - start:5.2f} s  {method} {path.rsplit('/', 1)[1][:40]}")
    return answer


def wait_until_up():
    for _ in range(300):
        try:
            return call("GET", "/healthz", status=200)
        except ConnectionError:
            time.sleep(0.1)
    raise TimeoutError("the server didn't start")


def pages_of(journey):
    return PAGES[2 * journey : 2 * journey + 100]


def enter_scope(round_path):
    def fill(kind, keys, body_of):
        for n, key in enumerate(keys):
            call("PUT", f"{round_path}/{kind}/{key}", {"title": TITLE, **body_of(n)})
        one_more = {"title": TITLE, **body_of(0)}
        assert call("PUT", f"{round_path}/{kind}/more", one_more, 409)["code"] == "full"

    url = "https://example.ro/".ljust(2000, "a")
    fill("criteria", CRITERIA, lambda n: {})
    fill("components", COMPONENTS, lambda n: {})
    fill("pages", PAGES, lambda n: {"url": url, "components": COMPONENTS})
    fill("journeys", JOURNEYS, lambda n: {"pages": pages_of(n)})


def findings(outcome, note=""):
    return {"findings": [{"criterion": key, "outcome": outcome, "note": note} for key in CRITERIA]}


def record_everything(round_path, outcome):
    for kind, keys in [("components", COMPONENTS), ("pages", PAGES)]:
        for key in keys:
            call("PATCH", f"{round_path}/{kind}/{key}/findings", findings(outcome))


def check_all_failed(round_path):
    longest_notes = findings("failed", "🦯" * 2000)
    path = f"{round_path}/pages/{PAGES[0]}/findings"
    timed("PATCH", path, longest_notes, 204)
    assert timed("GET", path)["findings"][-1]["note"] == "🦯" * 2000

    assert len(timed("GET", f"{round_path}/scope")["pages"]) == len(PAGES)
    assert timed("GET", f"{round_path}/rollup")["defects"] == CHECKS
    assert len(timed("GET", f"{round_path}/ranking")["components"]) == len(COMPONENTS)
    fixes = timed("GET", f"{round_path}/repair-order")["fixes"]
    assert sorted(fix["part"]["key"] for fix in fixes) == COMPONENTS + PAGES
    assert sorted(key for fix in fixes for key in fix["unblocks"]) == JOURNEYS


def check_skipping(round_path):
    # As many entries as are allowed, with every byte escaped. Only the first journeys meet them.
    pages = PAGES[:50]
    skip = "".join(f"%{byte:02X}" for byte in ",".join(f"page:{key}" for key in pages).encode())
    order = timed("GET", f"{round_path}/repair-order?skip={skip}")
    assert order["skipped"] == [
        {"part": {"kind": "page", "key": key}, "criteria": CRITERIA} for key in pages
    ]
    assert sorted(fix["part"]["key"] for fix in order["fixes"]) == COMPONENTS + PAGES[50:]
    assert sorted(key for fix in order["fixes"] for key in fix["unblocks"]) == JOURNEYS[25:]

    # Every page shows this component, so no journey can pass.
    fixes = timed("GET", f"{round_path}/repair-order?skip=component:{COMPONENTS[-1]}")["fixes"]
    assert sorted(fix["part"]["key"] for fix in fixes) == COMPONENTS[:-1] + PAGES
    assert not any(fix["unblocks"] for fix in fixes)


def new_account(name, role):
    return call("POST", "/accounts", {"name": name, "role": role}, 201)["token"]


def seconds_for(*request):
    start = time.monotonic()
    call(*request)
    return time.monotonic() - start


def check_retest_list(round_path):
    first = timed("GET", f"{round_path}/retest")
    second = timed("GET", f"{round_path}/retest?after={first['next']}")
    listed = [(item["part"]["key"], item["criterion"]) for item in first["items"] + second["items"]]
    assert listed == [(COMPONENTS[0], key) for key in CRITERIA]


def slowest_write_beside(waiting, writer):
    """Another audit's lead keeps writing, until the first of these requests is answered."""
    lead = new_account(writer, "consultant")
    other = "/audits/" + call("POST", "/audits", {"title": TITLE}, 201, lead)["id"]
    writes = []
    while not select.select([each.sock for each in waiting], [], [], 0.05)[0]:
        writes.append(seconds_for("PUT", f"{other}/rounds/1/criteria/a", {"title": "A"}, 204, lead))
    return max(writes)


def check_others_can_work(audit):
    """While a client asks for a report many times at once, another audit's lead keeps writing."""
    client = new_account("dan", "client")
    call("PUT", f"{audit}/members/dan", {"role": "client"})
    report = f"{audit}/rounds/2/repair-order"
    one_report = seconds_for("GET", report, None, 200)

    waiting = [send("GET", report, token=client) for _ in range(32)]  # twice the pool's connections
    slowest = slowest_write_beside(waiting, "ana")
    print(f"{slowest:5.2f} s  the slowest write, beside reports of {one_report:.2f} s")
    assert slowest < one_report

    # Most are still waiting for a turn, and mustn't be answered once the client's token is ended.
    call("POST", "/accounts/dan/token", status=201)
    statuses = [each.getresponse().status for each in waiting]
    assert set(statuses) == {200, 401} and statuses.count(401) > len(waiting) / 2, statuses
    for each in waiting:
        each.close()


def check_all_passed(audit):
    rollup = timed("GET", f"{audit}/rounds/3/rollup")
    assert [journey["verdict"] for journey in rollup["journeys"]] == ["passed"] * len(JOURNEYS)
    assert len(timed("GET", f"{audit}/progress?from=2&to=3")["fixed"]) == CHECKS

    # Several clients read the heaviest reports at once.
    paths = [f"{audit}/progress?from=2&to=3", f"{audit}/rounds/2/repair-order"] * 2
    with ThreadPoolExecutor(len(paths)) as pool:
        list(pool.map(lambda path: timed("GET", path), paths))


def check_all_carried(audit):
    round_path = f"{audit}/rounds/4"
    one_carry = seconds_for("POST", f"{round_path}/carry", {"changed": []}, 200)
    rollup = timed("GET", f"{round_path}/rollup")
    assert rollup["carried"] == CHECKS
    for journey in rollup["journeys"]:
        assert (journey["verdict"], journey["carried"]) == ("passed", 200 * len(CRITERIA))
    assert timed("GET", f"{round_path}/repair-order")["fixes"] == []
    assert timed("GET", f"{round_path}/retest")["items"] == []
    assert timed("GET", f"{audit}/progress?from=3&to=4")["only_before"] == CHECKS

    changed = [{"kind": "page", "key": PAGES[-1]}] * 10_000
    again = timed("POST", f"{round_path}/carry", {"changed": changed})
    assert again["carried"] == CHECKS - len(CRITERIA)

    # A lead who sends many carries at once doesn't hold up another audit.
    lead = new_account("ion", "consultant")
    call("PUT", f"{audit}/members/ion", {"role": "lead"})
    waiting = [send("POST", f"{round_path}/carry", {"changed": []}, lead) for _ in range(32)]
    slowest = slowest_write_beside(waiting, "ioana")
    print(f"{slowest:5.2f} s  the slowest write, beside carries of {one_carry:.2f} s")
    assert slowest < one_carry / 2
    call("POST", "/accounts/ion/token", status=201)
    assert {each.getresponse().status for each in waiting} == {200, 401}


def check_writes_wait_apart(audit):
    """Findings and refused edits are sent during a carry, and another audit is answered at once."""
    round_path = f"{audit}/rounds/4"
    auditor, client = new_account("radu", "consultant"), new_account("eva", "client")
    call("PUT", f"{audit}/members/radu", {"role": "auditor"})
    call("PUT", f"{audit}/members/eva", {"role": "client"})
    lead = new_account("maria", "consultant")
    other = "/audits/" + call("POST", "/audits", {"title": TITLE}, 201, lead)["id"] + "/rounds/1"

    carry = send("POST", f"{round_path}/carry", {"changed": []})
    time.sleep(0.5)
    failure = {"findings": [{"criterion": CRITERIA[0], "outcome": "failed"}]}
    saved = [send("PATCH", f"{round_path}/pages/{key}/findings", failure, auditor) for key in PAGES[:40]]
    refused = [send("PUT", f"{round_path}/criteria/x", {"title": "X"}, client) for _ in range(40)]
    refused += [send("POST", f"{round_path}/close", token=client) for _ in range(40)]

    assert seconds_for("GET", f"{other}/scope", None, 200, lead) < 1
    assert seconds_for("PUT", f"{other}/criteria/a", {"title": "A"}, 204, lead) < 1
    assert seconds_for("GET", f"{other}/rollup", None, 200, lead) < 1
    assert not select.select([carry.sock], [], [], 0)[0], "the carry has already ended"

    assert carry.getresponse().status == 200
    assert {each.getresponse().status for each in saved} == {204}
    assert {each.getresponse().status for each in refused} == {403}
    assert call("GET", f"{round_path}/rollup", status=200)["defects"] == 40


def main():
    server = subprocess.Popen([os.environ["PROGRAM"]], env={**os.environ, "ADMIN_TOKEN": ADMIN_TOKEN})
    try:
        wait_until_up()
        audit = "/audits/" + call("POST", "/audits", {"title": TITLE}, 201)["id"]

        call("POST", f"{audit}/rounds/1/close")
        call("POST", f"{audit}/rounds", status=201)
        enter_scope(f"{audit}/rounds/2")
        record_everything(f"{audit}/rounds/2", "failed")
        check_all_failed(f"{audit}/rounds/2")
        check_skipping(f"{audit}/rounds/2")
        assert len(timed("GET", f"{audit}/progress?from=1&to=2")["failing_only_after"]) == CHECKS
        check_others_can_work(audit)

        call("POST", f"{audit}/rounds/2/close")
        timed("POST", f"{audit}/rounds", status=201)
        check_retest_list(f"{audit}/rounds/3")
        assert len(timed("GET", f"{audit}/progress?from=2&to=3")["failing_only_before"]) == CHECKS

        if "COMPARE_AND_CARRY" in os.environ:
            record_everything(f"{audit}/rounds/3", "passed")
            check_all_passed(audit)
            call("POST", f"{audit}/rounds/3/close")
            call("POST", f"{audit}/rounds", status=201)
            check_all_carried(audit)
            check_writes_wait_apart(audit)
    finally:
        server.terminate()
        server.wait()


main()
