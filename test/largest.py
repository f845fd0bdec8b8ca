#!/usr/bin/env python3
"""Runs two copies of the built server on one database, with the largest inputs and racing crews."""
import csv
import io
import sys
from concurrent.futures import ThreadPoolExecutor
from decimal import Decimal

sys.dont_write_bytecode = True
from harness import PORTS, SUBSYSTEMS, call, server, set_up, single_blocks, time_crew_during, timed

BLOCKS = 10_000


def check_largest_run(admin, ann):
    call("PUT", "/runs/1", {"blocks": [999_999.999999] * BLOCKS}, admin)
    whole_run = {"first": 1, "last": BLOCKS}
    with timed("every subsystem in one request"):
        call("PATCH", "/runs/1/flags", {"flags": {s: {"good": [whole_run]} for s in SUBSYSTEMS}}, ann)
    with timed("a body full of whole-run intervals"):
        call("PATCH", "/runs/1/flags", {"flags": {"part-0": {"good": [whole_run] * 35_000}}}, ann)
    even = single_blocks(range(2, BLOCKS + 1, 2))
    call("PATCH", "/runs/1/flags", {"flags": {"part-99": {"bad": even}}}, ann)
    with timed("a sign-off"):
        signed = call("POST", "/runs/1/sign-offs", {"subsystem": "part-99", "revision": 2}, ann)
    assert signed["flags"]["bad"] == even

    found = call("GET", "/good-runs?subsystems=" + ",".join(SUBSYSTEMS), token=ann)
    assert [i["first"] for i in found["runs"][0]["intervals"]] == list(range(1, BLOCKS, 2))
    assert found["luminosity"] == Decimal("999999.999999") * (BLOCKS // 2)


def check_largest_list(admin, ann):
    stripes = {"good": single_blocks(range(1, BLOCKS, 2)), "bad": single_blocks(range(2, BLOCKS + 1, 2))}
    for number in range(2, 102):
        call("PUT", f"/runs/{number}", {"blocks": [999_999.999999] * BLOCKS}, admin)
        call("PATCH", f"/runs/{number}/flags", {"flags": {"part-99": stripes}}, ann)

    total = Decimal("999999.999999") * 500_000
    with timed("the largest list"):
        found = call("GET", "/good-runs?subsystems=part-99&last_run=100", token=ann)
    assert found["luminosity"] == total and len(found["runs"]) == 100
    with timed("the largest download"):
        text = call("GET", "/good-runs.csv?subsystems=part-99&last_run=100", token=ann)
    rows = list(csv.DictReader(io.StringIO(text)))
    assert len(rows) == 500_000 and sum(Decimal(row["luminosity"]) for row in rows) == total
    call("GET", "/good-runs.csv?subsystems=part-99", token=ann, expected=[422])

    for path in ["/runs", "/subsystems/part-99/unsigned"]:
        with timed(f"a full page of {path}"):
            assert len(call("GET", path, token=ann)["items"]) == 100


def check_largest_release(admin, ann):
    def publish(name, last_run=100, expected=(201,), port=PORTS[0]):
        body = {"name": name, "subsystems": ["part-99"], "first_run": 1, "last_run": last_run}
        return call("POST", "/releases", body, admin, expected, port)

    def sign(number):
        revision = call("GET", f"/runs/{number}/flags/part-99", token=ann)["revision"]
        call("POST", f"/runs/{number}/sign-offs", {"subsystem": "part-99", "revision": revision}, ann)

    with timed("a full page of /open-flags"):
        page = call("GET", "/open-flags?subsystems=part-99", token=ann)
    assert [item["run"] for item in page["items"]] == list(range(2, 102))
    assert publish("largest", 101, [409])["code"] == "not_ready"
    for number in range(2, 102):
        sign(number)
    publish("largest", 101, [422])

    query = "?subsystems=part-99&last_run=100"
    cited = {path: call("GET", path + query, token=ann) for path in ["/good-runs", "/good-runs.csv"]}
    with timed("publishing the largest list"):
        assert publish("largest")["luminosity"] == cited["/good-runs"]["luminosity"]

    with timed("twelve at once, on both copies"), ThreadPoolExecutor(12) as pool:
        rush = [pool.submit(publish, f"rush-{n // 2}", 100, [201, 409], PORTS[n % 2]) for n in range(12)]
        time_crew_during(rush, "part-0", ann)
    assert sorted(request.result().get("name", "") for request in rush)[6:] == [f"rush-{n}" for n in range(6)]
    assert len(call("GET", "/releases", token=ann)["items"]) == 7

    odd, even = single_blocks(range(1, BLOCKS, 2)), single_blocks(range(2, BLOCKS + 1, 2))
    for number in range(1, 101):
        call("PATCH", f"/runs/{number}/flags", {"flags": {"part-99": {"good": even, "bad": odd}}}, ann)
    with timed("the largest changes"):
        runs = call("GET", "/releases/largest/changes", token=ann)["runs"]
    assert len(runs) == 100 and all(run["gained"] == even and run["lost"] == odd for run in runs)
    for path, then in cited.items():
        with timed(f"the largest release's {path}"):
            assert call("GET", "/releases/largest" + path, token=ann, port=PORTS[1]) == then


def check_racing_crews(admin, ann):
    call("PUT", "/runs/200", {"blocks": [1] * 200}, admin)

    def mark(block):
        flags = {name: {"good": single_blocks([block])} for name in SUBSYSTEMS[:2]}
        call("PATCH", "/runs/200/flags", {"flags": flags}, ann, port=PORTS[block % 2])

    with timed("200 requests for one run from 20 terminals"), ThreadPoolExecutor(20) as pool:
        list(pool.map(mark, range(1, 201)))
    found = call("GET", "/good-runs?subsystems=part-0,part-1&first_run=200", token=ann)
    assert found["runs"][0]["intervals"] == [{"first": 1, "last": 200, "luminosity": 200}]


def check_stale_terminals(admin, ann):
    """In each round, terminals on both copies give the same revision for every subsystem."""
    call("PUT", "/runs/199", {"blocks": [1] * BLOCKS}, admin)

    def mark(seen, block):
        flags = {name: {"revision": seen, "bad": single_blocks([block])} for name in SUBSYSTEMS}
        return call("PATCH", "/runs/199/flags", {"flags": flags}, ann, [204, 409], PORTS[block % 2])

    saved = []
    with timed("five rounds of six stale terminals"), ThreadPoolExecutor(6) as pool:
        for seen in range(5):
            blocks = [BLOCKS - 100 * seen - 3 * n for n in range(6)]
            replies = list(pool.map(mark, [seen] * 6, blocks))
            assert [reply["code"] for reply in replies if reply] == ["revised"] * 5
            saved.append(blocks[replies.index("")])
    sheet = call("GET", "/runs/199/flags/part-99", token=ann)
    assert sheet["revision"] == 5 and sheet["bad"] == single_blocks(sorted(saved))


def check_largest_shortening(admin, ann):
    def record(count, expected=(204,)):
        call("PUT", "/runs/201", {"blocks": [999_999.999999] * count}, admin, expected)

    record(BLOCKS)
    all_but_one = {"first": 1, "last": BLOCKS - 1}
    call("PATCH", "/runs/201/flags", {"flags": {s: {"good": [all_but_one]} for s in SUBSYSTEMS}}, ann)
    with timed("shortening a run that every subsystem has flagged"):
        record(BLOCKS - 1)
    record(BLOCKS - 2, [409])
    page = call("GET", "/open-flags?first_run=201&subsystems=" + ",".join(SUBSYSTEMS), token=ann)
    assert [(i["unmarked"], i["unsigned"]["good"]) for i in page["items"]] == [([], [all_but_one])] * 100


def check_racing_shortenings(admin, ann):
    """One copy shortens a run as the other saves a subsystem's first flag, in the block that goes."""
    with ThreadPoolExecutor(2) as pool:
        for number in range(300, 350):
            path, body = f"/runs/{number}", {"flags": {"part-0": {"good": single_blocks([2])}}}
            call("PUT", path, {"blocks": [1, 1]}, admin)
            shortened = pool.submit(call, "PUT", path, {"blocks": [1]}, admin, [204, 409])
            flagged = pool.submit(call, "PATCH", path + "/flags", body, ann, [204, 400], PORTS[1])
            outcome = (
                [request.result() == "" for request in [shortened, flagged]],
                call("GET", path, token=ann)["blocks"],
                call("GET", path + "/flags/part-0", token=ann)["good"],
            )
            assert outcome in [([True, False], [1], []), ([False, True], [1, 1], single_blocks([2]))], outcome


def check_longest_removal(admin, ann):
    admin_id = call("GET", "/accounts", token=admin)["items"][0]["id"]
    before = call("GET", "/good-runs?subsystems=part-0", token=ann)

    # Linux allows 128 KiB in one environment variable.
    removed = ",".join([admin_id] * (131_000 // (len(admin_id) + 1)))
    with timed("a start with the longest REMOVE_ADMINS"), server(PORTS[1] + 1, removed):
        for port in PORTS:
            call("GET", "/runs", token=admin, port=port, expected=[401])
    assert call("GET", "/good-runs?subsystems=part-0", token=ann) == before


if __name__ == "__main__":
    with server(PORTS[0]), server(PORTS[1]):
        tokens = set_up()
        check_largest_run(*tokens)
        check_largest_list(*tokens)
        check_largest_release(*tokens)
        check_racing_crews(*tokens)
        check_stale_terminals(*tokens)
        check_largest_shortening(*tokens)
        check_racing_shortenings(*tokens)
        check_longest_removal(*tokens)
