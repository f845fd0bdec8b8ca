#!/usr/bin/env python3
"""Follows 300 pages of open flags on the built server, and compares the last one's time with the first's."""
import sys
import time
from concurrent.futures import ThreadPoolExecutor

sys.dont_write_bytecode = True
from harness import PORTS, SUBSYSTEMS, call, server, set_up, timed

RUNS = range(1, 2_001)
BLOCKS = 2_000
NAMES = SUBSYSTEMS[:15]
WHOLE_RUN = [{"first": 1, "last": BLOCKS}]


def add_unsigned_run(number, admin, ann):
    """No two runs have the same blocks, or Postgres would count them only once."""
    call("PUT", f"/runs/{number}", {"blocks": [number + 0.25] * BLOCKS}, admin)
    call("PATCH", f"/runs/{number}/flags", {"flags": {name: {"good": WHOLE_RUN} for name in NAMES}}, ann)


def follow(path, token):
    """Returns each page's path, and all of their items."""
    paths, items = [path], []
    while True:
        page = call("GET", paths[-1], token=token)
        items += page["items"]
        if not page.get("next"):
            return paths, items
        paths.append(f"{path}&after={page['next']}")


def best_times(paths, token):
    """They take turns, and each one's best time counts, so a busy machine treats them alike."""
    times = [[] for _ in paths]
    for _ in range(20):
        for path, taken in zip(paths, times):
            start = time.monotonic()
            call("GET", path, token=token)
            taken.append(time.monotonic() - start)
    return [min(taken) for taken in times]


with server(PORTS[0]):
    admin, ann = set_up()
    with timed("recording and marking 2,000 runs"), ThreadPoolExecutor(2) as pool:
        list(pool.map(lambda number: add_unsigned_run(number, admin, ann), RUNS))

    with timed("300 pages of open flags"):
        paths, items = follow("/open-flags?subsystems=" + ",".join(NAMES), ann)
    flags = {"unmarked": [], "unsigned": {"good": WHOLE_RUN, "bad": []}}
    assert items == [{"run": run, "subsystem": name} | flags for run in RUNS for name in sorted(NAMES)]
    assert len(paths) == 300

    times = best_times([paths[0], paths[150], paths[-1]], ann)
    print("the first, middle and last page:", ", ".join(f"{taken:.3f} s" for taken in times))
    assert max(times) < 3 * min(times)
