#!/usr/bin/env python3
"""Publishes and compares the lists that have the most runs, which takes a few minutes.

It needs psql, and what a script in test/ is given: PROGRAM, PORT and an empty DATABASE_URL.
"""
import os
import pathlib
import subprocess
import sys
from concurrent.futures import ThreadPoolExecutor

sys.dont_write_bytecode = True
sys.path.append(str(pathlib.Path(__file__).resolve().parent.parent / "test"))
from harness import PORTS, SUBSYSTEMS, call, server, set_up, time_crew_during, timed


def sql(statements):
    command = ["psql", os.environ["DATABASE_URL"], "-q", "-v", "ON_ERROR_STOP=1", "-c", statements]
    subprocess.run(command, check=True)


def add_signed_runs(first, last, subsystems, marks):
    """No two runs have the same blocks, or Postgres would count them only once."""
    sql(f"""
        insert into run
        select n, '[' || repeat('99999.999999,', {len(marks) - 1}) || n % 1000000 || ']'
        from generate_series({first}, {last}) n;
        insert into flag_sheet select number, name, 1, '{marks}' from run, unnest(array{subsystems}) name
        where number >= {first};
        analyze run, flag_sheet""")
    sql(f"""
        insert into sign_off (run_number, subsystem, revision, marks, signer_id, signer_name)
        select run_number, subsystem, revision, marks, st_member.id, st_member.name
        from flag_sheet, st_member where st_member.name = 'ann' and run_number >= {first};
        update flag_sheet set signed = marks where run_number >= {first};
        analyze sign_off, flag_sheet""")


def check_release(token, name, first, last, subsystems):
    query = f"?subsystems={','.join(subsystems)}&first_run={first}&last_run={last}"
    with timed(f"{name}: no open flags"):
        assert call("GET", "/open-flags" + query, token=token)["items"] == []
    with timed(f"{name}: publishing"):
        body = {"name": name, "subsystems": subsystems, "first_run": first, "last_run": last}
        call("POST", "/releases", body, token)
    for path in ["/good-runs", "/good-runs.csv"]:
        with timed(f"{name}: today's {path}"):
            today = call("GET", path + query, token=token)
        with timed(f"{name}: the release's {path}"):
            assert call("GET", f"/releases/{name}{path}", token=token) == today
    with timed(f"{name}: no changes"):
        assert call("GET", f"/releases/{name}/changes", token=token)["runs"] == []


def check_rush_for_open_flags(ann):
    path = f"/open-flags?subsystems={','.join(SUBSYSTEMS[:15])}&last_run=2000"
    with timed("sixty calls for open flags over 2,000 runs"), ThreadPoolExecutor(60) as pool:
        rush = [pool.submit(call, "GET", path, None, ann) for _ in range(60)]
        slowest = time_crew_during(rush, "part-99", ann)
    assert all(request.result()["items"] == [] for request in rush) and slowest < 1


with server(PORTS[0]):
    admin, ann = set_up()
    add_signed_runs(1, 5_000, SUBSYSTEMS[:15], "g" * 2_000)
    check_rush_for_open_flags(ann)
    check_release(admin, "usual", 1, 5_000, SUBSYSTEMS[:15])

    # Each of these runs has one interval, and the longest number.
    first, last = 10**18, 10**18 + 499_999
    add_signed_runs(first, last, SUBSYSTEMS[:1], "gb")
    check_release(admin, "most", first, last, SUBSYSTEMS[:1])
    sql(f"update flag_sheet set revision = 2, marks = 'bg' where run_number >= {first}")
    with timed("most: a change in every run"):
        assert len(call("GET", "/releases/most/changes", token=admin)["runs"]) == 500_000
