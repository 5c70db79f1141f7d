#!/usr/bin/env python3
"""Bills and closes the winter that takes longest to read, while the yard is logging scoops. Then
closes one that takes longer to work out than a transaction may usually wait. README.md says how to
run this."""
import sys
import time
from concurrent.futures import ThreadPoolExecutor
from pathlib import Path

sys.path.insert(0, str(Path(__file__).resolve().parent.parent / "test"))
from bulk import add_winter, sql
from service import END, call, check_bills, running, send


def issue(winter, **fields):
    began = time.monotonic()
    statement = call(f"/winters/{winter}/statements", fields)
    print(f"winter {winter}, statement {statement['number']}: {time.monotonic() - began:.1f} s")
    return statement


def log_until_closed():
    while True:
        status, reply = send("/piles/1000/scoops", dict(at=END, loader_id=1000, department_id=1, count=1))
        if status == 409 and reply["code"] == "winter_closed":
            return
        assert status == 201, reply
        time.sleep(0.05)


with ThreadPoolExecutor(1) as pool, running():
    sql("insert into department select n, n from generate_series(1, 20) n")

    add_winter(1, piles=100, surveys=30, entries=1_000_000, spread=0.4)
    first = issue(1, through="2026-04-30T00:00:00Z")
    assert all(line["new_tons"] == line["tons"] and line["true_up"] == 0 for line in first["lines"]), first

    logger = pool.submit(log_until_closed)
    issue(1, through=END)
    issue(1, through=END, final=True)
    logger.result()
    check_bills(1)

    add_winter(2, piles=999, surveys=180, entries=300_000, spread=0.4, hours_apart=24)
    issue(2, through=END, final=True)
    check_bills(2)
