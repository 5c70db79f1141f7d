#!/usr/bin/env python3
"""Removes departments just as scoops are logged for them, or as a statement bills them."""
import time
from collections import Counter
from concurrent.futures import ThreadPoolExecutor

from service import END, add, call, check_bills, open_yard, running, send


def log_scoops(department):
    return send("/piles/1/scoops", dict(at=END, loader_id=1, department_id=department, count=10))


def remove(department):
    return send(f"/departments/{department}", method="DELETE")[0]


with ThreadPoolExecutor(1) as pool, running():
    open_yard()

    outcomes = Counter()
    for turn in range(100):
        department = add("/departments", name="Prks")
        logging = pool.submit(log_scoops, department)
        time.sleep(turn % 10 / 4000)  # Otherwise the shorter request would nearly always win.
        removed = remove(department)
        status, entry = logging.result()
        assert (status, removed) in [(201, 409), (400, 204)], (entry, removed)
        if removed == 204:
            outcomes["removed first"] += 1
            continue

        issuing = pool.submit(call, "/winters/1/statements", dict(through=END))
        time.sleep(turn // 10 / 2000)
        call(f"/scoops/{entry['id']}/void", {})
        removed = remove(department)
        is_billed = any(line["amount_due"] for line in issuing.result()["lines"])
        assert removed == (409 if is_billed else 204), issuing.result()
        outcomes["billed first" if is_billed else "voided first"] += 1
        if is_billed:
            call("/winters/1/statements", dict(through=END))
            assert remove(department) == 204

    assert call("/winters/1/statements", dict(through=END, final=True))["lines"] == []
    check_bills(1)
    print(dict(outcomes))
