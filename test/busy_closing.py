#!/usr/bin/env python3
"""Bills a winter and closes it, again and again, while the yard logs entries as fast as it can."""
import threading
from concurrent.futures import ThreadPoolExecutor

from service import END, add, call, check_bills, open_yard, running, send


def log_until_closed(kind, entry, busy):
    """Returns how many entries were accepted."""
    logged = 0
    while True:
        status, reply = send(f"/piles/1/{kind}", entry)
        if status == 409 and reply["code"] == "winter_closed":
            return logged
        assert status == 201, reply
        logged += 1
        busy.set()


with ThreadPoolExecutor(16) as pool, running():
    open_yard(opening_tons=1_000_000)
    at = "2025-11-10T00:00:00Z"
    entries = [("deliveries", dict(at=at, tons=1, cost=123.45))] + [
        ("scoops", dict(at=at, loader_id=1, department_id=add("/departments", name=name), count=1))
        for name in ["Streets", "Parks", "Schools"]
    ]

    logged = [0] * len(entries)
    for _ in range(10):
        busy = threading.Event()
        loggers = [pool.submit(log_until_closed, kind, entry, busy) for kind, entry in entries]
        assert busy.wait(60)
        list(pool.map(lambda _: add("/winters/1/statements", through=END), range(4)))
        final = call("/winters/1/statements", dict(through=END, final=True))

        logged = [before + logger.result() for before, logger in zip(logged, loggers)]
        assert final["supplied"]["tons"] == 1_000_000 + logged[0], final
        assert [line["tons"] for line in final["lines"]] == [2 * count for count in logged[1:]], final
        check_bills(1)
        call("/winters/1/reopen", {})

    print(sum(logged), "entries")
