#!/usr/bin/env python3
"""Holds a surveyor's request up after it has begun, and meanwhile sets aside the stretch that it
would change. The request can't see that set-aside, and still has to be refused."""
import contextlib
import os
import subprocess
from concurrent.futures import ThreadPoolExecutor

from bulk import sql
from service import add, call, open_yard, running, send


@contextlib.contextmanager
def surveys_locked():
    with subprocess.Popen(["psql", "-qXAt", os.environ["DATABASE_URL"]], text=True,
                          stdin=subprocess.PIPE, stdout=subprocess.PIPE) as psql:
        print("begin; lock table survey in share mode; select 'locked';", file=psql.stdin, flush=True)
        assert psql.stdout.readline() == "locked\n"
        yield


def wait_until_held():
    sql("""
        set statement_timeout = '60s';
        do $$ begin
          while not exists (select 1 from pg_locks where relation = 'survey'::regclass and not granted)
          loop perform pg_sleep(0.01); end loop;
        end $$
        """)


def survey(day):
    return dict(at=f"2026-01-0{day}T00:00:00Z", shapes=[{"type": "empty"}])


with ThreadPoolExecutor(1) as pool, running():
    open_yard()
    first, last = [add("/piles/1/surveys", **survey(day)) for day in [2, 4]]

    # Postgres would read a small table whole, and so see a conflict between any two requests.
    add("/winters/1/piles", name="South", lb_per_cubic_ft=80, opening_tons=0, opening_cost=0)
    sql("""
        insert into survey (pile_id, at, measured, cubic_ft, logged_by)
          select 2, timestamptz '2025-11-01Z' + n * interval '1 minute', '{"shapes": [{"type": "empty"}]}', 0, 1
          from generate_series(1, 5000) n;
        analyze survey
        """)

    for stretch_end, path, body in [
        (last, f"/surveys/{last}/void", {}),
        (last, f"/surveys/{first}/void", {}),
        (last, "/piles/1/surveys", survey(3)),
        (first, "/piles/1/surveys", survey(1)),
    ]:
        with surveys_locked():
            held = pool.submit(send, path, body)
            wait_until_held()
            call(f"/surveys/{stretch_end}/set-aside", dict(reason="Gate found open"))
            as_set_aside = call("/winters/1/report")

        status, reply = held.result()
        assert status == 409 and reply["code"] == "stretch_set_aside", (path, status, reply)
        assert call("/winters/1/report") == as_set_aside
        assert send(f"/surveys/{stretch_end}/set-aside", method="DELETE")[0] == 204
