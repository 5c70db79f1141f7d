"""Starts the built program for a script, and calls it."""
import contextlib
import json
import os
import secrets
import subprocess
import time
import urllib.error
import urllib.request
from collections import Counter
from decimal import Decimal

TOKEN = secrets.token_hex(16)
END = "2026-05-01T00:00:00Z"  # Of the winters that `open_yard` and bulk.py add.


def send(path, body=None, method=None):
    """Returns the reply's status, and its JSON if it has any."""
    request = urllib.request.Request(
        os.environ["URL"] + path,
        data=None if body is None else json.dumps(body).encode(),
        headers={"Authorization": f"Bearer {TOKEN}", "Content-Type": "application/json"},
        method=method,
    )
    try:
        with urllib.request.urlopen(request, timeout=150) as reply:
            return reply.status, None if reply.status == 204 else json.load(reply, parse_float=Decimal)
    except urllib.error.HTTPError as error:
        return error.code, json.load(error)


def call(path, body=None):
    status, reply = send(path, body)
    if status >= 300:
        raise SystemExit(f"{path}: {status} {reply}")
    return reply


def add(path, **fields):
    return call(path, fields)["id"]


def open_yard(opening_tons=1_000):
    """Adds a winter that's over, a pile at $80 a ton and a loader. In a new database, each id is 1."""
    add("/winters", name="W", starts_at="2025-11-01T00:00:00Z", ends_at=END, planned_tons_per_storm=500)
    add("/winters/1/piles", name="North", lb_per_cubic_ft=80, opening_tons=opening_tons,
        opening_cost=80 * opening_tons)
    add("/winters/1/loaders", name="Cat", nominal_tons=2, min_tons=1.6, max_tons=2.5)


@contextlib.contextmanager
def running():
    server = subprocess.Popen([os.environ["PROGRAM"]], env={**os.environ, "ADMIN_TOKEN": TOKEN})
    try:
        deadline = time.monotonic() + 60
        while True:
            try:
                call("/winters")
                break
            except OSError:
                assert server.poll() is None and time.monotonic() < deadline, "it didn't start"
                time.sleep(0.1)
        yield
    finally:
        server.terminate()
        server.wait()


def check_rules(report):
    """Checks the spec's three rules on the JSON that was sent, and that the stretches add up."""
    for account in [report["total"]] + [pile["account"] for pile in report["piles"]]:
        parts = account["charges"] + [account["unexplained_loss"], account["remaining"]]
        assert sum(part["cost"] for part in parts) == account["supplied"]["cost"], account
        assert all(part["cost"] >= 0 for part in parts), account

    for pile in report["piles"]:
        net_loss = pile["account"]["unexplained_loss"]["tons"] - pile["account"]["surplus_tons"]
        missing = sum(stretch["missing_tons"] for stretch in pile["stretches"])
        assert pile["is_overdrawn"] or missing == net_loss, pile

    for weight in report["loaders"]:
        loader = weight["loader"]
        assert loader["min_tons"] <= weight["scoop_tons"] <= loader["max_tons"], weight
        if weight["indistinguishable_from"]:
            assert weight["scoop_tons"] == loader["nominal_tons"], weight


def check_bills(winter):
    """Checks that each of a closed winter's statements adds up, and that together they bill the report."""
    billed = Counter()
    for number, statement in enumerate(call(f"/winters/{winter}/statements?limit=500")["items"], 1):
        billed.update({line["department_id"]: line["amount_due"] for line in statement["lines"]})
        unbilled = statement["unexplained_loss"]["cost"] + statement["remaining"]["cost"]
        assert statement["number"] == number, statement
        assert sum(billed.values()) + unbilled == statement["supplied"]["cost"], statement

    for charge in call(f"/winters/{winter}/report")["total"]["charges"]:
        assert billed[charge["department_id"]] == charge["cost"], charge
