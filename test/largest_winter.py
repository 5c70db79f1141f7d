#!/usr/bin/env python3
"""Reports on a winter with the most loaders allowed, and more entries than any city would log.
Then does the same for the fit's hardest cases. The entries are added in bulk, by psql."""
import time
from decimal import Decimal

from bulk import add_winter, sql
from service import call, check_rules, running


def report_on(winter):
    began = time.monotonic()
    report = call(f"/winters/{winter}/report")
    print(f"winter {winter}: {time.monotonic() - began:.1f} s")
    check_rules(report)
    return report


with running():
    sql("insert into department select n, n from generate_series(1, 20) n")

    add_winter(1, piles=100, surveys=30, entries=1_000_000, spread=0.4)

    # Each pile is robbed of 120 tons before its last survey, and that stretch is set aside.
    sql("""
        with robbed as (
          update survey set cubic_ft = cubic_ft - 25 * 120 where at = (select max(at) from survey)
          returning id)
        insert into set_aside select id, repeat('é', 500), 1, now() from robbed
        """)
    report = report_on(1)
    for weight in report["loaders"]:
        assert weight["scoop_tons"] == 2 + Decimal("0.04") * (weight["loader"]["id"] % 21 - 10), weight
    for pile in report["piles"]:
        assert [stretch["missing_tons"] for stretch in pile["stretches"]] == [0] * 29 + [120], pile
    assert report["total"]["unexplained_loss"]["tons"] == 12_000 and report["total"]["surplus_tons"] == 0

    # With one survey, every loader is a lookalike of every other.
    add_winter(2, piles=1, surveys=1, entries=5_000, spread=0.4)
    assert all(len(weight["indistinguishable_from"]) == 199 for weight in report_on(2)["loaders"])

    # The same, with one survey too few to settle them, and many at their bounds.
    add_winter(3, piles=199, surveys=1, entries=5_000, spread=1.5)
    assert all(weight["basis"] == "indistinguishable" for weight in report_on(3)["loaders"])
