#!/usr/bin/env python3
"""Reports on a winter with the most loaders allowed, and more entries than any city would log.
Then does the same for the fit's hardest cases. The entries are added in bulk, by psql."""
import os
import shutil
import subprocess
import sys
import time
from decimal import Decimal

from service import call, check_rules, running

if not shutil.which("psql"):
    with open(os.environ["SKIP_FILE"], "w") as file:
        file.write("psql isn't installed")
    sys.exit()


def sql(statements):
    subprocess.run(["psql", "-qX", "-v", "ON_ERROR_STOP=1", os.environ["DATABASE_URL"]],
                   input=statements, text=True, check=True, stdout=subprocess.DEVNULL)


def add_winter(winter, piles, surveys, entries, spread):
    """Any loader may work at any pile. A loader's real scoop is 2 tons, give or take `spread`, and
    the surveys are exact. Each table's ids begin at 1,000 times the winter's."""
    base = 1000 * winter
    sql(f"""
        select setseed(0.5);
        insert into winter values ({winter}, '{winter}', '2025-11-01Z', '2026-05-01Z', 1000);
        insert into loader select {base} + n, {winter}, n, 2, 1.5, 2.5 from generate_series(0, 199) n;
        insert into pile select {base} + n, {winter}, n, 80, 9000000, 999999999.99
          from generate_series(0, {piles - 1}) n;
        insert into scoop_entry (winter_id, pile_id, at, loader_id, department_id, count, logged_by)
          select {winter}, {base} + n % {piles},
            timestamptz '2025-11-01Z' + random() * {surveys} * interval '72 hours',
            {base} + floor(random() * 200), 1 + floor(random() * 20), 1 + floor(random() * 9), 1
          from generate_series(1, {entries}) n;
        insert into survey (pile_id, at, measured, cubic_ft, logged_by)
          select pile_id, at, '{{"shapes": [{{"type": "empty"}}]}}',
            25 * (9000000 - sum(tons) over (partition by pile_id order by at)), 1
          from (
            select pile_id, date_bin('72 hours', at, '2025-11-01Z') + '72 hours' as at,
              sum(count * (2 + {spread} * (loader_id % 21 - 10) / 10)) as tons
            from scoop_entry where winter_id = {winter} group by 1, 2) period;
        insert into delivery (pile_id, at, tons, cost, logged_by)
          select {base} + n % {piles}, '2026-04-30Z', 10000000, 1000000000, 1
          from generate_series(1, {entries // 100}) n;
        insert into storm (winter_id, starts_at, ends_at, logged_by)
          select {winter}, at, at + interval '72 hours', 1 from generate_series(
            timestamptz '2025-11-01Z', '2026-04-01Z', interval '72 hours') at;
        analyze scoop_entry, delivery, survey, storm;
        """)


def report_on(winter):
    began = time.monotonic()
    report = call(f"/winters/{winter}/report")
    print(f"winter {winter}: {time.monotonic() - began:.1f} s")
    check_rules(report)
    return report


with running():
    sql("insert into department select n, n from generate_series(1, 20) n")

    add_winter(1, piles=100, surveys=30, entries=1_000_000, spread=0.4)

    # Each pile is robbed of 120 tons before its last survey, and that stretch is set aside.
    sql("""
        with robbed as (
          update survey set cubic_ft = cubic_ft - 25 * 120 where at = (select max(at) from survey)
          returning id)
        insert into set_aside select id, repeat('é', 500), 1, now() from robbed
        """)
    report = report_on(1)
    for weight in report["loaders"]:
        assert weight["scoop_tons"] == 2 + Decimal("0.04") * (weight["loader"]["id"] % 21 - 10), weight
    for pile in report["piles"]:
        assert [stretch["missing_tons"] for stretch in pile["stretches"]] == [0] * 29 + [120], pile
    assert report["total"]["unexplained_loss"]["tons"] == 12_000 and report["total"]["surplus_tons"] == 0

    # With one survey, every loader is a lookalike of every other.
    add_winter(2, piles=1, surveys=1, entries=5_000, spread=0.4)
    assert all(len(weight["indistinguishable_from"]) == 199 for weight in report_on(2)["loaders"])

    # The same, with one survey too few to settle them, and many at their bounds.
    add_winter(3, piles=199, surveys=1, entries=5_000, spread=1.5)
    assert all(weight["basis"] == "indistinguishable" for weight in report_on(3)["loaders"])
