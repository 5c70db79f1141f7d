"""Adds a large winter for a script, by psql. Skips the script if that isn't installed."""
import os
import shutil
import subprocess
import sys

if not shutil.which("psql"):
    with open(os.environ["SKIP_FILE"], "w") as file:
        file.write("psql isn't installed")
    sys.exit()


def sql(statements):
    subprocess.run(["psql", "-qX", "-v", "ON_ERROR_STOP=1", os.environ["DATABASE_URL"]],
                   input=statements, text=True, check=True, stdout=subprocess.DEVNULL)


def add_winter(winter, piles, surveys, entries, spread, hours_apart=72):
    """Any loader may work at any pile. A loader's real scoop is 2 tons, give or take `spread`, and
    the surveys are exact. Each table's ids begin at 1,000 times the winter's."""
    base = 1000 * winter
    sql(f"""
        select setseed(0.5);
        insert into winter values ({winter}, '{winter}', '2025-11-01Z', '2026-05-01Z', 1000);
        insert into loader select {base} + n, {winter}, n, 2, 1.5, 2.5 from generate_series(0, 199) n;
        insert into pile select {base} + n, {winter}, n, 80, 9000000, 999999999.99
          from generate_series(0, {piles - 1}) n;
        insert into scoop_entry (winter_id, pile_id, at, loader_id, department_id, count, logged_by)
          select {winter}, {base} + n % {piles},
            timestamptz '2025-11-01Z' + random() * {surveys} * interval '{hours_apart} hours',
            {base} + floor(random() * 200), 1 + floor(random() * 20), 1 + floor(random() * 9), 1
          from generate_series(1, {entries}) n;
        insert into survey (pile_id, at, measured, cubic_ft, logged_by)
          select pile_id, at, '{{"shapes": [{{"type": "empty"}}]}}',
            25 * (9000000 - sum(tons) over (partition by pile_id order by at)), 1
          from (
            select pile_id, date_bin('{hours_apart} hours', at, '2025-11-01Z') + '{hours_apart} hours' as at,
              sum(count * (2 + {spread} * (loader_id % 21 - 10) / 10)) as tons
            from scoop_entry where winter_id = {winter} group by 1, 2) stretch;
        insert into delivery (pile_id, at, tons, cost, logged_by)
          select {base} + n % {piles}, '2026-04-30Z', 10000000, 1000000000, 1
          from generate_series(1, {entries // 100}) n;
        insert into storm (winter_id, starts_at, ends_at, logged_by)
          select {winter}, at, at + interval '72 hours', 1 from generate_series(
            timestamptz '2025-11-01Z', '2026-04-01Z', interval '72 hours') at;
        analyze scoop_entry, delivery, survey, storm;
        """)
