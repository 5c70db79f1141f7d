#!/usr/bin/env python3
"""Plays a winter whose real scoop weights are known, with uneven scoops and imperfect surveys.
The charges have to land near the truth, and much nearer than nominal weights would put them."""
import math
import random
from datetime import datetime, timedelta, timezone

from service import add, call, check_rules, running

REAL_TONS = {"Cat": 2.3, "Deere": 1.7, "Volvo": 2.15}  # Each is said to take 2.
FAVORITE = {"Streets": "Cat", "Parks": "Deere", "Schools": "Volvo"}
LB_PER_CUBIC_FT = 75
SLOPE = math.tan(math.radians(32))

rng = random.Random(1)


def at(day, hour):
    return (datetime(2025, 11, 1, tzinfo=timezone.utc) + timedelta(day, hours=hour)).isoformat()


def cone_of(tons):
    radius = (3 * tons * 2000 / LB_PER_CUBIC_FT / math.pi / SLOPE) ** (1 / 3)
    return {"type": "cone", "diameter_ft": round(2 * radius, 2), "height_ft": round(radius * SLOPE, 2)}


with running():
    winter = add("/winters", name="W", starts_at=at(0, 0), ends_at=at(150, 0), planned_tons_per_storm=500)
    departments = {name: add("/departments", name=name) for name in FAVORITE}
    loaders = {
        name: add(f"/winters/{winter}/loaders", name=name, nominal_tons=2, min_tons=1.5, max_tons=2.5)
        for name in REAL_TONS
    }
    stock = {
        add(f"/winters/{winter}/piles", name=name, lb_per_cubic_ft=LB_PER_CUBIC_FT,
            opening_tons=1000, opening_cost=80_000): 1000.0
        for name in ["North", "South"]
    }
    drawn = dict.fromkeys(departments, 0.0)
    nominal = dict.fromkeys(departments, 0)

    for day in range(1, 141, 7):
        for pile in stock:
            if stock[pile] < 800:
                add(f"/piles/{pile}/deliveries", at=at(day, 1), tons=600, cost=rng.randrange(4_500_000, 6_000_000) / 100)
                stock[pile] += 600

            for department, favorite in FAVORITE.items():
                loader = favorite if rng.random() < 0.85 else rng.choice(list(loaders))
                count = rng.randint(1, 100)
                add(f"/piles/{pile}/scoops", at=at(day, 3), loader_id=loaders[loader],
                    department_id=departments[department], count=count)
                tons = sum(REAL_TONS[loader] * rng.gauss(1, 0.1) for _ in range(count))
                stock[pile] -= tons
                drawn[department] += tons
                nominal[department] += 2 * count

            add(f"/piles/{pile}/surveys", at=at(day, 12), shapes=[cone_of(stock[pile] * rng.gauss(1, 0.005))])
        add(f"/winters/{winter}/storms", starts_at=at(day, 2), ends_at=at(day, 10))

    report = call(f"/winters/{winter}/report")

check_rules(report)
for weight in report["loaders"]:
    real = REAL_TONS[weight["loader"]["name"]]
    print(weight["loader"]["name"], real, weight["scoop_tons"])
    assert weight["basis"] == "fitted" and abs(float(weight["scoop_tons"]) / real - 1) < 0.03, weight

errors = [abs(float(charge["tons"]) - drawn[charge["name"]]) for charge in report["total"]["charges"]]
assert sum(errors) < sum(abs(nominal[name] - drawn[name]) for name in drawn) / 4, errors

storms_left = sum(stock.values()) / (sum(drawn.values()) / 20)
assert abs(float(report["supply"]["storms_left"]) - storms_left) < 0.2, report["supply"]
