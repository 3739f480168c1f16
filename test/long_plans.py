#!/usr/bin/env python3
"""Asks for reports on plans that go on for weeks, where a failure could begin in any minute."""
import random

from harness import call, outage, put, serving, timed

SERVICES, WEEK = 400, 10_080


def store_hospital():
    rng = random.Random(1)
    for i in range(3 * SERVICES):
        put(f"server-{i}", {"kind": "system"})
    for i in range(SERVICES):
        standbys = [{"name": f"server-{3 * i + n}", "switchover_minutes": rng.randint(1, 10)} for n in (1, 2)]
        needs = [{"of": [f"server-{3 * i}"], "standbys": standbys}]
        put(f"service-{i}", {"kind": "system", "needs": needs})
    for i in range(40):
        names = [f"service-{n}" for n in rng.sample(range(SERVICES), 30)]
        needs = [{"of": names[:10]}, {"of": names[10:], "buffer_minutes": 30}]
        put(f"function-{i}", {"kind": "critical_function", "allowed_downtime_minutes": 10_000, "needs": needs})


def rolling_restart(start, apart):
    outages = [outage(f"server-{3 * (i % SERVICES)}", start + i * apart, 15) for i in range(500)]
    return {"title": "Rolling restart", "outages": outages}


def main():
    with serving():
        store_hospital()
        for week in range(0, 12, 4):
            call("POST", "/plans", rolling_restart(week * WEEK, 80), status=201)

        repair = {"title": "Waiting for a part", "outages": [outage("server-1", 0, 12 * WEEK)]}
        recorded = call("POST", "/plans", repair, status=201)
        report = timed("report on a long repair", "GET", f"/plans/{recorded['id']}", status=200)
        assert report["verdict"] == "passed" and report["further_failures"]


main()
