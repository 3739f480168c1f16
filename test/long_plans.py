#!/usr/bin/env python3
"""Asks for reports on plans that go on for weeks, where a failure could begin in any minute."""
import random

from harness import call, outage, put, serving, timed

SERVICES, WEEK = 400, 10_080


def store_hospital(is_layered):
    """If it's layered, services have queues of their own and need each other."""
    rng = random.Random(1)
    for i in range(SERVICES):
        standbys = [{"name": f"server-{3 * i + n}", "switchover_minutes": rng.randint(1, 10)} for n in (1, 2)]
        needs = [{"of": [f"server-{3 * i}"], "standbys": standbys}]
        if is_layered and i > 10:
            needs[0]["buffer_minutes"] = rng.choice([0, 10, 15, 60, 1440])
            names = [f"service-{n}" for n in rng.sample(range(i), 3)]
            needs.append({"of": names, "buffer_minutes": rng.choice([0, 15, 60, 240])})
        put(f"service-{i}", {"kind": "system", "needs": needs}, status=200 if is_layered else 201)
    for i in range(40):
        names = [f"service-{n}" for n in rng.sample(range(SERVICES), 30)]
        needs = [{"of": names[:10]}, {"of": names[10:], "buffer_minutes": 30}]
        function = {"kind": "critical_function", "allowed_downtime_minutes": 10_000, "needs": needs}
        put(f"function-{i}", function, status=200 if is_layered else 201)


def rolling_restart(start, apart):
    outages = [outage(f"server-{3 * (i % SERVICES)}", start + i * apart, 15) for i in range(500)]
    return {"title": "Rolling restart", "outages": outages}


def expect_report(label, *request):
    report = timed(label, *request, status=200)
    assert report["verdict"] == "passed" and report["further_failures"]


def main():
    with serving():
        for i in range(3 * SERVICES):
            put(f"server-{i}", {"kind": "system"})
        store_hospital(is_layered=False)
        for week in range(0, 12, 4):
            call("POST", "/plans", rolling_restart(week * WEEK, 80), status=201)

        repair = {"title": "Waiting for a part", "outages": [outage("server-1", 0, 12 * WEEK)]}
        recorded = call("POST", "/plans", repair, status=201)
        expect_report("a long repair among restarts", "GET", f"/plans/{recorded['id']}")

        for is_layered in [False, True]:
            if is_layered:
                store_hospital(is_layered)
            alone = {"title": "Retiring a server", "outages": [outage("server-1", 100 * WEEK, 520 * WEEK)]}
            expect_report("ten years of one outage", "POST", "/checks", alone)
            for apart in [1, 30, 1440]:
                expect_report(f"restarts {apart} minutes apart", "POST", "/checks", rolling_restart(100 * WEEK, apart))


main()
