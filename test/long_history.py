#!/usr/bin/env python3
"""Records thousands of plans, and then one that ties them all together."""
from harness import call, outage, put, serving, timed

PLANS, APART = 4000, 200


def plan(*outages, unavoidable=False):
    return {"title": "Patching", "outages": outages, "unavoidable": unavoidable}


def main():
    with serving():
        for name in ["db-a", "db-b", "printer"]:
            put(name, {"kind": "system"})
        need = {"of": ["db-a"], "standbys": [{"name": "db-b", "switchover_minutes": 2}]}
        for i in range(12):
            put(f"function-{i}", {"kind": "critical_function", "allowed_downtime_minutes": 15, "needs": [need]})

        # Each stops every function twice, for two minutes.
        for i in range(PLANS):
            restarts = plan(outage("db-a", i * APART, 10), outage("db-a", i * APART + 20, 10))
            call("POST", "/plans", restarts, status=201)

        call("POST", "/plans", plan(outage("printer", 0, PLANS * APART), unavoidable=True), status=201)
        breakdown = plan(outage("db-a", 100, 60), outage("db-b", 100, 60), unavoidable=True)
        assert timed("breakdown", "POST", "/plans", breakdown, status=201)["verdict"] == "failed"


main()
