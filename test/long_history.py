#!/usr/bin/env python3
"""Records thousands of plans, and tries the routes as each thing that can tie them together does."""
from harness import OWNER, call, outage, plan, put, record, serving, timed

PLANS, APART = 4000, 200


def try_routes(label):
    """Each plan here is judged with all the others, in the time that a request is allowed."""
    at = PLANS // 2 * APART + 100
    for new, verdict, status in [
        (plan(outage("db-a", at, 60)), "passed", 201),
        (plan(outage("db-a", at, 60), outage("db-b", at, 60)), "failed", 409),
        (plan(outage("db-a", at, 60), outage("db-b", at, 60), unavoidable=True), "failed", 201),
    ]:
        assert call("POST", "/checks", new, status=200)["verdict"] == verdict
        reply = timed(f"record with {label}", "POST", "/plans", new, status=status, token=OWNER)
        assert reply["verdict"] == verdict and len(reply["judged_with"]) > PLANS
        if status == 201:
            assert call("GET", f"/plans/{reply['id']}", status=200)["verdict"] == verdict
            call("DELETE", f"/plans/{reply['id']}", status=200, token=OWNER)

    assert len(call("GET", "/plans?limit=200", status=200)["plans"]) == 200


def main():
    with serving():
        for name in ["db-a", "db-b", "printer"]:
            put(name, {"kind": "system"})
        need = {"of": ["db-a"], "standbys": [{"name": "db-b", "switchover_minutes": 2}]}
        for i in range(12):
            put(f"function-{i}", {"kind": "critical_function", "allowed_downtime_minutes": 15, "needs": [need]})

        # Each stops every function twice, for two minutes.
        for i in range(PLANS):
            record(outage("db-a", i * APART, 10), outage("db-a", i * APART + 20, 10))

        end = PLANS * APART
        for label, outages in [
            ("a long outage", [outage("printer", 0, end)]),
            ("two outages far apart", [outage("printer", 0, 1), outage("printer", end, 1)]),
        ]:
            tie = call("POST", "/plans", plan(*outages, unavoidable=True), status=201, token=OWNER)
            try_routes(label)
            call("DELETE", f"/plans/{tie['id']}", status=200, token=OWNER)

        # It would never empty if it filled during every plan.
        for i in range(0, PLANS, 40):
            repair = plan(outage("printer", i * APART, 30 * APART), unavoidable=True)
            call("POST", "/plans", repair, status=201, token=OWNER)
        put("labels", {"kind": "function", "needs": [{"of": ["printer"], "buffer_minutes": 10_080}]})
        try_routes("a long queue")


main()
