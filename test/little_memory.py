#!/usr/bin/env python3
"""Spoils thousands of plans with less and less memory, which may cost the list but not the change."""
import os

from harness import OWNER, call, newly_failing, outage, plan, put, serving


def lab(allowed):
    return {"kind": "critical_function", "allowed_downtime_minutes": allowed, "needs": [{"of": ["db"]}]}


def main():
    with serving():
        put("db", {"kind": "system"})
        put("lab", lab(allowed=10))
        # This title takes six times its size in JSON, so the reply needs more than the judging does.
        plans = (plan(outage("db", 20 * i, 8), title="\1" * 200) for i in range(6000))
        ids = [call("POST", "/plans", each, status=201)["id"] for each in plans]

    for megabytes in range(96, 0, -4):
        os.environ["STET_MEMORY"] = f"{megabytes}M"
        with serving():
            put("lab", lab(allowed=10), status=200)
            reply = call("PUT", "/components/lab", lab(allowed=5), status=200, token=OWNER)
            assert call("GET", "/components/lab", status=200)["allowed_downtime_minutes"] == 5
        if "newly_failing" not in reply:
            break
        assert newly_failing(reply) == ids

    print(f"unchecked at {megabytes} MB")
    assert reply["plans_unchecked"] is True and megabytes < 96


main()
