#!/usr/bin/env python3
"""Spoils thousands of plans with less and less memory, which may cost the list but not the change."""
import os

from harness import OWNER, call, outage, put, serving


def lab(allowed):
    return {"kind": "critical_function", "allowed_downtime_minutes": allowed, "needs": [{"of": ["db"]}]}


def main():
    with serving():
        put("db", {"kind": "system"})
        put("lab", lab(allowed=10))
        # This title takes six times its size in JSON, so the reply needs more than the judging does.
        plans = ({"title": "\1" * 200, "outages": [outage("db", 20 * i, 8)]} for i in range(6000))
        ids = [call("POST", "/plans", plan, status=201)["id"] for plan in plans]

    for megabytes in range(96, 0, -4):
        os.environ["STET_MEMORY"] = f"{megabytes}M"
        with serving():
            put("lab", lab(allowed=10), status=200)
            reply = call("PUT", "/components/lab", lab(allowed=5), status=200, token=OWNER)
            assert call("GET", "/components/lab", status=200)["allowed_downtime_minutes"] == 5
        if "newly_failing" not in reply:
            break
        assert [each["id"] for each in reply["newly_failing"]] == ids

    print(f"unchecked at {megabytes} MB")
    assert reply["plans_unchecked"] is True and megabytes < 96


main()
