#!/usr/bin/env python3
"""Asks for ever longer reports, up to ones whose JSON alone takes more than the usual CPU limit."""
import time

from harness import call, outage, plan, put, serving


def main():
    with serving():
        put("db", {"kind": "system"})
        for i in range(1000):
            put(f"function-{i}", {"kind": "function", "needs": [{"of": ["db"]}]})

        for size in range(10, 310, 10):
            restarts = plan(*(outage("db", 60 * i, 5) for i in range(size)))
            began = time.monotonic()
            report = call("POST", "/checks", restarts, status=200)
            print(f"{size} outages: {time.monotonic() - began:.2f} s")
            assert [each["downtime_minutes"] for each in report["functions"]] == [5 * size] * 1000


main()
