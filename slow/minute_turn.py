#!/usr/bin/env python3
"""Lets the minute turn during a change's trial, which takes no time in a simulation.

It waits for the real clock, for about two minutes. After `stet build`, run it in an empty folder,
with the built program's path in PROGRAM and a free port in PORT.
"""
import pathlib
import sys
import time

sys.path.insert(0, str(pathlib.Path(__file__).resolve().parent.parent / "test"))
from harness import call, current_minute, outage, put, record, serving, timed


def make_trials_slow():
    for name in ["storage", "db", "printer"]:
        put(name, {"kind": "system"})
    for i in range(1000):
        put(f"function-{i}", {"kind": "critical_function", "allowed_downtime_minutes": 15, "needs": [{"of": ["db"]}]})
    for i in range(3000):
        record(outage("storage", i * 200, 10))
    put("db", {"kind": "system", "needs": [{"of": ["storage"]}]}, status=200)


def plan_at_turn(minutes_before):
    """Records an outage that starts so long before the minute turns, and returns just before the turn."""
    time.sleep((55 - time.time()) % 60)
    start = current_minute() + 1 - minutes_before
    path = f"/plans/{record(outage('printer', start, 60))}"
    time.sleep(59.9 - time.time() % 60)
    return path, start


def main():
    with serving():
        make_trials_slow()
        path, start = plan_at_turn(10)
        reply = timed("finish", "POST", f"{path}/finish", status=200)
        assert reply["outages"] == [outage("printer", start, 11)] and reply["newly_failing"] == []
        assert call("GET", path, status=200)["outages"] == reply["outages"]

        path, _ = plan_at_turn(0)
        assert timed("cancel", "DELETE", path, status=403)["error"] == "owner_needed"


main()
