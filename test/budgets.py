#!/usr/bin/env python3
"""Judges by budgets on 400 functions among 2,000 components, where each of a year's 3,000 plans stops them all."""
from harness import OWNER, change, newly_failing, outage, plan, put, record, serving, timed

PLANS, APART, DAY = 3000, 175, 1440
MONTH, YEAR = 30 * DAY, 365 * DAY
USED = 2 * 247  # Each plan costs a two-minute switchover, and 30 days hold 247 of them.
MIDDLE = PLANS // 2 * APART + 80


def function(*budgets):
    need = {"of": ["db-a"], "standbys": [{"name": "db-b", "switchover_minutes": 2}]}
    budgets = [{"minutes": minutes, "per_minutes": per} for minutes, per in budgets]
    return {"kind": "critical_function", "budgets": budgets, "needs": [need]}


def stopping_all(start, minutes):
    return plan(outage("db-a", start, minutes), outage("db-b", start, minutes))


def search(label, sent, step, steps):
    return timed(label, "POST", "/openings", sent | {"step_minutes": step, "steps": steps}, status=200)


def main():
    with serving():
        # Every plan restarts the storage. Nothing needs that yet, so they're quick to record.
        for name in ["storage", "db-a", "db-b"] + [f"server-{i}" for i in range(1597)]:
            put(name, {"kind": "system"})
        for i in range(400):
            put(f"function-{i}", function((USED + 5, MONTH)))
        ids = [record(outage("storage", i * APART, 10)) for i in range(PLANS)]
        on_storage = {"kind": "system", "needs": [{"of": ["storage"]}]}
        assert newly_failing(change("every plan stops every function", "db-a", on_storage)) == []

        fits, too_long = stopping_all(MIDDLE, 5), stopping_all(MIDDLE, 6)
        report = timed("check that passes", "POST", "/checks", fits, status=200)
        assert report["verdict"] == "passed" and len(report["judged_with"]) >= 247
        assert [each["budgets"][0]["used_minutes"] for each in report["functions"]] == [USED + 5] * 400
        report = timed("check that fails two months of plans", "POST", "/checks", too_long, status=200)
        assert len(report["breaches"]) > 400 * 490
        assert timed("refusal", "POST", "/plans", too_long, status=409)["breaches"] == report["breaches"]

        assert search("60 full nights", too_long, DAY, 60) == {"found": False}
        opening = search("on to the year's end", too_long, DAY, 400)
        assert opening["moved_by_minutes"] == 183 * DAY
        ids.append(timed("record", "POST", "/plans", plan(*opening["outages"]), status=201)["id"])
        assert timed("cancel", "DELETE", f"/plans/{ids.pop(0)}", status=200) == {"newly_failing": []}

        most = function((30, 60), (100, DAY), (USED + 5, MONTH), (PLANS, YEAR))
        assert newly_failing(change("a year's budget fails every plan", "function-99", most)) == ids
        assert {each["verdict"] for each in timed("list", "GET", "/plans?limit=200", status=200)["plans"]} == {"failed"}
        forced = timed("breakdown", "POST", "/plans", too_long | {"unavoidable": True}, status=201, token=OWNER)
        assert timed("its report", "GET", f"/plans/{forced['id']}", status=200)["verdict"] == "failed"

        largest = plan(*(outage("function-0", MIDDLE + 20 * i, 10) for i in range(500)))
        assert search("500 outages for 400 years", largest, YEAR, 400) == {"found": False}


main()
