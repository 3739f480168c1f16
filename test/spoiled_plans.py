#!/usr/bin/env python3
"""Spoils thousands of plans among 2,000 components, and then makes them too costly to judge."""
from harness import call, change, current_minute, newly_failing, outage, plan, put, record, serving, timed

PLANS, APART = 3000, 200


def function(allowed):
    need = {"of": ["db-a"], "standbys": [{"name": "db-b", "switchover_minutes": 2}]}
    return {"kind": "critical_function", "allowed_downtime_minutes": allowed, "needs": [need]}


def main():
    with serving():
        # Every plan restarts the storage. Nothing needs that yet, so they're quick to record.
        for name in ["storage", "db-a", "db-b", "printer"]:
            put(name, {"kind": "system"})
        for i in range(1296):
            put(f"server-{i}", {"kind": "system"})
        for i in range(700):
            put(f"function-{i}", function(allowed=15))
        ids = [record(outage("storage", i * APART, 10)) for i in range(PLANS)]

        on_storage = {"kind": "system", "needs": [{"of": ["storage"]}]}
        assert newly_failing(change("every plan stops every function", "db-a", on_storage)) == []
        assert timed("cancel one", "DELETE", f"/plans/{ids.pop()}", status=200) == {"newly_failing": []}
        assert newly_failing(change("every plan fails", "function-99", function(allowed=1))) == ids

        # One long plan ties 90,000 more outages together, so a forecast would take gigabytes.
        put("db-a", {"kind": "system", "needs": []}, status=200)
        later = PLANS * APART
        for i in range(180):
            last = record(*(outage("storage", later + (500 * i + n) * 20, 10) for n in range(500)))
        record(outage("printer", later, 90_000 * 20))
        done = outage("printer", current_minute() - 20, 10)
        half_done = record(done, outage("printer", current_minute() + 60, 10))

        reply = change("too much to judge", "db-a", on_storage)
        assert reply["plans_unchecked"] is True and "newly_failing" not in reply
        assert call("GET", "/components/db-a", status=200)["needs"][0]["of"] == ["storage"]
        search = plan(outage("db-b", later, 10), step_minutes=20, steps=5)
        assert timed("search too costly", "POST", "/openings", search, status=507)["error"] == "over_memory"
        assert timed("cancel unchecked", "DELETE", f"/plans/{last}", status=200) == {"plans_unchecked": True}
        call("GET", f"/plans/{last}", status=404)
        reply = timed("finish unchecked", "POST", f"/plans/{half_done}/finish", status=200)
        assert reply["plans_unchecked"] is True and reply["outages"] == [done]
        assert call("GET", f"/plans/{half_done}", status=200)["outages"] == [done]


main()
