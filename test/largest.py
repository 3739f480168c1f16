#!/usr/bin/env python3
"""Runs the built server with as many components, links and outages as it allows."""
import random

from harness import OWNER, call, current_minute, outage, put, serving, start, timed


def hospital():
    """2,000 components whose needs have 20,000 names, each after what it needs."""
    rng = random.Random(1)
    for name in ["switch-a", "switch-b"] + [f"storage-{i}" for i in range(8)]:
        yield name, {"kind": "system"}
    for i in range(1200):
        needs = [{"of": ["switch-a", "switch-b"], "at_least": 1}, {"of": [f"storage-{i % 8}"]}]
        yield f"server-{i}", {"kind": "system", "needs": needs}
    for i in range(400):
        a, b, c = (f"server-{3 * i + n}" for n in range(3))
        standbys = [{"name": name, "switchover_minutes": 2} for name in (b, c)]
        need = {"of": [a], "standbys": standbys} if i % 2 else {"of": [a, b, c], "at_least": 2}
        yield f"service-{i}", {"kind": "system", "needs": [need]}
    for i in range(390):
        names = [f"service-{n}" for n in rng.sample(range(400), 38 if i < 10 else 39)]
        needs = [{"of": names[:20]}, {"of": names[20:], "buffer_minutes": 30}]
        kind = {"kind": "critical_function", "allowed_downtime_minutes": 60}
        yield f"function-{i}", (kind if i % 3 == 0 else {"kind": "function"}) | {"needs": needs}


def main():
    server = start()
    try:
        for name, component in hospital():
            put(name, component)
        call("PUT", "/components/one-more", {"kind": "system"}, status=409, token=OWNER)

        # Each weekly plan restarts 500 servers in four hours, never two of one service.
        def patch_night(week):
            outages = [outage(f"server-{3 * (i % 400) + 1}", week * 10_080 + i * 230 // 500, 10) for i in range(500)]
            return {"title": f"Week {week}", "outages": outages}

        for week in range(199):
            call("POST", "/plans", patch_night(week), status=201)
        last = timed("record", "POST", "/plans", patch_night(199), status=201)
        assert call("POST", "/plans", patch_night(200), status=409)["error"] == "too_many_outages"
    finally:
        server.kill()
        server.wait()

    with serving():
        assert len(timed("components", "GET", "/components", status=200)["components"]) == 2000
        assert len(timed("plans", "GET", "/plans?limit=200", status=200)["plans"]) > 0
        small = {"title": "One switch", "outages": [outage("switch-a", 5000, 30)]}
        report = timed("check of one outage", "POST", "/checks", small, status=200)
        assert report["verdict"] == "passed" and all(each["lost_backup"] for each in report["functions"])
        assert report["further_failures"][0]["component"] == "switch-b"

        report = timed("report on 500 outages", "GET", f"/plans/{last['id']}", status=200)
        assert report["verdict"] == "passed" and len(report["functions"]) == 390

        clash = patch_night(199)
        for each in clash["outages"]:
            each["component"] = f"server-{int(each['component'][7:]) - 1}"
        report = timed("check of 500 outages on top of 500", "POST", "/checks", clash, status=200)
        assert report["verdict"] == "failed"

        strict = {"kind": "critical_function", "allowed_downtime_minutes": 0, "needs": [{"of": ["server-1"]}]}
        reply = timed("change that spoils all", "PUT", "/components/function-0", strict, status=200, token=OWNER)
        assert [each["title"] for each in reply["newly_failing"]] == [f"Week {week}" for week in range(200)]
        assert timed("cancel", "DELETE", f"/plans/{last['id']}", status=200) == {"newly_failing": []}

        # This fills the record again. The same restarts a minute sooner would move its switchovers.
        def past_restarts(start):
            outages = [outage(f"server-{3 * (i % 400)}", start + i // 400 * 60, 10) for i in range(500)]
            return {"title": "Yesterday", "unavoidable": True, "outages": outages}

        yesterday = current_minute() - 1440
        past = timed("record the past", "POST", "/plans", past_restarts(yesterday), status=201)
        assert timed("move it", "POST", "/plans", past_restarts(yesterday - 1), status=403)["error"] == "owner_needed"
        call("DELETE", f"/plans/{past['id']}", status=200, token=OWNER)

        widest = call("GET", "/components/function-389", status=200)
        assert timed("send back", "PUT", "/components/function-389", widest, status=200, token=OWNER)["needs"] == widest["needs"]

        now = current_minute()
        outages = [outage(f"server-{i}", now - 20, 240) for i in range(500)]
        breakdown = call("POST", "/plans", {"title": "Flood", "unavoidable": True, "outages": outages}, status=201)
        assert timed("refuse to cancel", "DELETE", f"/plans/{breakdown['id']}", status=403)["error"] == "owner_needed"
        reply = timed("finish 500 outages", "POST", f"/plans/{breakdown['id']}/finish", status=200)
        lengths = range(21, 22 + current_minute() - now)  # The minute may have turned.
        assert reply["outages"] in [[outage(f"server-{i}", now - 20, n) for i in range(500)] for n in lengths]
        assert reply["newly_failing"] == []


main()
