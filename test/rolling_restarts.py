#!/usr/bin/env python3
"""Asks for reports on ordinary patching, in hospitals with standby hosts and queues of many lengths."""
import os
import time

from harness import call, outage, put, serving, timed

DAY = 1440


def fresh_server(label):
    os.environ["DATA"] = label
    return serving()


def store_hospital(hosts, apps):
    for name in ["printer"] + [f"host-{i}" for i in range(hosts)]:
        put(name, {"kind": "system"})
    for i in range(apps):
        standby = {"name": f"host-{(i + 1 + i // hosts) % hosts}", "switchover_minutes": 5}
        needs = [{"of": [f"host-{i % hosts}"], "standbys": [standby]}]
        if i > 0:
            needs += [{"of": [f"app-{i // (j + 2)}"], "buffer_minutes": [0, 15, DAY][(i + j) % 3]} for j in range(3)]
        put(f"app-{i}", {"kind": "system", "needs": needs})
        need = {"of": [f"app-{i}"], "buffer_minutes": 60}
        put(f"fn-{i}", {"kind": "critical_function", "allowed_downtime_minutes": 60, "needs": [need]})


def plan(*outages):
    return {"title": "Patching", "outages": outages}


def restarts(hosts, count, apart):
    return [outage(f"host-{k % hosts}", apart * k, 30) for k in range(count)]


def prompt_report(label, *request):
    began = time.monotonic()
    report = timed(label, *request, status=200)
    assert time.monotonic() - began < 10, label
    assert report["verdict"] == "passed", label
    return len(report["functions"]), len(report["further_failures"])


def main():
    with fresh_server("small"):
        store_hospital(20, 100)
        rolling = restarts(20, 500, apart=120)
        assert prompt_report("100 restarts", "POST", "/checks", plan(*rolling[:100])) == (100, 1052)
        assert prompt_report("500 restarts", "POST", "/checks", plan(*rolling)) == (100, 1052)
        recorded = call("POST", "/plans", plan(*rolling), status=201)
        assert prompt_report("once recorded", "GET", f"/plans/{recorded['id']}") == (100, 1052)

    with fresh_server("large"):
        store_hospital(40, 400)
        nightly = restarts(40, 40, apart=DAY)
        assert prompt_report("40 nights", "POST", "/checks", plan(*nightly)) == (400, 6841)
        for each in nightly:
            call("POST", "/plans", plan(each), status=201)
        for days in [14, 40]:
            repair = plan(outage("printer", 0, days * DAY))
            assert prompt_report(f"{days} days without the printer", "POST", "/checks", repair) == (400, 6841)


main()
