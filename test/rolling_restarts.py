#!/usr/bin/env python3
"""Asks for reports on ordinary patching, in hospitals with standby hosts and queues of many lengths."""
import os
import random
import time

from harness import outage, plan, put, record, serving, timed

DAY = 1440


def fresh_server(label):
    os.environ["DATA"] = label
    return serving()


def store_hospital(hosts, apps):
    for name in ["printer"] + [f"host-{i}" for i in range(hosts)]:
        put(name, {"kind": "system"})
    for i in range(apps):
        standby = {"name": f"host-{(i + 1 + i // hosts) % hosts}", "switchover_minutes": 5}
        needs = [{"of": [f"host-{i % hosts}"], "standbys": [standby]}]
        if i > 0:
            needs += [{"of": [f"app-{i // (j + 2)}"], "buffer_minutes": [0, 15, DAY][(i + j) % 3]} for j in range(3)]
        put(f"app-{i}", {"kind": "system", "needs": needs})
        need = {"of": [f"app-{i}"], "buffer_minutes": 60}
        put(f"fn-{i}", {"kind": "critical_function", "allowed_downtime_minutes": 60, "needs": [need]})


def store_random_hospital(rng, hosts, apps, functions):
    """Returns each app and function that a long enough failure of that app would stop."""
    for name in ["printer"] + [f"storage-{i}" for i in range(4)]:
        put(name, {"kind": "system"})
    for i in range(hosts):
        put(f"host-{i}", {"kind": "system", "needs": [{"of": [f"storage-{i % 4}"]}]})

    beneath, pairs = [], set()

    def needs_of_apps():
        chosen = rng.sample(range(len(beneath)), min(rng.randint(1, 3), len(beneath)))
        needs = [{"of": [f"app-{n}"], "buffer_minutes": rng.choice([0, 10, 15, 30, 45, 60, 240, DAY])} for n in chosen]
        return needs, set().union(*(beneath[n] for n in chosen))

    for i in range(apps):
        usual, *spares = rng.sample(range(hosts), rng.randint(2, 3))
        standbys = [{"name": f"host-{n}", "switchover_minutes": rng.randint(1, 10)} for n in spares]
        on_hosts = {"of": [f"host-{usual}"], "standbys": standbys, "buffer_minutes": rng.choice([0, 0, 10])}
        needs, names = needs_of_apps()
        put(f"app-{i}", {"kind": "system", "needs": [on_hosts] + needs})
        beneath.append(names | {f"app-{i}"})
    for i in range(functions):
        needs, names = needs_of_apps()
        put(f"fn-{i}", {"kind": "critical_function", "allowed_downtime_minutes": 100_000, "needs": needs})
        pairs |= {(name, f"fn-{i}") for name in names}
    return pairs


def restarts(hosts, count, apart):
    return [outage(f"host-{k % hosts}", apart * k, 30) for k in range(count)]


def prompt_report(label, *request):
    began = time.monotonic()
    report = timed(label, *request, status=200)
    assert time.monotonic() - began < 10, label
    assert report["verdict"] == "passed", label
    return report


def counts(label, *request):
    report = prompt_report(label, *request)
    return len(report["functions"]), len(report["further_failures"])


def try_regular_hospitals():
    with fresh_server("small"):
        store_hospital(20, 100)
        rolling = restarts(20, 500, apart=120)
        assert counts("100 restarts", "POST", "/checks", plan(*rolling[:100])) == (100, 1052)
        assert counts("500 restarts", "POST", "/checks", plan(*rolling)) == (100, 1052)
        plan_id = record(*rolling)
        assert counts("once recorded", "GET", f"/plans/{plan_id}") == (100, 1052)

    with fresh_server("large"):
        store_hospital(40, 400)
        nightly = restarts(40, 40, apart=DAY)
        assert counts("40 nights", "POST", "/checks", plan(*nightly)) == (400, 6841)
        for each in nightly:
            record(each)
        for days in [14, 40]:
            repair = plan(outage("printer", 0, days * DAY))
            assert counts(f"{days} days without the printer", "POST", "/checks", repair) == (400, 6841)


def try_random_hospital(seed):
    rng = random.Random(seed)
    hosts = rng.randint(10, 40)
    pairs = store_random_hospital(rng, hosts, apps=rng.randint(100, 300), functions=rng.randint(50, 150))
    rolling = restarts(hosts, rng.randint(150, 300), apart=rng.randint(120, 300))

    def check(label, sent):
        report = prompt_report(f"hospital {seed}, {label}", "POST", "/checks", sent)
        assert pairs <= {(each["component"], each["function"]) for each in report["further_failures"]}

    check("rolling restart", plan(*rolling))
    check("nightly restarts", plan(*restarts(hosts, 40, apart=DAY)))
    record(*rolling)
    check("a fortnight without the printer", plan(outage("printer", 0, 14 * DAY)))


def main():
    try_regular_hospitals()
    for seed in range(3):
        with fresh_server(f"random-{seed}"):
            try_random_hospital(seed)


main()
