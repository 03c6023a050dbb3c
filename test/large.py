#!/usr/bin/env python3
# Runs the built program on tables far larger than a real engine's, and on many cases.
import json
import os
import subprocess


def judge(tables, cases):
    for name, value in [("tables.json", tables), ("cases.json", cases)]:
        with open(name, "w") as file:
            json.dump(value, file)
    command = [os.environ["PROGRAM"], "tables.json", "cases.json"]
    return subprocess.run(command, check=True, capture_output=True, text=True).stdout.splitlines()


def event(kind, component, hours):
    return {"event": kind, "component": component, "hours": str(hours), "flights": hours}


def swap(component, other, hours):
    return {**event("swap", component, hours), "with": other}


def case(history, hours):
    return {"name": "case", "history": history, "now": {"hours": str(hours), "flights": hours}}


def paired_sensors(pairs):
    components, functions, entries = [{"name": "supply"}], [], []
    for i in range(pairs):
        a, b = f"a{i}", f"b{i}"
        functions.append({"name": f"f{i}", "sources": [a, b], "essential": True})
        for sensor, backup in [(a, b), (b, a)]:
            components.append({"name": sensor, "needs": ["supply"]})
            allowance = {"name": sensor, "backups": [backup], "hours": "5000"}
            entries.append({"combination": [sensor], "allowances": [allowance]})
    return {"components": components, "functions": functions, "entries": entries}


def long_chain():
    """100,000 components that each need the next, declared from the far end, and then c100000."""
    links = [{"name": f"c{i}", "needs": [f"c{i + 1}"]} for i in range(100000)]
    return links + [{"name": "c100000"}]


def repair_sizes(report):
    return [line.count("+") + 1 for line in report if line.startswith("  repair")]


def check_300_faults_among_2000_sensors():
    history = [event("fault", f"a{i}", i) for i in range(300)]
    report = judge(paired_sensors(1000), [case(history, 300)])
    assert report[0] == "case: TIME LIMITED, 4700:00 hours left", report[0]
    assert "  deciding combination: a0" in report
    assert "  repair a0: TIME LIMITED, 4701:00 hours left" in report


def check_300_faults_that_each_require_one_of_1000_conditions():
    tables = paired_sensors(1000)
    tables["conditions"] = [f"k{i:03}" for i in range(1000)]
    for i, entry in enumerate(tables["entries"]):
        entry["allowances"][0]["conditions"] = [tables["conditions"][i // 2]]
    history = [event("fault", f"a{i}", i) for i in range(300)]
    report = judge(tables, [{**case(history, 300), "conditions": tables["conditions"]}])
    required = tables["conditions"][:300]
    assert report[0] == f"case: TIME LIMITED, 4700:00 hours left (requires {', '.join(required)})"
    others = ", ".join(required[1:])
    assert f"  repair a0: TIME LIMITED, 4701:00 hours left (requires {others})" in report


def check_a_case_for_every_pair_of_100_sensors():
    names = [f"{side}{i}" for i in range(50) for side in "ab"]
    pairs = [(x, y) for x in names for y in names if x < y]
    cases = [case([event("fault", x, 0), event("fault", y, 1)], 2) for x, y in pairs]
    report = judge(paired_sensors(50), cases)
    assert report.count("case: FORBIDDEN") == 50
    assert report.count("case: TIME LIMITED, 4998:00 hours left") == len(cases) - 50


def check_a_verdict_with_101_choices():
    # 100 faults with two allowances each can be carried in 2^100 ways.
    names = [f"s{i}" for i in range(100)]
    entries = []
    for i, name in enumerate(names):
        by_hours = {"name": f"H{i}", "backups": [], "hours": str(i + 1)}
        by_flights = {"name": f"F{i}", "backups": [], "flights": 101 - i}
        entries.append({"combination": [name], "allowances": [by_hours, by_flights]})
    tables = {"components": [{"name": name} for name in names], "entries": entries}
    report = judge(tables, [case([event("fault", name, 0) for name in names], 0)])
    between = [f"{hours}:00 hours and {103 - hours} flights left" for hours in range(100, 1, -1)]
    choices = ", or ".join(["2 flights left", *between, "1:00 hours left"])
    assert report[0] == f"case: TIME LIMITED, {choices}", report[0]
    assert len(repair_sizes(report)) == 101


def check_the_repairs_for_100_lost_pairs():
    # They can be repaired in 2^100 ways.
    history = [event("fault", f"{side}{i}", i) for i in range(100) for side in "ab"]
    report = judge(paired_sensors(1000), [case(history, 100)])
    assert report[0] == "case: FORBIDDEN", report[0]
    assert repair_sizes(report) == [100, 200]


def check_the_smallest_repairs_for_12_faults():
    # With six lost pairs, no set of five repairs or fewer helps, and each has to be tried.
    history = [event("fault", f"{side}{i}", i) for i in range(6) for side in "ab"]
    report = judge(paired_sensors(1000), [case(history, 6)])
    assert repair_sizes(report) == [6, 12]


def check_a_clock_runs_through_20000_other_events():
    history = [event("fault", "a0", 0)]
    history += [event(["fault", "repair"][i % 2], "a1", i // 5) for i in range(20000)]
    report = judge(paired_sensors(1000), [case(history, 4000)])
    assert report[0] == "case: TIME LIMITED, 1000:00 hours left", report[0]


def check_a_clock_follows_its_fault_through_20001_swaps():
    # That's ten times around all the sensors, and one more step.
    ring = [f"{side}{i}" for i in range(1000) for side in "ab"]
    history = [event("fault", "a0", 0)]
    history += [swap(ring[i % 2000], ring[(i + 1) % 2000], i // 5) for i in range(20001)]
    report = judge(paired_sensors(1000), [case(history, 4000)])
    assert report[:2] == ["case: TIME LIMITED, 1000:00 hours left", "  faults: b0"], report[:2]


def check_a_fault_puts_out_a_long_chain():
    allowance = {"name": "A", "backups": ["c0"], "unrestricted": True}
    entries = [{"combination": ["c100000"], "allowances": [allowance]}]
    tables = {"components": long_chain(), "entries": entries}
    report = judge(tables, [case([event("fault", "c100000", 0)], 1)])
    assert "  c100000 under A: backup c0 is out" in report


def check_a_swapped_clock_passes_down_a_long_chain():
    entries = [
        {"combination": [name], "allowances": [{"name": name, "backups": [], "hours": hours}]}
        for name, hours in [("c100000", "500"), ("c0", "50")]
    ]
    tables = {"components": [*long_chain(), {"name": "spare"}], "entries": entries}
    history = [event("fault", "spare", 0), swap("spare", "c100000", 49)]
    assert judge(tables, [case(history, 49)])[0] == "case: TIME LIMITED, 1:00 hours left"


# Runs every check above. None depends on another.
for name, check in list(globals().items()):
    if name.startswith("check_"):
        print(name, flush=True)
        check()
