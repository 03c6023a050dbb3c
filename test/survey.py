#!/usr/bin/env python3
# Surveys large tables with the built program.
import json
import os
import subprocess


def survey(tables, size):
    with open("tables.json", "w") as file:
        json.dump(tables, file)
    command = [os.environ["PROGRAM"], "tables.json", "--survey", str(size)]
    return subprocess.run(command, capture_output=True, text=True, timeout=60)


def without_entries(count):
    return {"components": [{"name": f"c{i}"} for i in range(count)], "entries": []}


# 150 sensors in 75 pairs, each with its twin as backup.
pairs = [(f"a{i}", f"b{i}") for i in range(75)]
tables = {"components": [], "functions": [], "entries": []}
for a, b in pairs:
    tables["functions"].append({"name": f"f_{a}", "sources": [a, b], "essential": True})
    for sensor, twin in [(a, b), (b, a)]:
        allowance = {"name": sensor.upper(), "backups": [twin], "hours": "500"}
        tables["components"].append({"name": sensor})
        tables["entries"].append({"combination": [sensor], "allowances": [allowance]})

expected = [
    "sets of 1: 0 unrestricted, 150 time limited, 0 forbidden",
    "sets of 2: 0 unrestricted, 11100 time limited, 75 forbidden",
    "sets of 3: 0 unrestricted, 540200 time limited, 11100 forbidden",
]
for sensor in sorted(sensor for pair in pairs for sensor in pair):
    expected.append(f"{sensor}: TIME LIMITED, 500:00 hours left")
for a, b in sorted(pairs):
    expected += [
        f"{a} + {b}: FORBIDDEN",
        f"  essential functions lost: f_{a}",
        f"  {a} under {a.upper()}: backup {b} is out",
        f"  {b} under {b.upper()}: backup {a} is out",
    ]
ran = survey(tables, 3)
assert ran.returncode == 0 and ran.stdout.splitlines() == expected, ran

# The most components that fit in 5,000,000 sets.
ran = survey(without_entries(310), 3)
assert ran.returncode == 0, ran
assert ran.stdout.splitlines()[2] == "sets of 3: 0 unrestricted, 0 time limited, 4917220 forbidden"

for count, size in [(311, 3), (200000, 4)]:
    ran = survey(without_entries(count), size)
    assert (ran.returncode, ran.stdout) == (1, "") and "5,000,000" in ran.stderr, ran
