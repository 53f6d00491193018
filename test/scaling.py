#!/usr/bin/env python3
# Checks that the time that the built program, $PROGRAM, takes is in step with the size of its input.
# The yardstick is the time that it takes just to read the same records, so any machine will do.
import json
import math
import os
import resource
import subprocess
import sys
from datetime import datetime, timedelta

FAULTS = 50_000
SPACING = 40
LINE = {"from": -10, "to": FAULTS * SPACING}
TIMES_READING = 20

POLICY = {
    "line": LINE, "line_speed": 100, "margin": 10, "recurrence_days": 30,
    "grades": [{"name": "slow", "speed": 40, "repair_days": 7}],
    "kinds": {"dip": {"tolerance": 4, "bands": {}, "growth": 1}},
    "cluster": {"count": 3, "within": 100},
}


def time_at(hour):
    return (datetime(2010, 1, 1) + timedelta(hours=hour)).isoformat() + "Z"


def run(hour, faults, covered):
    findings = [{"kind": "dip", "at": fault * SPACING + hour % 3, "size": 1} for fault in faults]
    return {"id": f"R{hour}", "time": time_at(hour), "measures": ["dip"], "covered": covered,
            "findings": findings}


def repair(hour, stretch):
    return {"id": f"W{hour}", "time": time_at(hour), "kind": "dip", "stretch": stretch}


def stretch_of(faults):
    return {"from": faults[0] * SPACING - 10, "to": faults[-1] * SPACING + 10}


# Each of these returns some records, and how many defects they leave uncleared.
def short_runs():
    parts = [range(first, first + 100) for first in range(0, FAULTS, 100)]
    runs = [run(hour, part, [stretch_of(part)]) for hour, part in enumerate(parts * 20)]
    return {"runs": runs}, FAULTS


def scattered_findings():
    runs = [run(hour, range(hour % 500, FAULTS, 500), [LINE]) for hour in range(5000)]
    return {"runs": runs}, FAULTS


def defects_that_come_and_go():
    parts = [range(first, first + 10) for first in reversed(range(0, FAULTS, 10))]
    runs, repairs = [], []
    for number, part in enumerate(parts):
        covered = [stretch_of(part)]
        runs += [run(3 * number, part, covered), run(3 * number + 2, [], covered)]
        repairs.append(repair(3 * number + 1, stretch_of(part)))

    return {"runs": runs, "repairs": repairs}, 0


def coverage_in_pieces():
    pieces = [{"from": at, "to": at + 9} for at in range(LINE["from"], LINE["to"], 10)]
    runs = [run(0, range(FAULTS), [LINE]), run(2, [], pieces)]
    return {"runs": runs, "repairs": [repair(1, LINE)]}, 0


def seconds_used():
    usage = resource.getrusage(resource.RUSAGE_CHILDREN)
    return usage.ru_utime + usage.ru_stime


def work_report(options, max_seconds):
    return subprocess.run(
        [os.environ["PROGRAM"], "work", "policy", "records", *options], capture_output=True,
        preexec_fn=lambda: resource.setrlimit(resource.RLIMIT_CPU, (max_seconds, max_seconds)))


def passes(shape):
    records, uncleared = shape()
    for name, contents in [("policy", POLICY), ("records", records)]:
        with open(name, "w") as file:
            json.dump(contents, file)

    start = seconds_used()
    work_report(["--as-of", "2000-01-01T00:00:00Z"], 60).check_returncode()
    max_seconds = 1 + math.ceil(TIMES_READING * (seconds_used() - start))

    start = seconds_used()
    result = work_report([], max_seconds)
    listed = result.stdout.count(b"  measure ")
    print(f"{shape.__name__}: exit code {result.returncode} after {seconds_used() - start:.1f} s"
          f" of the {max_seconds} s allowed, with {listed} of {uncleared} defects")
    return result.returncode == 0 and listed == uncleared


shapes = [short_runs, scattered_findings, defects_that_come_and_go, coverage_in_pieces]
results = [passes(shape) for shape in shapes]
sys.exit(0 if all(results) else 1)
