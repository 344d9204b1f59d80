#!/usr/bin/env python3
"""Runs every command of the built program on 2,000 moorings with 40 years of inspections."""

import os
import subprocess
import time

MOORINGS = 2000
YEARS = 40


def line(mooring, year):
    """The riser is replaced every 8 years, and in between is turned and passed to a neighbor."""
    first = "new" if year == 0 else ""
    age = year % 8
    marks = {0: "new", 4: f"from:B{(mooring + 1) % MOORINGS}/C2 rev"}.get(age, "")
    ground = " ".join(f"{38 - year / 10:.1f}@{height}" for height in range(0, 21, 5))
    riser = " ".join(f"{20 - age / 2:.1f}@{height}" for height in range(0, 9, 2))
    return (
        f"{1980 + year}-10-01 B{mooring}: S1 40 {first} {40 - year / 10:.1f}; "
        f"C1 38x20 {first} {ground}; S2 25 new 25; C2 20x8 {marks} {riser}\n"
    )


def run(*arguments):
    start = time.monotonic()
    command = [os.environ["PROGRAM"], *arguments, "log"]
    output = subprocess.run(command, check=True, stdout=subprocess.PIPE, text=True).stdout
    print(f"{arguments[0]}: {time.monotonic() - start:.1f} s")
    return output


with open("log", "w") as log:
    log.writelines(line(mooring, year) for mooring in range(MOORINGS) for year in range(YEARS))

lines, parts = MOORINGS * YEARS, MOORINGS * (2 + YEARS + YEARS // 8)
assert run("check") == f"{lines:,} inspections, {parts:,} parts, no faults\n"
assert run("compare") == f"{lines:,} lines, no differences\n"
assert run("history").count(", now at ") == MOORINGS * 4
assert run("work", "--until", "2020-11-01").count("this winter  C2 at ") == MOORINGS
assert run("sheet", "--date", "2020-10-01").count("C1 38x20; S2 25; C2 20x8\n") == MOORINGS

# Each of these moorings has a chain to turn and a shackle to replace, and one in two left a spare.
with open("log", "a") as log:
    for mooring in range(MOORINGS):
        spare = 24 if mooring % 2 else 20
        log.write(f"2016-10-01 T{mooring}: C1 20x8 new; S1 25 new\n")
        log.write(f"2018-10-01 T{mooring}: C1 20x8; S1 25 {spare}\n")
        log.write(f"2018-10-02 T{mooring}: C1 20x8; S1 25 new\n")
        log.write(f"2019-10-01 T{mooring}: C1 20x8 16.7@0 19.7@8; S1 25 22\n")

plan = run("plan", "--date", "2019-12-01", "--until", "2020-11-01")
assert plan.count("C1 20x8 rev;") == MOORINGS and plan.count("from:T") == MOORINGS // 2
assert plan.endswith(f"# order chain 20x8: {MOORINGS}\n# order shackle 25: {MOORINGS // 2}\n")

with open("log", "a") as log:
    log.write(plan)

assert run("work", "--until", "2020-11-01").count("  measure  ") == MOORINGS * 2

# Each of these moorings has a worn-out chain, and left a longer one ashore. Half of those have a
# good end, and the rest are worn in the middle.
with open("log", "a") as log:
    for mooring in range(MOORINGS):
        readings = "15.9@0 19@6 19@12" if mooring % 2 else "19@0 15.9@6 19@12"
        log.write(f"2012-10-01 U{mooring}: C1 20x12 new\n")
        log.write(f"2018-10-01 U{mooring}: C1 20x12 {readings}\n")
        log.write(f"2018-10-02 U{mooring}: C1 20x{7 + mooring % 200 / 100:.2f} used 16@0\n")

plan = run("plan", "--date", "2019-12-02", "--until", "2020-11-01")
assert plan.count(" cut:") == plan.count("/0\n") == plan.count(" new\n") == MOORINGS // 2

with open("log", "a") as log:
    log.write(plan)

assert run("work", "--until", "2020-11-01").count("  measure  ") == MOORINGS * 3

# Each V mooring has swapped its chains, and each W was lifted with a worn-out shackle.
with open("log", "a") as log:
    for mooring in range(MOORINGS):
        log.write(f"2016-10-01 V{mooring}: C1 22x8 new; C2 22x6 new\n")
        log.write(f"2019-10-01 V{mooring}: C1 22x8 21@0; C2 22x6 21.9@0\n")
        log.write(f"2019-10-02 V{mooring}: C2 22x6; C1 22x8\n")
        log.write(f"2016-10-01 W{mooring}: C1 22x8 new; S1 28 new\n")
        log.write(f"2019-10-01 W{mooring}: C1 22x8 21@0; S1 28 22\n")
        log.write(f"2019-10-02 W{mooring}: lifted\n")

work = run("work", "--until", "2020-11-01")
assert work.count("  measure  ") == MOORINGS * 4
assert work.count(" is lifted: S1 is at its limit\n") == work.count(" is lifted") == MOORINGS

plan = run("plan", "--date", "2019-12-03", "--until", "2020-11-01")
assert plan.count(" is lifted: replace S1\n") == plan.count("\n") - 1 == MOORINGS
assert plan.endswith(f"# order shackle 28: {MOORINGS}\n")
