#!/usr/bin/env python3
"""Pipes a large test through the built program: 480 taps, 30 floors and 36 directions.
Then does so again, onto 60 real floors, and once more with a reach.

The argument, if there is one, is the number of samples for each direction.
"""
import csv
import os
import random
import subprocess
import sys

SAMPLES = int(sys.argv[1]) if len(sys.argv) > 1 else 2000
rng = random.Random(1)

with open("taps.csv", "w") as file:
    file.write("tap,face,floor,x,y,z,facing,area,sensor,changes,bottom,top\n")
    for at in range(480):
        floor, side, along = at // 16 + 1, at // 4 % 4, at % 4 * 0.04 - 0.06
        x, y = [(0.08, along), (along, 0.08), (-0.08, along), (along, -0.08)][side]
        file.write(f"t{at},f{side},{floor},{x},{y},{floor * 0.03},{side * 90},0.0012,{at + 1},,"
                   f"{(floor - 1) * 0.03},{floor * 0.03}\n")
with open("floors.csv", "w") as file:
    file.write("floor,bottom,top\n")
    file.writelines(f"{floor},{(floor - 1) * 0.015},{floor * 0.015}\n" for floor in range(1, 61))


def rows(values):
    lines = (" ".join(f"{value:.3f}" for value in values[at:at + 8]) for at in range(0, 512, 8))
    return "\n ".join(lines).encode()


# Every 50th sensor is stuck. One sample, at direction 230, has a gust on every floor's east face.
noise = [rows([0 if at % 50 == 0 else rng.gauss(0, 20) for at in range(512)]) for _ in range(101)]
gust = rows([400 if at // 4 % 4 == 0 and at % 50 != 0 else 0 for at in range(512)])
zero = rows([0] * 512)

# The sensors that have no tap feel the wind too, unless they're stuck.
spares = ", ".join(str(at + 1) for at in range(480, 512) if at % 50 != 0)


def reduce_to(out, *options):
    command = [os.environ["PROGRAM"], "taps.csv", "-", out, *options]
    program = subprocess.Popen(command, stdin=subprocess.PIPE, stdout=subprocess.DEVNULL)
    with program.stdin as log:
        log.write(b"SENSORS 512 RANGE 2500\nZERO 0 %s\n" % zero)
        for run in range(36):
            start = 1 + run * (SAMPLES + 1)
            log.write(b"RUN %d DIRECTION %d Q 70\n" % (run + 1, run * 10))
            for at in range(SAMPLES):
                values = gust if (run, at) == (23, SAMPLES // 2) else noise[at % len(noise)]
                log.write(b"SAMPLE %.3f %s\n" % ((start + at) / 500, values))
            log.write(b"ZERO %.3f %s\n" % ((start + SAMPLES) / 500, zero))
    assert program.wait() == 1
    with open(f"{out}/notices.txt") as file:
        assert file.read() == f"no tap is ever on sensors {spares}, which worked: the table may lack a row\n"
    with open(f"{out}/runs.csv") as file:
        runs = [(row["samples"], row["dead_taps"]) for row in csv.DictReader(file)]
    assert runs == [(str(SAMPLES), "10")] * 36, runs


def at_peak(name, peak, column):
    with open(name) as file:
        return [(row["direction"], row[column]) for row in csv.DictReader(file) if row["peak"] == peak]


def check_records_are_whole(folder):
    for run in range(36):
        with open(f"{folder}/run-{run + 1}.csv") as file:
            times = [row.partition(",")[0] for row in file][1:]
        start = 1 + run * (SAMPLES + 1)
        assert len(times) == SAMPLES and float(times[-1]) == (start + SAMPLES - 1) / 500, (folder, run)


reduce_to("out")
assert at_peak("out/worst.csv", "force", "fx") == [("230", "-1.920000")] * 30
for floor in range(1, 31):
    check_records_are_whole(f"out/floor-{floor}")

# Each real floor takes half of a ring, so the gust on the top n acts n x 0.0075 m above their bottom.
reduce_to("real", "--floors", "floors.csv")
assert at_peak("real/worst.csv", "force", "fx") == [("230", "-0.960000")] * 60
assert at_peak("real/load-cases.csv", "moment", "fx") == [("230", "-0.960000")] * 60
assert (at_peak("real/total-worst.csv", "moment", "my")
        == [("230", f"{-0.96 * n * n * 0.0075:.6f}") for n in range(60, 0, -1)])
for folder in ["base"] + [f"floor-{floor}" for floor in range(1, 61)]:
    check_records_are_whole(f"real/{folder}")

# Rings are 0.03 m apart, so each dead tap keeps just the taps above and below it, and t0 is lowest.
reduce_to("near", "--reach", "0.03")
assert at_peak("near/worst.csv", "force", "fx") == [("230", "-1.920000")] * 30
with open("near/dead-taps.csv") as file:
    covers = [(row["tap"], row["covered_by"]) for row in csv.DictReader(file)]
assert covers == [(f"t{at}", f"t{other}") for at in range(0, 480, 50)
                  for other in (at - 16, at + 16) if other >= 0] * 36, covers
