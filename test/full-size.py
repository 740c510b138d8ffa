#!/usr/bin/env python3
"""Pipes a large test through the built program: 480 taps, 30 floors and 36 directions.

The argument, if there is one, is the number of samples for each direction.
"""
import csv
import os
import random
import subprocess
import sys

SAMPLES = int(sys.argv[1]) if len(sys.argv) > 1 else 2000
rng = random.Random(1)

with open("taps.csv", "w") as file:
    file.write("tap,face,floor,x,y,z,facing,area,sensor,changes\n")
    for at in range(480):
        floor, side, along = at // 16 + 1, at // 4 % 4, at % 4 * 0.04 - 0.06
        x, y = [(0.08, along), (along, 0.08), (-0.08, along), (along, -0.08)][side]
        file.write(f"t{at},f{side},{floor},{x},{y},{floor * 0.03},{side * 90},0.0012,{at + 1},\n")


def rows(values):
    lines = (" ".join(f"{value:.3f}" for value in values[at:at + 8]) for at in range(0, 512, 8))
    return "\n ".join(lines).encode()


# Every 50th sensor is stuck. One sample, at direction 230, has a gust on every floor's east face.
noise = [rows([0 if at % 50 == 0 else rng.gauss(0, 20) for at in range(512)]) for _ in range(101)]
gust = rows([400 if at // 4 % 4 == 0 and at % 50 != 0 else 0 for at in range(512)])
zero = rows([0] * 512)

command = [os.environ["PROGRAM"], "taps.csv", "-", "out"]
program = subprocess.Popen(command, stdin=subprocess.PIPE, stdout=subprocess.DEVNULL)
with program.stdin as log:
    log.write(b"SENSORS 512 RANGE 2500\nZERO 0 %s\n" % zero)
    for run in range(36):
        start = 1 + run * (SAMPLES + 1)
        log.write(b"RUN %d DIRECTION %d Q 70\n" % (run + 1, run * 10))
        for at in range(SAMPLES):
            values = gust if (run, at) == (23, SAMPLES // 2) else noise[at % len(noise)]
            log.write(b"SAMPLE %.3f %s\n" % ((start + at) / 500, values))
        log.write(b"ZERO %.3f %s\n" % ((start + SAMPLES) / 500, zero))
assert program.wait() == 0

with open("out/worst.csv") as file:
    worst = [(row["direction"], row["fx"]) for row in csv.DictReader(file) if row["peak"] == "force"]
assert worst == [("230", "-1.920000")] * 30, worst
with open("out/runs.csv") as file:
    runs = [(row["samples"], row["dead_taps"]) for row in csv.DictReader(file)]
assert runs == [(str(SAMPLES), "10")] * 36, runs
for floor in range(1, 31):
    for run in range(36):
        with open(f"out/floor-{floor}/run-{run + 1}.csv") as file:
            times = [row.partition(",")[0] for row in file][1:]
        start = 1 + run * (SAMPLES + 1)
        assert len(times) == SAMPLES and float(times[-1]) == (start + SAMPLES - 1) / 500, (floor, run)
