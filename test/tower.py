#!/usr/bin/env python3
"""Checks the built program against a made-up tower whose true pressures are known.

The log is the truth with drift, tubing changes, dead taps and damaged samples added. The expected
loads come straight from the truth, so nothing here reads a log or corrects drift.
"""
import csv
import math
import os
import random
import subprocess
from collections import defaultdict
from decimal import Decimal

SENSORS = 100
FLOORS = range(1, 7)
RUNS = range(1, 9)
SAMPLES = 120
TARGET_Q = 80
rng = random.Random(2027)


def make_taps():
    """Four taps on each side of each floor, of a square tower that's turned by 20 degrees."""
    taps = []
    for face, facing in [("a", 20), ("b", 110), ("c", 200), ("d", 290)]:
        nx, ny = math.cos(math.radians(facing)), math.sin(math.radians(facing))
        for floor in FLOORS:
            for place, along in enumerate([-0.075, -0.02, 0.03, 0.07]):
                x, y = round(0.1 * nx - along * ny, 5), round(0.1 * ny + along * nx, 5)
                area = Decimal(rng.randrange(2_000_000, 4_000_000)).scaleb(-9)
                taps.append(dict(tap=f"{face}{floor}.{place}", face=face, floor=floor, x=x, y=y,
                                 z=round(floor * 0.055, 5), facing=facing, area=area, changes=""))
    for tap, sensor in zip(taps, rng.sample(range(1, SENSORS + 1), len(taps))):
        tap["sensor"] = sensor
    return taps


def position(tap):
    return tap["x"], tap["y"], tap["z"]


def cover(tap, taps, dead):
    """Returns the fraction of this tap's area that each working tap stands for."""
    if tap["tap"] not in dead:
        return {tap["tap"]: 1}
    gaps = {other["tap"]: math.dist(position(tap), position(other)) for other in taps
            if other["face"] == tap["face"] and other["tap"] not in dead}
    weights = {name: 1 / gap for name, gap in gaps.items() if gap <= 1.5 * min(gaps.values())}
    return {name: weight / sum(weights.values()) for name, weight in weights.items()}


def floor_load(floor, taps, areas, truth, q):
    fx = fy = mz = 0
    for tap in taps:
        if tap["floor"] == floor:
            push = -sum(truth[name] * area for name, area in areas[tap["tap"]].items()) * TARGET_Q / q
            x, y = (push * part(math.radians(tap["facing"])) for part in (math.cos, math.sin))
            fx, fy, mz = fx + x, fy + y, mz + tap["x"] * y - tap["y"] * x
    return dict(force=math.hypot(fx, fy), fx=fx, fy=fy, mz=mz)


def wrapped(keyword, time, values):
    width = rng.choice([7, 8, 16])
    rows = (" ".join(f"{value:.6f}" for value in values[at:at + width])
            for at in range(0, len(values), width))
    return f"{keyword} {time} " + "\n  ".join(rows) + "\n"


def read_rows(name):
    with open(f"out/{name}") as file:
        return list(csv.DictReader(file))


def check_load(row, load):
    assert float(row["time"]) == load["time"], (row, load)
    for part in ("force", "fx", "fy", "mz"):
        assert abs(float(row[part]) - load[part]) < 1e-6, (row, load)


def check_peaks(rows, records):
    """Each row has to be the extreme instant among these runs' records."""
    assert [row["peak"] for row in rows] == "force fx_max fx_min fy_max fy_min mz_max mz_min".split()
    for row in rows:
        part, _, end = row["peak"].partition("_")
        load = (min if end == "min" else max)(records, key=lambda each: each[part])
        assert (int(row["run"]), float(row["direction"])) == (load["run"], 22.5 * load["run"]), row
        check_load(row, load)


def run_tunnel(taps):
    """Returns the log, the true records, each run's dead taps and the count of damaged samples."""
    piped = {tap["tap"]: tap["sensor"] for tap in taps}
    log, records, faults, damaged = [f"SENSORS {SENSORS} RANGE 1000\n"], defaultdict(list), {}, 0
    time, offsets = 0, [rng.uniform(-30, 30) for _ in range(SENSORS)]
    log.append(wrapped("ZERO", time, offsets))
    for run in RUNS:
        if run % 2 == 1:  # Two runs share each pair of zeros.
            zero_time, rates = time, [rng.uniform(-0.02, 0.02) for _ in range(SENSORS)]
        moved = rng.sample(taps, 5)
        sensors = [piped[tap["tap"]] for tap in moved[1:4] + moved[:1]] + ["off"]
        for tap, sensor in zip(moved, sensors):
            piped[tap["tap"]] = sensor
            tap["changes"] += f" {run}:{sensor}"

        dead = {name: "off" for name in piped if piped[name] == "off"}
        for name in rng.sample([name for name in piped if name not in dead], 3 * run):
            dead[name] = rng.choice(["flat", "out_of_range"])
        faults[run] = dead
        areas = {tap["tap"]: {name: part * float(tap["area"])
                              for name, part in cover(tap, taps, dead).items()} for tap in taps}

        q = rng.randrange(60, 100)
        log.append(f"RUN {run} DIRECTION {22.5 * run} Q {q}\n")
        for sample in range(SAMPLES):
            time += 1
            truth = {tap["tap"]: q * rng.gauss(math.cos(math.radians(tap["facing"] - 22.5 * run)), 0.3)
                     for tap in taps}
            values = [offset + rate * (time - zero_time) for offset, rate in zip(offsets, rates)]
            for name, sensor in piped.items():
                if dead.get(name) == "flat" and sample >= SAMPLES // 3:
                    values[sensor - 1] += rng.gauss(25, 0.1)
                elif dead.get(name) == "out_of_range" and sample == 50:
                    values[sensor - 1] = 999999
                elif sensor != "off":
                    values[sensor - 1] += truth[name]
            log.append(wrapped("SAMPLE", time, values))
            for floor in FLOORS:
                load = floor_load(floor, taps, areas, truth, q)
                records[floor, run].append(dict(load, time=time, run=run))
            if rng.random() < 0.03:
                damaged += 1
                log.append(wrapped("SAMPLE", time + 0.5, [900] * (SENSORS + rng.choice([-8, -1, 1]))))

        if run % 2 == 0:
            time += 1
            offsets = [offset + rate * (time - zero_time) for offset, rate in zip(offsets, rates)]
            log.append(wrapped("ZERO", time, offsets))
    return "".join(log), records, faults, damaged


def main():
    taps = make_taps()
    log, records, faults, damaged = run_tunnel(taps)
    with open("taps.csv", "w") as file:
        writer = csv.DictWriter(file, taps[0].keys())
        writer.writeheader()
        writer.writerows(taps)

    command = [os.environ["PROGRAM"], "--q", str(TARGET_Q), "--stretch", "40", "taps.csv", "-", "out"]
    result = subprocess.run(command, input=log, text=True, capture_output=True)
    assert result.returncode == 1, result.stderr
    notices = result.stderr.splitlines()
    assert sum("sample rejected" in notice for notice in notices) == damaged > 0
    saturated = [f"tap-reducer: run {run} (direction {22.5 * run:g}): "
                 f"tap {tap['tap']} saturated, so a peak may be missing"
                 for run in RUNS for tap in taps if faults[run].get(tap["tap"]) == "out_of_range"]
    assert [notice for notice in notices if "sample rejected" not in notice] == saturated != []

    peaks, worst, covers = read_rows("peaks.csv"), read_rows("worst.csv"), read_rows("dead-taps.csv")
    for floor in FLOORS:
        for run in RUNS:
            rows = read_rows(f"floor-{floor}/run-{run}.csv")
            assert len(rows) == SAMPLES
            for row, load in zip(rows, records[floor, run]):
                check_load(row, load)
            check_peaks([row for row in peaks if (row["floor"], row["run"]) == (str(floor), str(run))],
                        records[floor, run])
        check_peaks([row for row in worst if row["floor"] == str(floor)],
                    [load for run in RUNS for load in records[floor, run]])

    for run, dead in faults.items():
        rows = [row for row in covers if row["run"] == str(run)]
        assert {row["tap"]: row["fault"] for row in rows} == dead
        for tap in taps:
            if tap["tap"] in dead:
                shares = {row["covered_by"]: Decimal(row["area"]) for row in rows
                          if row["tap"] == tap["tap"]}
                assert shares.keys() == cover(tap, taps, dead).keys(), tap
                assert sum(shares.values()) == tap["area"], tap


main()
