#!/usr/bin/env python3
"""Checks the built program against a made-up tower whose true pressures are known.

The log is the truth with drift, tubing changes, dead taps and damaged samples added. The expected
loads come straight from the truth, so nothing here reads a log or corrects drift. The log is
reduced onto the tap table's floors, onto real ones that cut across the taps' walls, and with a reach.
"""
import csv
import math
import os
import random
import subprocess
from collections import defaultdict
from decimal import Decimal

SENSORS = 100
FLOORS = range(1, 7)
RUNS = range(1, 9)
SAMPLES = 120
TARGET_Q = 80
rng = random.Random(2027)

PEAKS = "force fx_max fx_min fy_max fy_min mz_max mz_min".split()
TOTAL_PEAKS = PEAKS + "moment mx_max mx_min my_max my_min".split()

# The lowest and the highest real floors have no wall, and one holds whole walls.
SLABS = [-0.02, 0.01, 0.04, 0.0825, 0.09, 0.1, 0.23, 0.26, 0.31, 0.36, 0.4]
REAL_FLOORS = dict(zip([-2, 0, 1, 2, 3, 9, 10, 12, 14, 100], zip(SLABS, SLABS[1:])))


def make_taps():
    """Four taps on each side of each floor, of a square tower that's turned by 20 degrees."""
    taps = []
    for face, facing in [("a", 20), ("b", 110), ("c", 200), ("d", 290)]:
        nx, ny = math.cos(math.radians(facing)), math.sin(math.radians(facing))
        for floor in FLOORS:
            for place, along in enumerate([-0.075, -0.02, 0.03, 0.07]):
                x, y = round(0.1 * nx - along * ny, 5), round(0.1 * ny + along * nx, 5)
                area = Decimal(rng.randrange(2_000_000, 4_000_000)).scaleb(-9)
                taps.append(dict(tap=f"{face}{floor}.{place}", face=face, floor=floor, x=x, y=y,
                                 z=round(floor * 0.055, 5), facing=facing, area=area, changes="",
                                 bottom=round(floor * 0.055 - 0.0275 - place * 0.003, 5),
                                 top=round(floor * 0.055 + 0.0275 - place * 0.003, 5)))
    for tap, sensor in zip(taps, rng.sample(range(1, SENSORS + 1), len(taps))):
        tap["sensor"] = sensor
    return taps


def position(tap):
    return tap["x"], tap["y"], tap["z"]


def cover(tap, taps, dead, reach=math.inf):
    """Returns the fraction of this tap's area that each working tap stands for."""
    if tap["tap"] not in dead:
        return {tap["tap"]: 1}
    gaps = {other["tap"]: math.dist(position(tap), position(other)) for other in taps
            if other["face"] == tap["face"] and other["tap"] not in dead}
    weights = {name: 1 / gap for name, gap in gaps.items()
               if gap <= 1.5 * min(gaps.values()) and gap <= reach}
    return {name: weight / sum(weights.values()) for name, weight in weights.items()}


def wall_force(tap, areas, truth, q):
    push = -sum(truth[name] * area for name, area in areas[tap["tap"]].items()) * TARGET_Q / q
    return [push * part(math.radians(tap["facing"])) for part in (math.cos, math.sin)]


def floor_load(floor, forces):
    fx = fy = mz = 0
    for tap, (x, y) in forces:
        if tap["floor"] == floor:
            fx, fy, mz = fx + x, fy + y, mz + tap["x"] * y - tap["y"] * x
    return dict(force=math.hypot(fx, fy), fx=fx, fy=fy, mz=mz)


def load_between(bottom, top, forces):
    """The load on all the wall between two heights, and its overturning about the lower."""
    fx = fy = mz = mx = my = 0
    for tap, force in forces:
        low, high = max(bottom, tap["bottom"]), min(top, tap["top"])
        if low < high:
            x, y = (part * (high - low) / (tap["top"] - tap["bottom"]) for part in force)
            h = (low + high) / 2 - bottom
            fx, fy, mz = fx + x, fy + y, mz + tap["x"] * y - tap["y"] * x
            mx, my = mx - h * y, my + h * x
    return dict(force=math.hypot(fx, fy), fx=fx, fy=fy, mz=mz, moment=math.hypot(mx, my), mx=mx, my=my)


def wrapped(keyword, time, values):
    width = rng.choice([7, 8, 16])
    rows = (" ".join(f"{value:.6f}" for value in values[at:at + width])
            for at in range(0, len(values), width))
    return f"{keyword} {time} " + "\n  ".join(rows) + "\n"


def read_rows(name, folder="out"):
    with open(f"{folder}/{name}") as file:
        return list(csv.DictReader(file))


def check_load(row, load):
    assert float(row["time"]) == load["time"], (row, load)
    for part in ("force", "fx", "fy", "mz") + (("moment", "mx", "my") if "moment" in row else ()):
        assert abs(float(row[part]) - load[part]) < 1e-6, (row, load)


def worst_instant(peak, records):
    part, _, end = peak.partition("_")
    return (min if end == "min" else max)(records, key=lambda each: round(each[part], 6))


def check_peaks(rows, records, peaks=PEAKS):
    """Each row has to be the extreme instant among these runs' records."""
    assert [row["peak"] for row in rows] == peaks
    for row in rows:
        load = worst_instant(row["peak"], records)
        assert (int(row["run"]), float(row["direction"])) == (load["run"], 22.5 * load["run"]), row
        check_load(row, load)


def run_tunnel(taps):
    """Returns the log, each instant's true pressures, each run's dead taps and the damaged samples' count."""
    piped = {tap["tap"]: tap["sensor"] for tap in taps}
    log, truths, faults, damaged = [f"SENSORS {SENSORS} RANGE 1000\n"], [], {}, 0
    time, offsets = 0, [rng.uniform(-30, 30) for _ in range(SENSORS)]
    log.append(wrapped("ZERO", time, offsets))
    for run in RUNS:
        if run % 2 == 1:  # Two runs share each pair of zeros.
            zero_time, rates = time, [rng.uniform(-0.02, 0.02) for _ in range(SENSORS)]
        moved = rng.sample(taps, 5)
        sensors = [piped[tap["tap"]] for tap in moved[1:4] + moved[:1]] + ["off"]
        for tap, sensor in zip(moved, sensors):
            piped[tap["tap"]] = sensor
            tap["changes"] += f" {run}:{sensor}"

        dead = {name: "off" for name in piped if piped[name] == "off"}
        for name in rng.sample([name for name in piped if name not in dead], 3 * run):
            dead[name] = rng.choice(["flat", "out_of_range"])
        faults[run] = dead

        q = rng.randrange(60, 100)
        log.append(f"RUN {run} DIRECTION {22.5 * run} Q {q}\n")
        for sample in range(SAMPLES):
            time += 1
            truth = {tap["tap"]: q * rng.gauss(math.cos(math.radians(tap["facing"] - 22.5 * run)), 0.3)
                     for tap in taps}
            values = [offset + rate * (time - zero_time) for offset, rate in zip(offsets, rates)]
            for name, sensor in piped.items():
                if dead.get(name) == "flat" and sample >= SAMPLES // 3:
                    values[sensor - 1] += rng.gauss(25, 0.1)
                elif dead.get(name) == "out_of_range" and sample == 50:
                    values[sensor - 1] = 999999
                elif sensor != "off":
                    values[sensor - 1] += truth[name]
            log.append(wrapped("SAMPLE", time, values))
            truths.append((run, time, truth, q))
            if rng.random() < 0.03:
                damaged += 1
                log.append(wrapped("SAMPLE", time + 0.5, [900] * (SENSORS + rng.choice([-8, -1, 1]))))

        if run % 2 == 0:
            time += 1
            offsets = [offset + rate * (time - zero_time) for offset, rate in zip(offsets, rates)]
            log.append(wrapped("ZERO", time, offsets))
    return "".join(log), truths, faults, damaged


def true_forces(taps, truths, faults, reach=math.inf):
    """Returns each wall's force at each instant of the runs in `faults`."""
    areas = {run: {tap["tap"]: {name: part * float(tap["area"])
                                for name, part in cover(tap, taps, dead, reach).items()}
                   for tap in taps} for run, dead in faults.items()}
    return [(run, time, [(tap, wall_force(tap, areas[run], truth, q)) for tap in taps])
            for run, time, truth, q in truths if run in faults]


def true_records(floors, instants, load_on):
    records = defaultdict(list)
    for run, time, forces in instants:
        for floor in floors:
            records[floor, run].append(dict(load_on(floor, forces), time=time, run=run))
    return records


def check_record(rows, record):
    assert len(rows) == SAMPLES
    for row, load in zip(rows, record):
        check_load(row, load)


def check_peak_files(folder, prefix, floors, records, names):
    peaks, worst = read_rows(f"{prefix}peaks.csv", folder), read_rows(f"{prefix}worst.csv", folder)
    assert [int(row["floor"]) for row in worst] == [floor for floor in floors for _ in names]
    assert ([(int(row["floor"]), int(row["run"])) for row in peaks]
            == [(floor, run) for floor in floors for run in RUNS for _ in names])
    for floor in floors:
        for run in RUNS:
            check_peaks([row for row in peaks if (row["floor"], row["run"]) == (str(floor), str(run))],
                        records[floor, run], names)
        check_peaks([row for row in worst if row["floor"] == str(floor)],
                    [load for run in RUNS for load in records[floor, run]], names)


def check_own_loads(folder, floors, records):
    for (floor, run), record in records.items():
        check_record(read_rows(f"floor-{floor}/run-{run}.csv", folder), record)
    check_peak_files(folder, "", floors, records, PEAKS)


def check_real_floors(instants):
    own = true_records(REAL_FLOORS, instants,
                       lambda floor, forces: load_between(*REAL_FLOORS[floor], forces))
    totals = true_records(REAL_FLOORS, instants,
                          lambda floor, forces: load_between(REAL_FLOORS[floor][0], math.inf, forces))
    check_own_loads("real", REAL_FLOORS, own)
    check_peak_files("real", "total-", REAL_FLOORS, totals, TOTAL_PEAKS)

    lowest = min(REAL_FLOORS)
    for run in RUNS:
        base = read_rows(f"base/run-{run}.csv", "real")
        check_record(base, totals[lowest, run])

        # The saved floors add up to the saved base, with or without --floors, but for rounding.
        for folder, floors in [("real", REAL_FLOORS), ("out", FLOORS)]:
            saved = [read_rows(f"floor-{floor}/run-{run}.csv", folder) for floor in floors]
            for total, *loads in zip(base, *saved):
                for part in ("fx", "fy", "mz"):
                    gap = sum(Decimal(load[part]) for load in loads) - Decimal(total[part])
                    assert abs(gap) <= Decimal("0.0000005") * (len(floors) + 1), (total, loads)

    cases = read_rows("load-cases.csv", "real")
    assert ([(row["peak"], int(row["floor"])) for row in cases]
            == [(peak, floor) for peak in TOTAL_PEAKS for floor in REAL_FLOORS])
    for row in cases:
        peak = worst_instant(row["peak"], [total for run in RUNS for total in totals[lowest, run]])
        assert (int(row["run"]), float(row["direction"])) == (peak["run"], 22.5 * peak["run"]), row
        record = own[int(row["floor"]), peak["run"]]
        check_load(row, next(load for load in record if load["time"] == peak["time"]))


def check_covers(covers, taps, faults, reach=math.inf):
    for run, dead in faults.items():
        rows = [row for row in covers if row["run"] == str(run)]
        assert {row["tap"]: row["fault"] for row in rows} == dead
        for tap in taps:
            if tap["tap"] in dead:
                shares = {row["covered_by"]: Decimal(row["area"]) for row in rows
                          if row["tap"] == tap["tap"]}
                assert shares.keys() == cover(tap, taps, dead, reach).keys(), tap
                assert sum(shares.values()) == tap["area"], tap


def check_reach(command, log, taps, truths, faults, reach):
    """Returns how many runs were left out."""
    folder = f"reach-{reach}"
    result = subprocess.run(command + [folder, "--reach", str(reach)], input=log, text=True,
                            capture_output=True)
    kept, left_out = {}, []
    for run, dead in faults.items():
        stranded = [tap["tap"] for tap in taps if not cover(tap, taps, dead, reach)]
        if stranded:
            left_out.append(f"tap-reducer: run {run} (direction {22.5 * run:g}) left out: tap {stranded[0]} "
                            "is dead, and no working tap on its face is within reach")
        else:
            kept[run] = dead
    assert [notice for notice in result.stderr.splitlines() if "left out" in notice] == left_out
    assert (result.returncode, os.path.exists(folder)) == ((1, True) if kept else (2, False))
    if not kept:
        return len(left_out)

    assert [int(row["run"]) for row in read_rows("runs.csv", folder)] == list(kept)

    check_covers(read_rows("dead-taps.csv", folder), taps, kept, reach)
    records = true_records(FLOORS, true_forces(taps, truths, kept, reach), floor_load)
    for (floor, run), record in records.items():
        check_record(read_rows(f"floor-{floor}/run-{run}.csv", folder), record)
    return len(left_out)


def main():
    taps = make_taps()
    log, truths, faults, damaged = run_tunnel(taps)
    instants = true_forces(taps, truths, faults)
    with open("taps.csv", "w") as file:
        writer = csv.DictWriter(file, taps[0].keys())
        writer.writeheader()
        writer.writerows(taps)

    command = [os.environ["PROGRAM"], "--q", str(TARGET_Q), "--stretch", "40", "taps.csv", "-"]
    result = subprocess.run(command + ["out"], input=log, text=True, capture_output=True)
    assert result.returncode == 1, result.stderr
    notices = result.stderr.splitlines()
    assert sum("sample rejected" in notice for notice in notices) == damaged > 0
    saturated = [f"tap-reducer: run {run} (direction {22.5 * run:g}): "
                 f"tap {tap['tap']} saturated, so a peak may be missing"
                 for run in RUNS for tap in taps if faults[run].get(tap["tap"]) == "out_of_range"]
    assert [notice for notice in notices if "sample rejected" not in notice] == saturated != []

    check_own_loads("out", FLOORS, true_records(FLOORS, instants, floor_load))

    covers = read_rows("dead-taps.csv")
    check_covers(covers, taps, faults)

    with open("floors.csv", "w") as file:
        rows = [(floor, *span) for floor, span in REAL_FLOORS.items()]
        csv.writer(file).writerows([("floor", "bottom", "top")] + rng.sample(rows, len(rows)))

    real = subprocess.run(command + ["real", "--floors", "floors.csv"], input=log, text=True,
                          capture_output=True)
    assert (real.returncode, real.stderr) == (1, result.stderr), real.stderr
    assert read_rows("dead-taps.csv", "real") == covers
    check_real_floors(instants)

    # The first reach takes away the diagonal neighbors. The second strands a dead tap in every run.
    assert check_reach(command, log, taps, truths, faults, 0.06) == 0
    assert len(read_rows("dead-taps.csv", "reach-0.06")) < len(covers)
    assert check_reach(command, log, taps, truths, faults, 0.052) == len(RUNS)


main()
