#!/usr/bin/env python3
"""Audits the built program's files with a logger and physics of its own.

The sensors are ideal, so the true value at each count has a formula. It's found here by running
each circuit forward and bisecting, where the program runs it backward.
"""
import csv
import json
import math
import os
import random
import re
import subprocess


def thermistor_ohms(degrees):
    return 2500 * math.exp(3500 * (1 / (degrees + 273.15) - 1 / 293.15))


# Each sensor's header, the values that it was measured at, and its signal for a value.
SENSORS = {
    "ntc": ("degC,ntc_ohms", [-30, 0, 45, 100, 150], thermistor_ohms),
    "sender": ("bar,ohms", [0, 4, 10], lambda bar: 10.3 + 17.4 * bar),
    "wide": ("kPa,volts", [-327, 327], lambda kpa: 2.5 + kpa / 140),
    "loop": ("bar,milliamps", [0, 70, 250], lambda bar: 4.01 + bar * 0.064),
}

WIRINGS = [
    ("ntc", {"type": "pull_up", "ohms": 1000, "supply_volts": 5, "lead_ohms": 0.7}),
    ("ntc", {"type": "pull_down", "ohms": 680, "supply_volts": 3.3, "lead_ohms": 0}),
    ("sender", {"type": "pull_up", "ohms": 220, "supply_volts": 8, "lead_ohms": 1.1}),
    ("wide", {"type": "direct"}),
    ("wide", {"type": "divider", "top_ohms": 4700, "bottom_ohms": 10000}),
    ("wide", {"type": "amplifier", "gain": -1.3, "offset_volts": 5.7}),
    ("loop", {"type": "shunt", "ohms": 180}),
]


def pin_volts(circuit, signal):
    kind = circuit["type"]
    if kind in ("pull_up", "pull_down"):
        leg = signal + circuit["lead_ohms"]
        lower = leg if kind == "pull_up" else circuit["ohms"]
        return circuit["supply_volts"] * lower / (leg + circuit["ohms"])
    if kind == "divider":
        return signal * circuit["bottom_ohms"] / (circuit["top_ohms"] + circuit["bottom_ohms"])
    if kind == "amplifier":
        return signal * circuit["gain"] + circuit["offset_volts"]
    if kind == "shunt":
        return signal / 1000 * circuit["ohms"]
    return signal


def true_values(logger, channel):
    """Maps each count that should be in range to its true value."""
    _, measured, signal_of = SENSORS[channel["sensor"]]
    counts = 2 ** logger["adc_bits"]

    def count_of(value):
        return pin_volts(channel["circuit"], signal_of(value)) / logger["reference_volts"] * counts

    def value_of(count):
        below, above = ends
        for _ in range(34):
            middle = (below + above) / 2
            below, above = (middle, above) if count_of(middle) < count else (below, middle)
        return (below + above) / 2

    ends = sorted([measured[0], measured[-1]], key=count_of)
    first = max(math.ceil(count_of(ends[0])), 1)
    last = min(math.floor(count_of(ends[1])), counts - 2)
    return {count: value_of(count) for count in range(first, last + 1)}


def logger_readings(entries):
    """Maps each count that the table covers to what the logger shows."""
    readings = {}
    for (c0, v0), (c1, v1) in zip(entries, entries[1:]):
        assert 0 <= c0 < c1 < 2**16 and abs(v0) < 2**15 and abs(v1) < 2**15
        for count in range(c0, c1 + 1):
            product = (v1 - v0) * (count - c0)
            assert abs(product) < 2**31
            quotient = abs(product) // (c1 - c0)
            readings[count] = v0 + (quotient if product >= 0 else -quotient)
    return readings


def read_rows(path):
    with open(path) as file:
        return list(csv.DictReader(file))


def audit_car(name, car, printed):
    """Checks one car's files, and returns whether each of its channels misses."""
    tables = read_rows(f"out/{name}.tables.csv")
    faults = {row["channel"]: row for row in read_rows(f"out/{name}.faults.csv")}
    with open(f"out/{name}.errors.txt") as file:
        sheet = file.read()
    header, *lines = [re.split(r" {2,}", line) for line in sheet.split("\n\n")[1].splitlines()]
    sheet_rows = {cells[0]: dict(zip(header, cells)) for cells in lines}
    assert len(tables) <= car["logger"]["table_entries"]

    misses = []
    for channel in car["channels"]:
        key = channel["name"]
        rows = [row for row in tables if row["channel"] == key]
        readings = logger_readings([(int(row["count"]), int(row["value"])) for row in rows])
        truths = true_values(car["logger"], channel)
        assert readings.keys() == truths.keys(), key
        assert int(faults[key]["fault_below"]) == min(truths), key
        assert int(faults[key]["fault_above"]) == max(truths), key

        scale = 10 ** int(rows[0]["decimals"])
        errors = {count: abs(readings[count] / scale - truths[count]) for count in truths}
        reported = float(sheet_rows[key]["worst error"])
        assert abs(reported - max(errors.values())) < 1e-6, key
        assert abs(reported - errors[int(sheet_rows[key]["at count"])]) < 1e-6, key

        is_miss = reported > channel["accuracy"]
        assert sheet_rows[key]["result"] == ("MISS" if is_miss else "ok"), key
        assert (f"MISS {key}:" in sheet) == (f"MISS {key}:" in printed) == is_miss, key
        misses.append(is_miss)
    return misses


def make_car(name, rng, bits, reference_volts, entries):
    channels = [
        {
            "name": f"{name}-{i}",
            "sensor": sensor,
            "circuit": circuit,
            "decimals": 2 if bits == 16 else rng.choice([0, 1, 2]),
            "accuracy": rng.choice([0.03, 0.2, 0.75, 2]),
        }
        for i, (sensor, circuit) in enumerate(WIRINGS)
    ]
    logger = {"adc_bits": bits, "reference_volts": reference_volts, "table_entries": entries}
    return {"logger": logger, "channels": channels}


def write_team(cars):
    os.makedirs("team/sensors")
    os.makedirs("team/cars")
    for name, (header, measured, signal_of) in SENSORS.items():
        with open(f"team/sensors/{name}.csv", "w") as file:
            print(header, *(f"{value},{signal_of(value)}" for value in measured), sep="\n", file=file)
    for name, car in cars.items():
        with open(f"team/cars/{name}.json", "w") as file:
            json.dump(car, file)


def main():
    rng = random.Random(1)
    cars = {"widest": make_car("widest", rng, 16, 5, 256)}
    for i in range(20):
        bits, volts = rng.choice([6, 8, 10, 12]), rng.choice([3.3, 4.096, 5])
        cars[f"car{i}"] = make_car(f"car{i}", rng, bits, volts, rng.choice([14, 24, 48, 200]))
    write_team(cars)

    run = subprocess.run([os.environ["PROGRAM"], "team", "out"], capture_output=True, text=True)
    assert (run.returncode, run.stderr) == (1, ""), run
    misses = [miss for name, car in cars.items() for miss in audit_car(name, car, run.stdout)]
    assert True in misses and False in misses


main()
