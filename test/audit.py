#!/usr/bin/env python3
"""Audits the built program's files with a logger and physics of its own.

The sensors are ideal, so the true value at each count has a formula. It's found here by running
each circuit forward and bisecting, where the program runs it backward. A sensor that bends is only
known at its measurements, so between those it's read from a spline, which is also our own.
A noisy bench is fitted here in exact fractions, by the normal equations.
"""
import bisect
import csv
import json
import math
import os
import random
import re
import subprocess
from fractions import Fraction


def thermistor_ohms(degrees):
    return 2500 * math.exp(3500 * (1 / (degrees + 273.15) - 1 / 293.15))


def bent_thermistor_ohms(degrees):
    return thermistor_ohms(degrees) * math.exp(-2e5 * (1 / (degrees + 273.15) - 1 / 293.15) ** 2)


def pt200_ohms(degrees):
    return 200 * (1 + 3.9083e-3 * degrees - 5.775e-7 * degrees**2)


# Each sensor's header, the values that it was measured at, and its signal for a value.
SENSORS = {
    "ntc": ("degC,ntc_ohms", [-30, 0, 45, 100, 150], thermistor_ohms),
    "sender": ("bar,ohms", [0, 4, 10], lambda bar: 10.3 + 17.4 * bar),
    "wide": ("kPa,volts", [-327, 327], lambda kpa: 2.5 + kpa / 140),
    "loop": ("bar,milliamps", [0, 70, 250], lambda bar: 4.01 + bar * 0.064),
    "bent-ntc": ("degC,ntc_ohms", [-30, -20, 15, 30, 85, 150], bent_thermistor_ohms),
    "pt200": ("degC,ohms", [-20, 50, 300, 420, 1000], pt200_ohms),
    "boost": ("bar,volts", [0, 0.2, 0.9, 1.2, 2.3, 3], lambda bar: 4.6 - 1.9 * bar + bar**2 / 6),
}

# The sensors that bend on the spline's axes, and how far the spline may stray from their physics.
# Straight lines between the measurements would stray about four times as far, or more.
BENT = {"bent-ntc": 0.1, "pt200": 4, "boost": 0.006}

WIRINGS = [
    ("ntc", {"type": "pull_up", "ohms": 1000, "supply_volts": 5, "lead_ohms": 0.7}),
    ("ntc", {"type": "pull_down", "ohms": 680, "supply_volts": 3.3, "lead_ohms": 0}),
    ("sender", {"type": "pull_up", "ohms": 220, "supply_volts": 8, "lead_ohms": 1.1}),
    ("wide", {"type": "direct"}),
    ("wide", {"type": "divider", "top_ohms": 4700, "bottom_ohms": 10000}),
    ("wide", {"type": "amplifier", "gain": -1.3, "offset_volts": 5.7}),
    ("loop", {"type": "shunt", "ohms": 180}),
]

BENT_WIRINGS = [
    ("bent-ntc", {"type": "pull_up", "ohms": 1000, "supply_volts": 5, "lead_ohms": 0.7}),
    ("pt200", {"type": "pull_down", "ohms": 470, "supply_volts": 5, "lead_ohms": 0.3}),
    ("boost", {"type": "direct"}),
    ("boost", {"type": "divider", "top_ohms": 4700, "bottom_ohms": 10000}),
]


# Each noisy bench's ideal sensor, its noise in the sensor's unit, and the fits that it's used with.
# With none, only the signal is noisy, so that the values repeat.
NOISY = {
    "noisy-ntc": ("bent-ntc", 0.05, ["line", "quadratic", "cubic"]),
    "noisy-pt200": ("pt200", 0.3, ["quadratic", "cubic"]),
    "noisy-boost": ("boost", 0.002, ["line", "cubic"]),
    "repeated-ntc": ("bent-ntc", 0.1, [None]),
    "repeated-boost": ("boost", 0.003, [None]),
}


def make_benches(rng):
    """Maps each sensor to its header and its rows, which are a value and a signal."""
    benches = {
        name: (header, [(value, signal_of(value)) for value in measured])
        for name, (header, measured, signal_of) in SENSORS.items()
    }
    for name, (ideal, noise, fits) in NOISY.items():
        header, measured, signal_of = SENSORS[ideal]
        value_noise = 0 if fits == [None] else noise
        rows = [
            (value + rng.gauss(0, value_noise), signal_of(value + rng.gauss(0, noise)))
            for value in measured
            for _ in range(rng.randint(2, 5))
        ]
        rng.shuffle(rows)
        benches[name] = (header, rows)
    return benches


BENCHES = make_benches(random.Random(2))


def pin_volts(circuit, signal):
    kind = circuit["type"]
    if kind in ("pull_up", "pull_down"):
        leg = signal + circuit["lead_ohms"]
        lower = leg if kind == "pull_up" else circuit["ohms"]
        return circuit["supply_volts"] * lower / (leg + circuit["ohms"])
    if kind == "divider":
        return signal * circuit["bottom_ohms"] / (circuit["top_ohms"] + circuit["bottom_ohms"])
    if kind == "amplifier":
        return signal * circuit["gain"] + circuit["offset_volts"]
    if kind == "shunt":
        return signal / 1000 * circuit["ohms"]
    return signal


def monotone_cubic(points):
    """Returns Fritsch and Butland's curve through points that keep rising or keep falling."""
    xs, ys = zip(*sorted(points))

    def secant(i, j):
        return (ys[j] - ys[i]) / (xs[j] - xs[i])

    def inner_slope(i):
        alpha = (1 + (xs[i + 1] - xs[i]) / (xs[i + 1] - xs[i - 1])) / 3
        return 1 / (alpha / secant(i - 1, i) + (1 - alpha) / secant(i, i + 1))

    def end_slope(a, b, c):
        slope = secant(a, b) + secant(a, c) - secant(b, c)
        return slope if slope * secant(a, b) > 0 else 0

    slopes = [end_slope(0, 1, 2), *map(inner_slope, range(1, len(xs) - 1)), end_slope(-1, -2, -3)]

    def at(x):
        i = bisect.bisect(xs, x, 1, len(xs) - 1) - 1
        width = xs[i + 1] - xs[i]
        t = (x - xs[i]) / width
        left = (1 + 2 * t) * ys[i] + t * width * slopes[i]
        right = (3 - 2 * t) * ys[i + 1] - (1 - t) * width * slopes[i + 1]
        return (1 - t) ** 2 * left + t**2 * right

    return at


def least_squares(points, degree):
    """Returns the polynomial of that degree that's closest to the points."""
    exact = [(Fraction(x), Fraction(y)) for x, y in points]
    powers = range(degree + 1)
    rows = [
        [sum(x ** (i + j) for x, _ in exact) for j in powers] + [sum(y * x**i for x, y in exact)]
        for i in powers
    ]
    for i in powers:
        pivot = [cell / rows[i][i] for cell in rows[i]]
        rows = [[cell - row[i] * by for cell, by in zip(row, pivot)] for row in rows]
        rows[i] = pivot
    weights = [float(row[-1]) for row in rows]
    return lambda x: sum(weight * x**i for i, weight in enumerate(weights))


def law_from_bench(channel):
    """Returns the function from a signal to a value that a channel's bench gives, and its ends."""
    header, rows = BENCHES[channel["sensor"]]
    is_ntc = header == "degC,ntc_ohms"
    points = [(signal, value) for value, signal in rows]
    if is_ntc:
        points = [(math.log(ohms), 1 / (degrees + 273.15)) for ohms, degrees in points]
    if "fit" in channel:
        curve = least_squares(points, {"line": 1, "quadratic": 2, "cubic": 3}[channel["fit"]])
    else:
        repeats = {level: [x for x, y in points if y == level] for _, level in points}
        points = [(sum(xs) / len(xs), level) for level, xs in repeats.items()]
        curve = monotone_cubic(points)
    ends = [min(points)[0], max(points)[0]]
    if is_ntc:
        return lambda ohms: 1 / curve(math.log(ohms)) - 273.15, [math.exp(end) for end in ends]
    return curve, ends


def true_scatter(channel):
    """Returns a channel's scatter in millionths, and its line as the sheet gives it."""
    if channel["sensor"] not in NOISY:
        return 0, "-"
    law, (low, high) = law_from_bench(channel)
    header, rows = BENCHES[channel["sensor"]]

    def counted(signal):
        """A repeat beyond an end lies as far inside it, but no farther than the other end."""
        end = min(max(signal, low), high)
        inside = end * end / signal if header == "degC,ntc_ohms" else 2 * end - signal
        return min(max(inside, low), high)

    differences = {
        line: round(abs(value - law(counted(signal))) * 1e6)
        for line, (value, signal) in enumerate(rows, 2)
    }
    line = max(differences, key=differences.get)
    return differences[line], str(line)


def at_each_count(logger, circuit, signal_of, ends):
    """Maps each count that should be in range to the input between these ends that gives it."""
    counts = 2 ** logger["adc_bits"]

    def count_of(value):
        return pin_volts(circuit, signal_of(value)) / logger["reference_volts"] * counts

    def value_of(count):
        below, above = ends
        for _ in range(44):
            middle = (below + above) / 2
            below, above = (middle, above) if count_of(middle) < count else (below, middle)
        return (below + above) / 2

    ends = sorted(ends, key=count_of)
    first = max(math.ceil(count_of(ends[0])), 1)
    last = min(math.floor(count_of(ends[1])), counts - 2)
    return {count: value_of(count) for count in range(first, last + 1)}


def whole_curve(logger, channel):
    """Maps each count that the bench covers to its true value."""
    if channel["sensor"] in NOISY:
        law, ends = law_from_bench(channel)
        signals = at_each_count(logger, channel["circuit"], lambda signal: signal, ends)
        return {count: law(signal) for count, signal in signals.items()}

    _, measured, signal_of = SENSORS[channel["sensor"]]
    physics = at_each_count(logger, channel["circuit"], signal_of, [measured[0], measured[-1]])
    if channel["sensor"] not in BENT:
        return physics

    law, _ = law_from_bench(channel)
    curve = {count: law(signal_of(value)) for count, value in physics.items()}
    assert max(abs(curve[count] - physics[count]) for count in curve) < BENT[channel["sensor"]]
    return curve


def true_values(logger, channel):
    """Maps each count that should be in range to its true value."""
    curve = whole_curve(logger, channel)
    if "range" not in channel:
        return curve

    low, high = channel["range"]
    below = [count for count, value in curve.items() if round(value, 6) <= low]
    above = [count for count, value in curve.items() if round(value, 6) >= high]
    before, after = (below, above) if curve[min(curve)] < curve[max(curve)] else (above, below)
    first, last = max(before, default=min(curve)), min(after, default=max(curve))
    return {count: curve[count] for count in range(first, last + 1)}


def logger_readings(entries):
    """Maps each count that the table covers to what the logger shows."""
    readings = {}
    for (c0, v0), (c1, v1) in zip(entries, entries[1:]):
        assert 0 <= c0 < c1 < 2**16 and abs(v0) < 2**15 and abs(v1) < 2**15
        for count in range(c0, c1 + 1):
            product = (v1 - v0) * (count - c0)
            assert abs(product) < 2**31
            quotient = abs(product) // (c1 - c0)
            readings[count] = v0 + (quotient if product >= 0 else -quotient)
    return readings


def read_rows(path):
    with open(path) as file:
        return list(csv.DictReader(file))


def audit_remedy(channel, truths, allowance, entries, sheet):
    """Checks what the sheet says would cure a miss, and returns the entries that it asks for."""
    remedy = re.search(f"MISS {channel['name']}: .*; (.*)", sheet)[1]
    if allowance < 0:
        assert remedy == "the scatter alone is more than that"
        return None
    scale = 10 ** channel["decimals"]
    finest = max(abs(round(truth * scale) / scale - round(truth, 6)) for truth in truths.values())
    if round(finest * 1e6) > allowance:
        assert remedy == f"no table can meet that with decimals set to {channel['decimals']}"
        return None
    needs, has = map(int, re.fullmatch(r"needs (\d+) entries, and has (\d+)", remedy).groups())
    assert needs > has == entries
    return needs


def gap_lines(channel):
    """Returns the line that a channel should get for each wide gap in its bench."""
    header, rows = BENCHES[channel["sensor"]]
    measured = sorted({round(value, 6) for value, _ in rows})
    places, unit = channel["decimals"], header.split(",")[0]
    return [
        f"  GAP {channel['name']}: nothing measured from {low:.{places}f} to {high:.{places}f} {unit}"
        for low, high in zip(measured, measured[1:])
        if len(measured) > 2 and high - low > 0.55 * (measured[-1] - measured[0])
    ]


def audit_car(name, car, printed):
    """Checks one car's files, and returns whether each of its channels misses."""
    tables = read_rows(f"out/{name}.tables.csv")
    faults = {row["channel"]: row for row in read_rows(f"out/{name}.faults.csv")}
    with open(f"out/{name}.errors.txt") as file:
        sheet = file.read()
    header, *lines = [re.split(r" {2,}", line) for line in sheet.split("\n\n")[1].splitlines()]
    sheet_rows = {cells[0]: dict(zip(header, cells)) for cells in lines}
    assert len(tables) <= car["logger"]["table_entries"]

    misses, wanted, is_short = [], 0, False
    for channel in car["channels"]:
        key = channel["name"]
        rows = [row for row in tables if row["channel"] == key]
        readings = logger_readings([(int(row["count"]), int(row["value"])) for row in rows])
        truths = true_values(car["logger"], channel)
        assert readings.keys() == truths.keys(), key
        shown = list(readings.values())
        assert shown == sorted(shown, reverse=truths[min(truths)] > truths[max(truths)]), key
        assert int(faults[key]["fault_below"]) == min(truths), key
        assert int(faults[key]["fault_above"]) == max(truths), key
        assert sheet_rows[key]["counts"] == f"{min(truths)} to {max(truths)}", key

        scale = 10 ** int(rows[0]["decimals"])
        errors = {count: abs(readings[count] / scale - truths[count]) for count in truths}
        reported = float(sheet_rows[key]["worst error"])
        assert abs(reported - max(errors.values())) < 1e-6, key
        assert abs(reported - errors[int(sheet_rows[key]["at count"])]) < 1e-6, key

        scatter, line = true_scatter(channel)
        assert sheet_rows[key]["fit"] == channel.get("fit", "none"), key
        assert sheet_rows[key]["scatter"] == f"{scatter / 1e6:.6f}", key
        assert sheet_rows[key]["at line"] == line, key

        allowance = round(channel["accuracy"] * 1e6) - scatter
        is_miss = round(reported * 1e6) > allowance
        assert sheet_rows[key]["result"] == ("MISS" if is_miss else "ok"), key
        assert (f"MISS {key}:" in sheet) == (f"MISS {key}:" in printed) == is_miss, key
        misses.append(is_miss)
        needs = audit_remedy(channel, truths, allowance, len(rows), sheet) if is_miss else len(rows)
        wanted += needs or 2
        is_short |= is_miss and needs is not None
        if is_miss and needs is not None:
            assert needs - len(rows) > car["logger"]["table_entries"] - len(tables), key

    # Nothing goes short if the logger has room for all that the sheet asks for.
    assert not is_short or wanted > car["logger"]["table_entries"], name

    summary = sheet.split("\n\n")[0]
    gaps = [line for channel in car["channels"] for line in gap_lines(channel)]
    assert summary in printed and summary.splitlines()[1 + sum(misses) :] == gaps, name
    return misses


def make_channel(sensor, circuit, decimals, accuracy, fit=None):
    channel = {"sensor": sensor, "circuit": circuit, "decimals": decimals, "accuracy": accuracy}
    return {**channel, "fit": fit} if fit else channel


def straight_channels(rng, decimals=None):
    channels = []
    for sensor, circuit in WIRINGS:
        places = rng.choice([0, 1, 2]) if decimals is None else decimals
        channels.append(make_channel(sensor, circuit, places, rng.choice([0.03, 0.2, 0.75, 2])))
    return channels


def bent_channels(rng):
    """Each accuracy is from just under half a step to nine steps."""
    channels = []
    for sensor, circuit in BENT_WIRINGS:
        places = rng.choice([3, 4] if sensor == "boost" else [0, 1])
        accuracy = rng.choice([4, 6, 20, 90]) / 10 ** (places + 1)
        channels.append(make_channel(sensor, circuit, places, accuracy))
    return channels


def noisy_channels(rng):
    """Each accuracy is a multiple of its bench's noise."""
    channels = []
    for sensor, (ideal, noise, fits) in NOISY.items():
        circuit = rng.choice([circuit for each, circuit in BENT_WIRINGS if each == ideal])
        places = rng.choice([2, 3] if ideal == "boost" else [0, 1])
        accuracy = round(noise * rng.choice([1, 3, 4, 6, 60]), 6)
        fit = None if fits == [None] else rng.choice(fits)
        channels.append(make_channel(sensor, circuit, places, accuracy, fit))
    return channels


def make_car(channels, bits, entries, volts=5):
    logger = {"adc_bits": bits, "reference_volts": volts, "table_entries": entries}
    return {"logger": logger, "channels": channels}


def with_ranges(car, rng):
    """Gives most of the car's channels a range, somewhere within their curves."""
    for channel in car["channels"]:
        values = whole_curve(car["logger"], channel).values()
        ends = sorted(round(rng.uniform(min(values), max(values)), 6) for _ in range(2))
        if rng.random() < 0.75:
            channel["range"] = ends
    return car


def with_bench_ranges(car):
    """Gives each channel the range that it was measured over, which the logger has to cover."""
    for channel in car["channels"]:
        values = [round(value, 6) for value, _ in BENCHES[channel["sensor"]][1]]
        channel["range"] = [min(values), max(values)]
    return car


def make_cars(rng):
    """Maps each car's name to its description."""
    cars = {"widest": make_car(straight_channels(rng, decimals=2), 16, 256)}
    for i in range(20):
        bits, volts = rng.choice([6, 8, 10, 12]), rng.choice([3.3, 4.096, 5])
        entries = rng.choice([14, 24, 48, 200])
        cars[f"car{i}"] = make_car(straight_channels(rng), bits, entries, volts)
    for i in range(12):
        bits, entries = rng.choice([8, 10, 12]), rng.choice([8, 40, 120, 400])
        cars[f"bent{i}"] = make_car(bent_channels(rng), bits, entries)
    for i in range(12):
        bits, entries = rng.choice([8, 10, 12]), rng.choice([10, 30, 120])
        cars[f"noisy{i}"] = make_car(noisy_channels(rng), bits, entries, rng.choice([3.3, 5]))
    for i in range(4):
        bits, entries = rng.choice([8, 10, 12]), rng.choice([14, 30, 120])
        for name, car in [
            (f"ranged{i}", make_car(straight_channels(rng), bits, entries)),
            (f"ranged-bent{i}", make_car(bent_channels(rng), bits, entries)),
            (f"ranged-noisy{i}", make_car(noisy_channels(rng), bits, entries, rng.choice([3.3, 5]))),
        ]:
            cars[name] = with_ranges(car, rng)
    cars["widest-ranged"] = with_ranges(make_car(bent_channels(rng), 16, 256), rng)
    cars["bench-ranged"] = with_bench_ranges(make_car(bent_channels(rng), 12, 120))

    # All the cars share one printout, so no two of their channels may have the same name.
    for name, car in cars.items():
        for i, channel in enumerate(car["channels"]):
            channel["name"] = f"{name}-{i}"
    return cars


def write_team(cars):
    os.makedirs("team/sensors")
    os.makedirs("team/cars")
    for name, (header, rows) in BENCHES.items():
        with open(f"team/sensors/{name}.csv", "w") as file:
            print(header, *(f"{value},{signal}" for value, signal in rows), sep="\n", file=file)
    for name, car in cars.items():
        with open(f"team/cars/{name}.json", "w") as file:
            json.dump(car, file)


def main():
    cars = make_cars(random.Random(1))
    write_team(cars)

    run = subprocess.run([os.environ["PROGRAM"], "team", "out"], capture_output=True, text=True)
    assert (run.returncode, run.stderr) == (1, ""), run
    misses = [miss for name, car in cars.items() for miss in audit_car(name, car, run.stdout)]
    assert True in misses and False in misses
    assert "; needs" in run.stdout and "; no table" in run.stdout and "  GAP " in run.stdout
    for remedy in ["needs", "no table", "the scatter alone"]:
        assert re.search(f"plus scatter .*; {remedy}", run.stdout), remedy


main()
