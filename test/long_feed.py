#!/usr/bin/env python3
# Sends the built program a long, damaged feed from all 50,000 possible stations. Each reading must
# be one that was sent, and each reading of an undamaged telegram with a full level must arrive.
# Then the same feed is cut into runs that share a levels file, which have to give the same output.
# Last, half of the stations are marked as leaving out a dry day's rain, and dry days are added.
import os
import random
import subprocess
from collections import Counter
from fractions import Fraction as F

DAYS = 6
rng = random.Random(1)
CALL_SIGNS = {4: "MMR", 5: "LAO", 6: "THA", 7: "KHM", 8: "VNM"}


def body_of(country, level, is_short):
    """Returns a body's groups, and its readings in uniform units, as README.md gives them."""
    flow, warmth, rain = rng.randrange(9999), rng.randrange(999), rng.randrange(999)

    def level_group(full, short, modulus):
        return short * 10000 + level % modulus if is_short else full * 10000 + level

    if country == 4:
        groups = [level_group(1, 2, 1000), 30000 + flow, 40000 + warmth, 66666, 30000 + rain]
        return groups, {"level": level * F("0.003048"), "discharge": flow * 100 * F("0.3048") ** 3,
                        "water_temperature": (F(warmth, 10) - 32) * 5 / 9, "rain": rain * F("0.254")}
    if country == 5:
        groups = [level_group(1, 2, 1000), 88888, 30000 + flow, 49999, 99999, 10000 + rain]
        return groups, {"level": F(level, 100), "discharge": flow * 10,
                        "water_temperature": None, "rain": F(rain, 10)}
    if country == 6:
        groups = [10000 + rain, 30000 + warmth, 55555, level_group(1, 2, 100), 30000 + flow]
        return groups, {"rain": F(rain, 10), "air_temperature": F(warmth, 10),
                        "level": F(level, 100), "discharge": flow}
    if country == 7:
        groups = [level_group(0, 1, 1000), 66666, 20000 + flow, 30000 + warmth, 77777, rain]
        return groups, {"level": F(level, 100), "discharge": -flow * 10,
                        "water_temperature": F(warmth, 10), "rain": rain}
    groups = [level_group(2, 1, 100), 40000 + flow, 88888, 20000 + rain, 50000 + warmth]
    return groups, {"level": F(level - 500, 100), "discharge": flow * 10,
                    "rain": F(rain, 10), "air_temperature": F(warmth, 10)}


def telegram(station, day, body):
    country = station // 10000
    repeated = [station, day * 1000 + 70 + len(body)]
    groups = [1570 if country == 6 else 1027] + repeated + body + repeated
    groups.append(sum(groups) % 100000)
    return f"{CALL_SIGNS[country]} {' '.join(f'{group:05}' for group in groups)}="


def time_of(station, day):
    return f"2027-01-{day:02}T00:{'30' if station // 10000 == 4 else '00'}:00Z"


def damaged(text):
    at = rng.randrange(len(text))
    return rng.choice([
        text[:at] + rng.choice("0123456789?/ =") + text[at + 1:],
        text[:at] + rng.choice("0123456789?/ =") + text[at:],
        text[:at] + text[at + rng.randrange(1, 20):],
    ])


stations = range(40000, 90000)
with open("stations.csv", "w") as file:
    file.write("station,allowed_change_cm_per_day\n" + "".join(f"{s},20\n" for s in stations))

levels = {station: rng.randrange(200, 2500) for station in stations}
sent, due = {}, set()
with open("feed", "w") as file:
    for day in range(1, DAYS + 1):
        for station in stations:
            country = station // 10000
            levels[station] += rng.randint(-20, 20)
            is_short = day % 3 != 1
            body, readings = body_of(country, levels[station], is_short)
            text = telegram(station, day, body)
            is_damaged = rng.random() < 0.1
            file.write((damaged(text) if is_damaged else text) + "\n")

            for measurement, value in readings.items():
                key = (str(station), time_of(station, day), measurement)
                sent[key] = None if value is None else round(value * 1000)
                if not is_damaged and not (is_short and measurement == "level"):
                    due.add(key)

command = [os.environ["PROGRAM"], "--stations", "stations.csv", "--doubts", "doubts.csv", "feed"]
run = subprocess.run(command, capture_output=True, text=True, timeout=60)
assert (run.returncode, run.stderr) == (1, ""), run.stderr

restored = 0
for row in run.stdout.splitlines()[1:]:
    station, time, measurement, value, _, status, _ = row.split(",")
    key = (station, time, measurement)
    assert sent.pop(key) == (int(value.replace(".", "")) if value else None), row
    due.discard(key)
    restored += status == "restored"

assert not due, f"{len(due)} readings were lost, such as {min(due)}"
assert restored > 0.8 * len(stations) * DAYS * 2 / 3, restored


def without_line_numbers(path):
    with open(path) as file:
        return [row.partition(",")[2] for row in file]


with open("feed") as file:
    lines = file.readlines()
between_telegrams = [at + 1 for at, line in enumerate(lines) if line.endswith("=\n")]
cuts = [0] + sorted(rng.sample(between_telegrams, 5)) + [len(lines)]
command = command[:3] + ["--doubts", "doubts_in_runs.csv", "--levels", "levels.csv"]
rows = []
for start, end in zip(cuts, cuts[1:]):
    feed = "".join(lines[start:end])
    part = subprocess.run(command, input=feed, capture_output=True, text=True, timeout=60)
    assert (part.returncode, part.stderr) == (1, ""), part.stderr
    rows += part.stdout.splitlines()[1:]

assert rows == run.stdout.splitlines()[1:]
assert without_line_numbers("doubts_in_runs.csv") == without_line_numbers("doubts.csv")


def run_with_marks(name, mark_of):
    """Returns the readings, the doubts and the saved levels."""
    with open(f"{name}.csv", "w") as file:
        file.write("station,allowed_change_cm_per_day,rain_left_out_if_dry\n")
        file.writelines(f"{station},20,{mark_of(station)}\n" for station in stations)
    command = [os.environ["PROGRAM"], "--stations", f"{name}.csv", "--levels", f"{name}_levels.csv"]
    run = subprocess.run(command + ["feed"], capture_output=True, text=True, timeout=60)
    assert run.returncode == 1, run.returncode
    with open(f"{name}_levels.csv") as file:
        return run.stdout.splitlines(), run.stderr, file.read()


# Each telegram so far was sent with a rain group. So however it was damaged, it implies nothing.
zeros = []
with open("feed", "a") as file:
    for station in stations:
        file.write(telegram(station, DAYS + 1, []) + "\n")
        if station % 2 == 0:
            zeros.append(f"{station},{time_of(station, DAYS + 1)},rain,0.000,mm,implied,yes")

readings, doubts, saved = run_with_marks("unmarked", lambda station: "")
marked = run_with_marks("marked", lambda station: "no" if station % 2 else "yes")
assert readings == run.stdout.splitlines()

# Each Cambodian body ends in its rain, which is listed and not read if its station is marked.
sure, unsure = readings[:1], Counter()
for row in readings[1:]:
    station, _, measurement, value, *_ = row.split(",")
    if measurement == "rain" and station.startswith("7") and int(station) % 2 == 0:
        unsure[f"{int(float(value)):05},{station},meaning_unsure"] += 1
    else:
        sure.append(row)

marked_readings, marked_doubts, marked_saved = marked
assert (marked_readings, marked_saved) == (sure + zeros, saved)
remaining, added = doubts.splitlines()[::-1], Counter()
for row in marked_doubts.splitlines():
    if remaining and row == remaining[-1]:
        remaining.pop()
    else:
        added[row.partition(",")[2]] += 1
assert not remaining and added == unsure
