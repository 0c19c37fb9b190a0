#!/usr/bin/env python3
# Sends the built program a long, damaged feed from all 50,000 possible stations. The three tests
# share only that feed, which none of them changes, and each runs in an empty folder of its own.
import os
import random
import subprocess
import tempfile
from collections import Counter, namedtuple
from fractions import Fraction as F
from pathlib import Path

DAYS = 6
STATIONS = range(40000, 90000)
CALL_SIGNS = {4: "MMR", 5: "LAO", 6: "THA", 7: "KHM", 8: "VNM"}

# `sent` has each reading's value in thousandths, by its station, time and measurement. `due` has
# the keys of those that must arrive: all from undamaged telegrams, except their short levels.
Feed = namedtuple("Feed", "text sent due")

# The rows that a run has written, without their headers.
Output = namedtuple("Output", "readings doubts")


def body_of(rng, country, level, is_short):
    """Returns a body's groups, and its readings in uniform units, as README.md gives them."""
    flow, warmth, rain = rng.randrange(9999), rng.randrange(999), rng.randrange(999)

    def level_group(full, short, modulus):
        return short * 10000 + level % modulus if is_short else full * 10000 + level

    if country == 4:
        groups = [level_group(1, 2, 1000), 30000 + flow, 40000 + warmth, 66666, 30000 + rain]
        return groups, {"level": level * F("0.003048"), "discharge": flow * 100 * F("0.3048") ** 3,
                        "water_temperature": (F(warmth, 10) - 32) * 5 / 9, "rain": rain * F("0.254")}
    if country == 5:
        groups = [level_group(1, 2, 1000), 88888, 30000 + flow, 49999, 99999, 10000 + rain]
        return groups, {"level": F(level, 100), "discharge": flow * 10,
                        "water_temperature": None, "rain": F(rain, 10)}
    if country == 6:
        groups = [10000 + rain, 30000 + warmth, 55555, level_group(1, 2, 100), 30000 + flow]
        return groups, {"rain": F(rain, 10), "air_temperature": F(warmth, 10),
                        "level": F(level, 100), "discharge": flow}
    if country == 7:
        groups = [level_group(0, 1, 1000), 66666, 20000 + flow, 30000 + warmth, 77777, rain]
        return groups, {"level": F(level, 100), "discharge": -flow * 10,
                        "water_temperature": F(warmth, 10), "rain": rain}
    groups = [level_group(2, 1, 100), 40000 + flow, 88888, 20000 + rain, 50000 + warmth]
    return groups, {"level": F(level - 500, 100), "discharge": flow * 10,
                    "rain": F(rain, 10), "air_temperature": F(warmth, 10)}


def telegram(station, day, body):
    country = station // 10000
    repeated = [station, day * 1000 + 70 + len(body)]
    groups = [1570 if country == 6 else 1027] + repeated + body + repeated
    groups.append(sum(groups) % 100000)
    return f"{CALL_SIGNS[country]} {' '.join(f'{group:05}' for group in groups)}="


def time_of(station, day):
    return f"2027-01-{day:02}T00:{'30' if station // 10000 == 4 else '00'}:00Z"


def damaged(rng, text):
    at = rng.randrange(len(text))
    return rng.choice([
        text[:at] + rng.choice("0123456789?/ =") + text[at + 1:],
        text[:at] + rng.choice("0123456789?/ =") + text[at:],
        text[:at] + text[at + rng.randrange(1, 20):],
    ])


def make_feed():
    """Each station sends a telegram a day, with a rain group. A tenth of them are damaged."""
    rng = random.Random(1)
    levels = {station: rng.randrange(200, 2500) for station in STATIONS}
    lines, sent, due = [], {}, set()
    for day in range(1, DAYS + 1):
        for station in STATIONS:
            levels[station] += rng.randint(-20, 20)
            is_short = day % 3 != 1
            body, readings = body_of(rng, station // 10000, levels[station], is_short)
            text = telegram(station, day, body)
            is_damaged = rng.random() < 0.1
            lines.append((damaged(rng, text) if is_damaged else text) + "\n")

            for measurement, value in readings.items():
                key = (str(station), time_of(station, day), measurement)
                sent[key] = None if value is None else round(value * 1000)
                if not is_damaged and not (is_short and measurement == "level"):
                    due.add(key)
    return Feed("".join(lines), sent, due)


def run(text, levels=None, rain_left_out_if_dry=None, is_piped=False, has_doubts_file=True):
    """Runs a feed that has some doubts. `rain_left_out_if_dry` gives that cell for a station."""
    rows = ["station,allowed_change_cm_per_day"] + [f"{station},20" for station in STATIONS]
    if rain_left_out_if_dry:
        cells = ["rain_left_out_if_dry"] + [rain_left_out_if_dry(station) for station in STATIONS]
        rows = [f"{row},{cell}" for row, cell in zip(rows, cells)]
    Path("stations.csv").write_text("\n".join(rows) + "\n")

    command = [os.environ["PROGRAM"], "--stations", "stations.csv"]
    if levels:
        command += ["--levels", levels]
    if has_doubts_file:
        Path("doubts.csv").unlink(missing_ok=True)
        command += ["--doubts", "doubts.csv"]
    if not is_piped:
        Path("feed").write_text(text)
        command += ["feed"]

    outcome = subprocess.run(command, input=text if is_piped else "", capture_output=True,
                             text=True, timeout=60)
    assert outcome.returncode == 1, (outcome.returncode, outcome.stderr[-500:])
    assert not (has_doubts_file and outcome.stderr), outcome.stderr
    doubts = Path("doubts.csv").read_text() if has_doubts_file else outcome.stderr
    reading_header, *reading_rows = outcome.stdout.splitlines()
    doubt_header, *doubt_rows = doubts.splitlines()
    assert reading_header == "station,time,measurement,value,unit,status,checked"
    assert doubt_header == "line,group,station,reason"
    return Output(reading_rows, doubt_rows)


def without_line_numbers(doubts):
    return [row.partition(",")[2] for row in doubts]


def rows_added(before, after):
    """Returns the rows that only `after` has. It must have all of the others, in their order."""
    remaining, added = before[::-1], []
    for row in after:
        if remaining and row == remaining[-1]:
            remaining.pop()
        else:
            added.append(row)
    assert not remaining, remaining[-1]
    return added


def test_no_reading_is_false_or_lost(feed):
    unread, restored = dict(feed.sent), 0
    for row in run(feed.text).readings:
        station, time, measurement, value, _, status, _ = row.split(",")
        thousandths = int(value.replace(".", "")) if value else None
        assert unread.pop((station, time, measurement)) == thousandths, row
        restored += status == "restored"

    lost = feed.due & unread.keys()
    assert not lost, f"{len(lost)} readings were lost, such as {min(lost)}"
    assert restored > 0.8 * len(STATIONS) * DAYS * 2 / 3, restored


def test_runs_that_share_a_levels_file_give_the_same_output(feed):
    lines = feed.text.splitlines(keepends=True)
    between_telegrams = [at + 1 for at, line in enumerate(lines) if line.endswith("=\n")]
    cuts = [0] + sorted(random.Random(2).sample(between_telegrams, 5)) + [len(lines)]
    readings, doubts = [], []
    for start, end in zip(cuts, cuts[1:]):
        part = run("".join(lines[start:end]), levels="levels.csv", is_piped=True)
        readings += part.readings
        doubts += part.doubts

    in_one_run = run(feed.text)
    assert readings == in_one_run.readings
    assert without_line_numbers(doubts) == without_line_numbers(in_one_run.doubts)


def test_rain_left_out_if_dry_changes_only_rain(feed):
    # Each telegram of the feed was sent with a rain group. So however it was damaged, it implies
    # nothing, and the only zeros are those of the dry day that's added here.
    dry_day = DAYS + 1
    text = feed.text + "".join(telegram(station, dry_day, []) + "\n" for station in STATIONS)
    zeros = [f"{station},{time_of(station, dry_day)},rain,0.000,mm,implied,yes"
             for station in STATIONS if station % 2 == 0]

    plain = run(text, levels="plain.csv", has_doubts_file=False,
                rain_left_out_if_dry=lambda station: "")
    left_out = run(text, levels="left_out.csv", has_doubts_file=False,
                   rain_left_out_if_dry=lambda station: "no" if station % 2 else "yes")
    assert plain.readings == run(feed.text).readings

    # Each Cambodian body ends in its rain, which is listed and not read if it may be left out.
    sure, unsure = [], Counter()
    for row in plain.readings:
        station, _, measurement, value, *_ = row.split(",")
        if measurement == "rain" and station.startswith("7") and int(station) % 2 == 0:
            unsure[f"{int(float(value)):05},{station},meaning_unsure"] += 1
        else:
            sure.append(row)

    assert left_out.readings == sure + zeros
    assert Counter(without_line_numbers(rows_added(plain.doubts, left_out.doubts))) == unsure
    assert Path("left_out.csv").read_text() == Path("plain.csv").read_text()


def main():
    top, feed = os.getcwd(), make_feed()
    for name, test in globals().items():
        if name.startswith("test_"):
            os.chdir(tempfile.mkdtemp(dir=top))
            test(feed)


if __name__ == "__main__":
    main()
