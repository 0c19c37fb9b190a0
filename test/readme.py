#!/usr/bin/env python3
# Runs README.md's commands as they're written, on a copy of example/.
import os
import re
import shutil
import subprocess
import tempfile
import textwrap
from pathlib import Path

PROJECT = Path(__file__).resolve().parent.parent
README = (PROJECT / "README.md").read_text()
BLOCKS = [textwrap.dedent(block) for block in re.findall(r"(?m)(?<=\n\n)(?:^    .*\n)+", README)]
HEADER = "station,time,level_m,checked\n"


def shell(commands):
    return subprocess.run(["sh", "-c", commands], capture_output=True, text=True, timeout=30)


def test_first_example_is_shown_in_full():
    [commands] = [block for block in BLOCKS if block.startswith("stet build -o tmp/gauges\n")]
    outcome = shell(commands.partition("\n")[2])
    assert outcome.returncode == 1, outcome
    inputs = [Path("example", name).read_text() for name in ["stations.csv", "feed.txt"]]
    for text in inputs + [outcome.stdout, outcome.stderr]:
        assert text in BLOCKS, text


def test_a_day_is_repeated_safely():
    first_day, repeat, keep = [block for block in BLOCKS if "data/levels" in block]
    second_day = first_day.replace("2027-01-07", "2027-01-08")

    def levels_from(commands, day="2027-01-08"):
        outcome = shell(commands)
        assert outcome.returncode == 0, outcome
        return [row.split(",")[3] for row in Path(f"data/{day}.csv").read_text().splitlines()[1:]]

    assert levels_from(first_day, "2027-01-07") == ["9.000"]
    assert levels_from(second_day) == ["9.020", "10.000"]
    assert Path("data/2027-01-08.csv").read_text() in BLOCKS

    # This is what README.md warns of. Even so, the copy has to be left alone.
    assert levels_from(second_day) == ["10.020", "10.000"]
    for _ in range(2):
        assert levels_from(repeat) == ["9.020", "10.000"]

    # The feed is corrected, and now has only the morning's telegram.
    feed, levels = Path("example/2027-01-08.txt"), Path("data/levels.csv")
    feed.write_text(feed.read_text().splitlines(keepends=True)[0])
    assert levels_from(repeat) == ["9.020"]
    assert levels.read_text() == HEADER + "61301,2027-01-08T12:00:00Z,10.000,yes\n"
    assert shell(keep).returncode == 0
    assert levels.read_text() == HEADER + "61301,2027-01-08T00:00:00Z,9.020,yes\n"


top = os.getcwd()
for name, test in list(globals().items()):
    if name.startswith("test_"):
        os.chdir(tempfile.mkdtemp(dir=top))
        shutil.copytree(PROJECT / "example", "example", copy_function=shutil.copyfile)
        os.mkdir("tmp")
        os.symlink(os.environ["PROGRAM"], "tmp/gauges")
        test()
