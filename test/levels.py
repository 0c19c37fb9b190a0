#!/usr/bin/env python3
# Tests --levels with what a simulation doesn't have: links, modes, real pipes and syncs.
import os
import shutil
import subprocess
import tempfile
import time
from pathlib import Path

HEADER = "station,time,level_m,checked\n"
SAVED = HEADER + "51201,2027-01-07T00:00:00Z,8.450,yes\n"
COMMAND = [os.environ["PROGRAM"], "--stations", "stations"]
PIPES = {"stdout": subprocess.PIPE, "stderr": subprocess.PIPE}


def telegram(station, level):
    groups = [1027, station, 7071, 10000 + level, station, 7071]
    return "LAO " + " ".join(f"{group:05}" for group in groups + [sum(groups) % 100000]) + "=\n"


def run(*arguments, **options):
    options = {"stdin": subprocess.DEVNULL, **PIPES, **options}
    return subprocess.run(COMMAND + list(arguments), text=True, timeout=30, **options)


def start(*arguments, **options):
    options = {"stdin": subprocess.PIPE, **PIPES, **options}
    return subprocess.Popen(COMMAND + list(arguments), text=True, bufsize=1, **options)


def expect_refusal(code, message, *arguments, **options):
    outcome = run(*arguments, **options)
    assert outcome.returncode == code and message in outcome.stderr and not outcome.stdout, outcome


def wait_until(condition, seconds=5):
    deadline = time.monotonic() + seconds
    while not condition():
        assert time.monotonic() < deadline, "it took too long"
        time.sleep(0.02)


def test_names_for_other_files():
    Path("levels").write_text(SAVED)
    os.link("levels", "hard_link")
    os.symlink("levels", "link")
    for name in ["levels", "./levels", "hard_link", "link"]:
        expect_refusal(2, "is the feed", "--levels", name, "levels")
        expect_refusal(2, "is the feed", "--levels", name, stdin=open("levels"))
        expect_refusal(2, "is the doubts file", "--levels", name, "--doubts", "levels")
        expect_refusal(2, "where the output goes", "--levels", name, stdout=open("levels", "a"))
        assert Path("levels").read_text() == SAVED

    os.remove("levels")
    expect_refusal(2, "is the doubts file", "--levels", "link", "--doubts", "levels")
    expect_refusal(2, "is the doubts file", "--levels", "levels", "--doubts", "link")
    assert not os.path.exists("levels")
    os.mkfifo("pipe")
    expect_refusal(2, "pipe", "--levels", "pipe")
    for name in ["absent/levels", "feed/levels"]:
        expect_refusal(3, "can't be saved", "--levels", name, "--doubts", "doubts")


def test_link_and_mode_are_kept():
    os.mkdir("folder")
    os.symlink("folder/levels", "link")
    assert run("--levels", "link", "--doubts", "/dev/null", umask=0o022).returncode == 0
    assert os.stat("link").st_mode & 0o777 == 0o644
    os.chmod("link", 0o660)
    assert run("--levels", "link", "feed").returncode == 0
    assert os.path.islink("link") and os.stat("link").st_mode & 0o777 == 0o660
    assert Path("folder/levels").read_text() == SAVED and os.listdir("folder") == ["levels"]


def test_no_run_gets_in_between_saves():
    os.symlink("levels", "link")
    with start("--levels", "levels") as live:
        live.stdout.readline()
        level, deadline = 0, time.monotonic() + 3
        while time.monotonic() < deadline and level < 1000:
            level += 1
            live.stdin.write(telegram(51201, level))
            expect_refusal(2, "in use", "--levels", "link" if level % 2 else "levels", "feed")
        wait_until(lambda: f",{level / 100:.3f}," in Path("levels").read_text())
        live.kill()
    assert run("--levels", "levels", "feed").returncode == 0


def expect_saves_while_stalled(stream, discarded):
    """Sends a reading and a doubt for each station, which is far more than a pipe holds."""
    feed = "".join(telegram(station, 845)[:-3] + "?=\n" for station in range(50000, 60000))
    Path("feed").write_text(feed)
    Path("levels").write_text("")
    with start("--levels", "levels", "feed", **{discarded: subprocess.DEVNULL}) as stalled:
        try:
            wait_until(lambda: Path("levels").read_text().count("\n") > 1)
        finally:
            stalled.kill()
            stalled.wait()
        header, *rows, _unfinished = getattr(stalled, stream).read().split("\n")
    written = [row.split(",")[header.split(",").index("station")] for row in rows]
    saved = [row[:5] for row in Path("levels").read_text().splitlines()[1:]]
    assert saved == written[:len(saved)] and len(written) < 10000


def test_readings_that_nobody_takes():
    expect_saves_while_stalled("stdout", discarded="stderr")


def test_doubts_that_nobody_takes():
    expect_saves_while_stalled("stderr", discarded="stdout")


def test_doubts_that_are_lost():
    reader, closed_pipe = os.pipe()
    os.close(reader)
    no_end_sign = "LAO 01027 51201 07072 10995 3?120 51201 07072 61688\n"
    for feed in [telegram(51201, 845)[:-3] + "?=\n", no_end_sign]:
        Path("feed").write_text(feed)
        assert run("--levels", "levels", "feed", stderr=closed_pipe).returncode == 3
        assert Path("levels").read_text() == HEADER


def test_output_is_on_the_disk_before_the_levels():
    if not shutil.which("strace") or subprocess.run(["strace", "true"], **PIPES).returncode != 0:
        return print("strace can't run here, so the order of the syncs wasn't tested")
    Path("feed").write_text(telegram(51201, 845) + "noise")
    trace = ["strace", "-f", "-y", "-o", "trace", "-e", "trace=/sync|rename|write"]
    subprocess.run(trace + COMMAND + ["--levels", "levels", "feed"], timeout=30,
                   stdout=open("readings", "w"), stderr=open("doubts", "w"))
    calls = Path("trace").read_text().splitlines()

    def last(call, name):
        return max(at for at, line in enumerate(calls) if call in line and name in line)

    assert Path("levels").read_text() == SAVED
    for name in ["/readings>", "/doubts>"]:
        assert last("write", name) < last("sync(", name) < last("rename", '"levels"'), calls


top = os.getcwd()
for name, test in list(globals().items()):
    if name.startswith("test_"):
        os.chdir(tempfile.mkdtemp(dir=top))
        rows = "".join(f"{station},50\n" for station in range(50000, 60000))
        Path("stations").write_text("station,allowed_change_cm_per_day\n" + rows)
        Path("feed").write_text(telegram(51201, 845))
        test()
