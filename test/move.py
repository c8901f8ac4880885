#!/usr/bin/env python3
"""Puts a new folder in the place of one that the built program is recording into."""
import os
import shutil
import signal
import subprocess
import time
from contextlib import contextmanager
from pathlib import Path

PROGRAM = os.environ["PROGRAM"]


def files_in(folder):
    return {file.name: file.read_bytes() for file in Path(folder).iterdir()}


def save(song, folder):
    subprocess.run([PROGRAM, song, folder], check=True, stdout=subprocess.DEVNULL)
    return files_in(folder)


@contextmanager
def paused_while_recording(song):
    with subprocess.Popen([PROGRAM, song, "out"], stdout=subprocess.DEVNULL, stderr=subprocess.PIPE) as run:
        try:
            while not os.path.exists("out/journey.wav.unfinished"):
                assert run.poll() is None, "the run ended before it could be paused"
                time.sleep(0.001)
            run.send_signal(signal.SIGSTOP)
            yield run
        finally:
            run.kill()


def finish(run):
    run.send_signal(signal.SIGCONT)
    return run.wait()


Path("first.song").write_text("~" * 400)
Path("second.song").write_text("/" * 500)
first_journey, second_journey = save("first.song", "first"), save("second.song", "second")

# The new folder has a whole journey.
with paused_while_recording("first.song") as first:
    os.rename("out", "old")
    save("second.song", "out")
    exit_code = finish(first)
assert files_in("out") == second_journey, os.listdir("out")
assert exit_code == 0 and files_in("old") == first_journey

# A second run is still recording in the new folder.
shutil.rmtree("out")
with paused_while_recording("first.song") as first:
    os.rename("out", "older")
    with paused_while_recording("second.song") as second:
        assert (finish(first), finish(second)) == (0, 0)
assert files_in("older") == first_journey and files_in("out") == second_journey

# The first run's folder is gone altogether.
shutil.rmtree("out")
with paused_while_recording("first.song") as first:
    shutil.rmtree("out")
    with paused_while_recording("second.song") as second:
        assert (finish(first), finish(second)) == (2, 0)
    assert b"no such file or folder" in first.stderr.read()
assert files_in("out") == second_journey
