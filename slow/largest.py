#!/usr/bin/env python3
"""Runs the longest song and the longest chain. It takes minutes, and 5 GB of temporary files.

    stet build && PROGRAM=tmp/main slow/largest.py
"""
import array
import os
import subprocess
import tempfile
import wave
from pathlib import Path

MAX_BEATS = 89_000
BEAT = 12_000  # in frames


def expect_journey(text, versions, tubes, frames):
    with tempfile.TemporaryDirectory() as folder:
        song, out = Path(folder, "song"), Path(folder, "out")
        song.write_text(text)
        result = subprocess.run([os.environ["PROGRAM"], song, out], check=True, capture_output=True)
        assert result.stdout.count(b"\n") == versions
        with wave.open(str(out / "journey.wav")) as sound:
            assert sound.getnframes() == frames + 10 * BEAT
            assert (out / "journey.wav").stat().st_size == 44 + 4 * sound.getnframes()
            sound.setpos(frames - BEAT // 2)  # The last note is still being sung in the right ear.
            assert max(array.array("h", sound.readframes(BEAT // 2))[1::2]) > 5000
        with open(out / "score.svg", "rb") as score:
            assert sum(line.count(b"class='core'") for line in score) == tubes


expect_journey("/" * MAX_BEATS, versions=1, tubes=MAX_BEATS, frames=MAX_BEATS * BEAT)
expect_journey("/\n" + "".join(f"{n}: ? > a%\n" for n in range(MAX_BEATS - 1)),
               versions=MAX_BEATS, tubes=MAX_BEATS, frames=(MAX_BEATS + 1) * BEAT // 2)
