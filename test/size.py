#!/usr/bin/env python3
"""Times the hardest journeys to work out. Each is refused in the end, so that nothing is recorded."""
import os
import subprocess
from pathlib import Path

SECONDS = 10  # of processor time, with room for a slow machine


def expect_refused(song, *habits):
    """The last habit has to be the one that makes the journey too long."""
    islands = "".join(f"{number}: {habit}\n" for number, habit in enumerate(habits, 1))
    Path("song").write_text(f"{song}\n{islands}")
    before = os.times().children_user
    result = subprocess.run([os.environ["PROGRAM"], "song", "out"], capture_output=True, text=True)
    seconds = os.times().children_user - before
    assert result.returncode == 1, (habits[0], result)
    assert f"at {len(habits)}, the journey outgrows" in result.stderr, (habits[0], result)
    assert seconds < SECONDS, (habits[0], seconds)


LONGEST = "~" * 89_000

# Habits that nearly match everywhere.
expect_refused(LONGEST, "?* " * 19 + "! > a")
expect_refused(LONGEST, "?* ? " * 9 + "~* !) > a")
expect_refused(LONGEST, "?* " + "? " * 18 + "! > a")
expect_refused("~" * 88_999 + "!", "~* " * 20 + ") > a")

# A very long habit with no runs is ruled out by its end.
expect_refused(LONGEST, "?" * 44_000 + ") > a")

# Many short matches.
expect_refused("~!" * 44_500, "~* !* > b< a<")

# Long answers to line up, with notes that could be any of those heard.
expect_refused(LONGEST, "(?*) > a<")
expect_refused(LONGEST, "? ?* > b")
expect_refused(LONGEST, "?* > " + "~ " * 20)
expect_refused("~" * 44_000, "?* > " + "~ " * 9 + "a< a " + "~5 " * 9)
expect_refused("~" * 8_800, "?* > " + "a ~ a< ~ " * 5)

# Answers that are far too long to build.
expect_refused(LONGEST, "?* > " + "a< a " * 10)
expect_refused(LONGEST, "?* > " + "a" * 50_000)

# The longest chain, with a full habit on every island.
expect_refused("~", *["?* " * 20 + "> " + "a< " * 20] * 89_000)
