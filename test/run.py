#!/usr/bin/env python3
"""Runs the built program, and opens what it saves with Python's own WAV and XML readers.

Each check starts in an empty folder of its own.
"""
import hashlib
import os
import subprocess
import tempfile
import textwrap
import time
import wave
from pathlib import Path
from xml.etree import ElementTree

PROGRAM = Path(os.environ["PROGRAM"]).resolve()
PROJECT = Path(__file__).resolve().parent.parent
START = Path.cwd()
OUTPUTS = ["journey.wav", "score.svg"]
EACH_OUTPUT = [(name,) for name in OUTPUTS]
SCORE = Path("out/score.svg")


def start(song, folder="out"):
    return subprocess.Popen([PROGRAM, song, folder], stdout=subprocess.PIPE, stderr=subprocess.PIPE,
                            encoding="utf-8")


def run(song, folder="out"):
    with start(song, folder) as running:
        printed, errors = running.communicate()
    return subprocess.CompletedProcess(running.args, running.returncode, printed, errors)


def song_file(text):
    Path("song").write_text(text, encoding="utf-8")
    return "song"


def islands_with(habit, count):
    return "".join(f"\n{number}: {habit}" for number in range(count))


def travel(song):
    """Saves a song's journey in out, checks the recording's format, and returns its seconds."""
    result = run(song)
    assert (result.returncode, result.stderr) == (0, ""), result
    with wave.open("out/journey.wav") as sound:
        assert (sound.getnchannels(), sound.getsampwidth(), sound.getframerate()) == (2, 2, 44100)
        assert os.path.getsize("out/journey.wav") == 44 + 4 * sound.getnframes()
        return sound.getnframes() / 44100


def labels(kind):
    texts = ElementTree.parse(SCORE).iter("{http://www.w3.org/2000/svg}text")
    return [text.text for text in texts if text.get("class") == kind]


def save_earlier_journey():
    """Returns its score."""
    travel(song_file("!7"))
    return SCORE.read_bytes()


def check(*cases):
    """Runs the function below it, once for each tuple of arguments or else once with none."""
    def run_cases(function):
        for arguments in cases or [()]:
            print(function.__name__, *arguments, flush=True)
            os.chdir(tempfile.mkdtemp(dir=START))
            function(*arguments)
    return run_cases


# ---- What's saved

@check()
def the_readme_shows_the_small_example_and_what_it_prints():
    song = PROJECT / "examples/small.song"
    readme = (PROJECT / "README.md").read_text(encoding="utf-8")
    result = run(song)
    assert result.returncode == 0, result
    for block in [song.read_text(encoding="utf-8"), result.stdout]:
        assert "\n\n" + textwrap.indent(block, "    ") + "\n" in readme, block


@check()
def the_pacific_example_has_its_islands_and_its_length():
    seconds = travel(PROJECT / "examples/pacific.song")
    names = labels("name")
    assert names == ["Grande Terre", "Tonga", "Samoa", "Niue", "Rarotonga", "Moorea", "Rapa Nui"], names
    assert 30 < seconds < 40, seconds


@check()
def a_less_than_sign_in_a_habit_does_not_break_the_score():
    travel(PROJECT / "examples/phrases.song")
    names = labels("name")
    assert names == ["Vanuatu", "Fiji", "Tonga", "Niue", "Aitutaki", "Mangareva"], names
    assert "(?*) > a<" in labels("habit")


@check()
def odd_names_read_back_from_the_score():
    names = ["<Vavaʻu> & \"co\"", "]]>", "小笠原 🐋"]
    travel(song_file("~\n" + "".join(f"{name}: ?_ > a'%\n" for name in names)))
    assert labels("name") == names


@check(("~", 0), ("/ !", 500))
def each_island_has_a_sign(song, count):
    travel(song_file(song + islands_with("? ? > b+ a%", count)))
    assert len(labels("name")) == count


@check()
def a_file_that_names_no_color_gives_the_score_that_it_always_did():
    travel(song_file("/1 ~ . !9" + islands_with("(? ? > b a%", 70)))
    digest = hashlib.sha256(SCORE.read_bytes()).hexdigest()
    assert digest == "3c4b5548d65a6039147d723e5450e4b6f0dbb6e800dad79b43c6ad17f9cfde2f", digest


# ---- The last journey

@check()
def a_runaway_habit_is_refused_and_leaves_the_last_score():
    before = save_earlier_journey()
    result = run(song_file("~" + islands_with("? > " + "a" * 50_000, 9)))
    assert result.returncode == 1 and "at 1, the journey outgrows" in result.stderr, result
    assert SCORE.read_bytes() == before


@check()
def a_stopped_recording_leaves_the_last_score_and_the_next_run_clears_up():
    before = save_earlier_journey()
    with start(song_file("/" * 20_000)) as running:
        while running.poll() is None and not any("journey.wav." in name for name in os.listdir("out")):
            time.sleep(0.01)
        running.terminate()
    assert SCORE.read_bytes() == before
    travel(song_file("~"))
    assert sorted(os.listdir("out")) == OUTPUTS


# ---- Links

@check(("soft.song", "out"), ("hard.song", "out"), (SCORE, "alias"), (SCORE, "out/new/.."),
       (SCORE, "new/../out"))
def the_song_is_not_overwritten_under_another_name(song, folder):
    save_earlier_journey()
    SCORE.write_text("~")
    os.symlink(SCORE, "soft.song")
    os.link(SCORE, "hard.song")
    os.symlink("out", "alias")
    result = run(song, folder)
    assert result.returncode == 2, result
    assert SCORE.read_text() == "~"


def link_in_place_of(output, leads_to):
    """Makes out, with a private song named target and a link in it, and returns the two."""
    link, target = Path("out", output), Path("out/target")
    link.parent.mkdir()
    link.symlink_to(leads_to)
    target.write_text("~")
    target.chmod(0o600)
    return link, target


@check(*EACH_OUTPUT)
def a_link_to_the_song_is_refused(output):
    link, target = link_in_place_of(output, leads_to="target")
    result = run(link)
    assert result.returncode == 2 and "overwrite the song" in result.stderr, result
    assert link.is_symlink() and target.read_text() == "~"


@check(*EACH_OUTPUT)
def a_link_is_replaced_and_its_target_lends_its_permissions(output):
    link, target = link_in_place_of(output, leads_to="target")
    travel(song_file("~"))
    assert link.lstat().st_mode == 0o100600 and target.read_text() == "~"


@check(*EACH_OUTPUT)
def a_link_to_nothing_is_replaced(output):
    link, _ = link_in_place_of(output, leads_to="nothing")
    travel(song_file("~"))
    assert not link.is_symlink() and sorted(os.listdir("out")) == [*OUTPUTS, "target"]
