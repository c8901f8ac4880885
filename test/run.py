#!/usr/bin/env python3
"""Runs the built program, and opens what it saves with Python's own WAV and XML readers."""
import hashlib
import os
import subprocess
import time
import wave
from pathlib import Path
from xml.etree import ElementTree

SVG = "{http://www.w3.org/2000/svg}"
EXAMPLE = Path(__file__).resolve().parent.parent / "examples" / "pacific.song"


def run(text):
    Path("song").write_text(text, encoding="utf-8")
    return subprocess.run([os.environ["PROGRAM"], "song", "out"], capture_output=True, encoding="utf-8")


def travel(text):
    """Returns the islands' names in the score, and the recording's length in seconds."""
    result = run(text)
    assert (result.returncode, result.stderr) == (0, ""), result
    with wave.open("out/journey.wav") as sound:
        assert (sound.getnchannels(), sound.getsampwidth(), sound.getframerate()) == (2, 2, 44100)
        assert os.path.getsize("out/journey.wav") == 44 + 4 * sound.getnframes()
        seconds = sound.getnframes() / 44100
    labels = ElementTree.parse("out/score.svg").iter(SVG + "text")
    return [label.text for label in labels if label.get("class") == "name"], seconds


names, seconds = travel(EXAMPLE.read_text(encoding="utf-8"))
assert names == ["Grande Terre", "Tonga", "Samoa", "Niue", "Rarotonga", "Moorea", "Rapa Nui"], names
assert 30 < seconds < 40, seconds

# The other example's habits have < in them, which mustn't break the score.
names, _ = travel(EXAMPLE.with_name("phrases.song").read_text(encoding="utf-8"))
assert names == ["Vanuatu", "Fiji", "Tonga", "Niue", "Aitutaki", "Mangareva"], names
assert "(?*) > a<" in [label.text for label in ElementTree.parse("out/score.svg").iter(SVG + "text")]

odd = ["<Vavaʻu> & \"co\"", "]]>", "小笠原 🐋"]
assert travel("~\n" + "".join(f"{name}: ?_ > a'%\n" for name in odd))[0] == odd
assert travel("~")[0] == []
assert len(travel("/ !\n" + "".join(f"{n}: ? ? > b+ a%\n" for n in range(500)))[0]) == 500

# A file that names no color gives the very score that it did before colors could be chosen.
travel("/1 ~ . !9" + "".join(f"\n{n}: (? ? > b a%" for n in range(70)))
digest = hashlib.sha256(Path("out/score.svg").read_bytes()).hexdigest()
assert digest == "3c4b5548d65a6039147d723e5450e4b6f0dbb6e800dad79b43c6ad17f9cfde2f", digest

# A runaway habit is refused, and the last journey is left as it was.
before = Path("out/score.svg").read_bytes()
result = run("~\n" + "".join(f"{n}: ? > {'a' * 50_000}\n" for n in range(9)))
assert result.returncode == 1 and "at 1, the journey outgrows" in result.stderr, result
assert Path("out/score.svg").read_bytes() == before

# So it is when a long recording is stopped, and the next run clears up what that left.
Path("song").write_text("/" * 20_000)
with subprocess.Popen([os.environ["PROGRAM"], "song", "out"], stdout=subprocess.DEVNULL) as running:
    while running.poll() is None and not any("journey.wav." in name for name in os.listdir("out")):
        time.sleep(0.01)
    running.terminate()
assert Path("out/score.svg").read_bytes() == before
travel("~")
assert sorted(os.listdir("out")) == ["journey.wav", "score.svg"]

# The song isn't overwritten when it's reached by another name, either.
Path("out/score.svg").write_text("~")
os.symlink("out/score.svg", "soft.song")
os.link("out/score.svg", "hard.song")
os.symlink("out", "alias")
for song, folder in [("soft.song", "out"), ("hard.song", "out"), ("out/score.svg", "alias"),
                     ("out/score.svg", "out/new/.."), ("out/score.svg", "new/../out")]:
    result = subprocess.run([os.environ["PROGRAM"], song, folder], capture_output=True)
    assert result.returncode == 2, result
    assert Path("out/score.svg").read_text() == "~", (song, folder)

# A link in an output's place is replaced, unless it leads to the song. Its target is left as it was,
# and lends its permissions.
for name in ["score.svg", "journey.wav"]:
    link, target = Path(f"linked {name}", name), Path(f"linked {name}", "target")
    link.parent.mkdir()
    link.symlink_to("target")
    target.write_text("~")
    target.chmod(0o600)
    result = subprocess.run([os.environ["PROGRAM"], link, link.parent], capture_output=True)
    assert result.returncode == 2 and b"overwrite the song" in result.stderr and link.is_symlink(), result
    subprocess.run([os.environ["PROGRAM"], "song", link.parent], check=True, capture_output=True)
    assert link.lstat().st_mode == 0o100600 and target.read_text() == "~"

    link.unlink()
    link.symlink_to("nothing")
    subprocess.run([os.environ["PROGRAM"], "song", link.parent], check=True, capture_output=True)
    assert not link.is_symlink() and sorted(os.listdir(link.parent)) == ["journey.wav", "score.svg", "target"]
