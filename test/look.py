#!/usr/bin/env python3
"""Renders a score in Chromium, to see that its notes really light up, on the signs and in the puddle.

The tests in src/ read the SVG's shapes, so they can't tell if a style or a filter hides them.
"""
import json
import os
import re
import shutil
import struct
import subprocess
import sys
import zlib
from pathlib import Path
from xml.etree import ElementTree

BROWSER = shutil.which("chromium") or shutil.which("chromium-browser")
if BROWSER is None:
    Path(os.environ["SKIP_FILE"]).write_text("Chromium isn't installed")
    sys.exit(0)


def browse(path, *options):
    return subprocess.run([BROWSER, "--headless", "--no-sandbox", "--disable-gpu", "--hide-scrollbars",
                           f"--user-data-dir={Path('profile').resolve()}", *options,
                           Path(path).resolve().as_uri()],
                          check=True, capture_output=True, encoding="utf-8", timeout=120).stdout


def paeth(left, above, corner):
    guess = left + above - corner
    return min((left, above, corner), key=lambda value: abs(guess - value))


PREDICTORS = [lambda *_: 0, lambda left, *_: left, lambda _, above, __: above,
              lambda left, above, _: (left + above) // 2, paeth]


def read_png(data):
    """Returns a function from a position to its red, green and blue."""
    width, height, depth, kind = struct.unpack(">IIBB", data[16:26])
    assert depth == 8 and kind in (2, 6), (depth, kind)
    step, packed, at = 3 if kind == 2 else 4, b"", 8
    while at < len(data):
        size, name = struct.unpack(">I4s", data[at:at + 8])
        if name == b"IDAT":
            packed += data[at + 8:at + 8 + size]
        at += size + 12
    raw, stride = zlib.decompress(packed), 1 + width * step
    rows = [bytes(step + width * step)]  # There's a blank row above, and a blank pixel to the left.
    for start in range(0, height * stride, stride):
        predict, above = PREDICTORS[raw[start]], rows[-1]
        row = bytearray(step) + raw[start + 1:start + stride]
        for i in range(step, len(row)):
            row[i] = (row[i] + predict(row[i - step], above[i], above[i - step])) % 256
        rows.append(row)
    return lambda x, y: tuple(rows[round(y) + 1][(round(x) + 1) * step:][:3])


def tubes_in(element, place=(0, 0, 1), is_reflected=False):
    """Yields each sound's color and a point on its glass, wherever the picture shows it."""
    x, y, y_scale = place
    for name, a, b in re.findall(r"(\w+)\((\S+) (\S+)\)", element.get("transform", "")):
        if name == "scale":
            y_scale *= float(b)
        else:
            x, y = x + float(a), y + float(b) * y_scale
    if element.get("class") == "reflection":
        yield from tubes_in(by_id[element.get("href")[1:]], (x, y, y_scale), True)
    elif element.get("class") in ("moan", "rise", "fall", "click"):
        points = re.findall(r"[ML](-?[\d.]+) (-?[\d.]+)", element.get("d"))
        across, down = map(float, points[len(points) // 2])
        yield bytes.fromhex(element.get("stroke")[1:]), x + across, y + down * y_scale, is_reflected
    for child in element:
        yield from tubes_in(child, (x, y, y_scale), is_reflected)


Path("song").write_text("~3 /7 \\4 !8\nA: /7 \\ > a2 b9\nB: ~ > ~9\n")
subprocess.run([os.environ["PROGRAM"], "song", "out"], check=True, capture_output=True)
picture = ElementTree.parse("out/score.svg").getroot()
by_id = {element.get("id"): element for element in picture.iter()}
browse("out/score.svg", "--screenshot=score.png",
       f"--window-size={picture.get('width')},{int(picture.get('height')) + 200}")
pixel = read_png(Path("score.png").read_bytes())

tubes = list(tubes_in(picture))
assert len(tubes) == 5 * 4, tubes  # three versions, and two reflections
for color, x, y, is_reflected in tubes:
    nearby = [pixel(x + across, y + down) for across in range(-10, 11) for down in range(-10, 11)]
    # A reflection is dimmer, and rippled.
    tolerance = 110 if is_reflected else 40
    lit = sum(all(abs(a - b) <= tolerance for a, b in zip(seen, color)) for seen in nearby)
    assert lit >= 15, (color.hex(), x, y, is_reflected, lit)

# A name stays clear of the habit beside it, however wide its letters are.
names = ["W" * 16, "🐋" * 14, "MAMANUCA WOMAN WOMB COMMONWOOD", "‱" * 9, "Niue"]
Path("song").write_text("~\n" + "".join(f"{name}: / > / /\n" for name in names), encoding="utf-8")
subprocess.run([os.environ["PROGRAM"], "song", "out"], check=True, capture_output=True)
Path("page.html").write_text("<meta charset=utf-8>" + Path("out/score.svg").read_text(encoding="utf-8") + """
<script>
  const boxes = query => [...document.querySelectorAll(query)].map(label => label.getBBox())
  const habits = boxes(".habit")
  const gaps = boxes(".name:not(.title)").map((name, at) => habits[at].x - name.x - name.width)
  document.body.textContent = JSON.stringify(gaps)
</script>""", encoding="utf-8")
gaps = json.loads(re.search(r"<body>(\[.*\])", browse("page.html", "--dump-dom"))[1])
assert len(gaps) == len(names) and min(gaps) > 20, gaps
