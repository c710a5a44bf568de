#!/usr/bin/env python3
# Opens charts in Chromium, to see where a real viewer puts their letters.
import html
import json
import os
import re
import shutil
import subprocess
import sys
import unicodedata
from pathlib import Path

from program import run

# The chart is measured for Helvetica or Arial, and Liberation Sans has the same widths.
has_tools = shutil.which("chromium") and shutil.which("fc-match")
if not has_tools or not re.search("Helvetica|Arial|Liberation Sans", subprocess.getoutput("fc-match Helvetica")):
    Path(os.environ["SKIP_FILE"]).write_text("this needs Chromium, and a font with Helvetica's widths")
    sys.exit(0)

MEASURE = """
const edges = element => (box => [box.left, box.right])(element.getBoundingClientRect());
const texts = [...document.querySelectorAll("text")].map(text => ({
  style: text.getAttribute("class"),
  words: text.textContent,
  edges: edges(text),
  room: edges(text.hasAttribute("class") ? text.parentNode.firstElementChild : text.ownerSVGElement),
  xs: text.textContent.split("").map((_, at) => text.getExtentOfChar(at).x),
}));
document.body.textContent = JSON.stringify(texts);
"""


def view(lines):
    """Returns each text in the world's chart, with its edges, those of its box or page, and each letter's x."""
    chart = run(lines)
    assert chart.code == 0, chart.stderr
    Path("page.html").write_text(f"<meta charset=utf-8><body>{chart.stdout}<script>{MEASURE}</script>", "utf-8")
    options = ["--headless", "--no-sandbox", "--disable-background-networking", "--user-data-dir=profile"]
    page = subprocess.run(["chromium", *options, "--dump-dom", "page.html"], capture_output=True, encoding="utf-8", check=True)
    return json.loads(html.unescape(page.stdout.split("<body>")[1].split("</body>")[0]))


def test_arrow_between_hebrew_names():
    texts = view(["start שער", "area שער: Key", "area בור", "gate Door: שער -> בור needs Key"])
    [sides] = [text for text in texts if "→" in text["words"]]
    near, arrow, far = [sides["xs"][sides["words"].index(part)] for part in ["שער", "→", "בור"]]
    assert near < arrow < far, "the arrow points at the near side"


def test_no_name_reorders_the_words_around_it():
    controls = [*range(0x202A, 0x202F), *range(0x2066, 0x206A), 0x200F, 0x061C]
    stems = ["שער", "باب", "ދޮރު", "ﭏ", "ﺏ", "xש", "שx", "門", *(f"x{chr(control)}x" for control in controls)]
    lines = ["start Hub", "area Hub: Key", "end שער009", "area שער009", "path Hub <-> שער009"]
    for number, stem in enumerate(stems):
        # Between them, these have every caption and note that holds a name.
        a, b, pit, lost, key, spare, door, bog, mire = [f"{stem}{number:02}{role}" for role in range(9)]
        lines += [f"area {a}", f"area {b}", f"area {pit}", f"area {lost}: {key}, {spare}", f"drop Hub -> {a}"]
        lines += [f"path {a} <-> {b}", f"drop {b} -> {pit}", f"gate Up: {pit} <-> Hub needs Key"]
        lines += [f"gate Down: {lost} -> {a} needs Key", f"gate Shut: {a} -> {lost} needs {key} + {spare}"]
        lines += [f"area Far{number}", *(f"gate {door}: {a} -> Far{number} needs Key" for _ in range(2))]
        lines += [f"area {bog}", f"area {mire}", f"drop {a} -> {bog}", f"path {bog} <-> {mire}"]

    visible = [re.escape("".join(char for char in stem if unicodedata.category(char) != "Cf")) for stem in stems]
    name_or_letter = re.compile(f"(?:{'|'.join(visible)})[0-9]{{3}}|[^ ]")
    texts = view(lines)
    assert any("softlock from" in text["words"] for text in texts)
    for text in texts:
        letters = [(char, x) for char, x in zip(text["words"], text["xs"]) if unicodedata.category(char) != "Cf"]
        parts = name_or_letter.finditer("".join(char for char, _ in letters))
        spans = [[x for _, x in letters[part.start():part.end()]] for part in parts]
        assert all(max(left) <= min(right) for left, right in zip(spans, spans[1:])), ascii(text["words"])


def test_every_letter_has_room():
    # These are Latin, Greek, Cyrillic, and common punctuation. A long run shows a small error.
    codes = [*range(0x21, 0x7F), *range(0xA1, 0x180), *range(0x386, 0x3CF), *range(0x401, 0x460)]
    letters = [chr(code) for code in codes if chr(code) not in ":,+|" and chr(code).isprintable()]
    names = [letter * 200 for letter in [*letters, *"–—‘’“”…•‰€№™←→↔"]]
    lines = [f"world {'Ж' * 60}", "start Hub", "area Hub: Key", "area Far"]
    lines += [f"gate {name}: Hub -> Far needs Key" for name in names]
    lines += [f"area {name}{number}" for number, name in enumerate(names)]
    texts = view(lines) + view([lines[0], "start A", "area A"])
    assert sum(text["style"] == "heading" for text in texts) == len(names)
    cramped = [text for text in texts if not text["room"][0] <= text["edges"][0] <= text["edges"][1] <= text["room"][1]]
    assert not cramped, f"these stick out: {''.join(sorted({text['words'][0] for text in cramped}))}"


test_every_letter_has_room()
test_no_name_reorders_the_words_around_it()
test_arrow_between_hebrew_names()
