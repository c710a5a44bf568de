#!/usr/bin/env python3
# Opens charts in Chromium, to see where a real viewer puts their letters.
import html
import json
import os
import shutil
import subprocess
import sys
from pathlib import Path

if not shutil.which("chromium"):
    Path(os.environ["SKIP_FILE"]).write_text("Chromium isn't installed")
    sys.exit(0)

MEASURE = """
const texts = [...document.querySelectorAll("text")].map(text => ({
  style: text.getAttribute("class"),
  words: text.textContent,
  xs: text.textContent.split("").map((_, at) => text.getExtentOfChar(at).x),
}));
document.body.textContent = JSON.stringify(texts);
"""


def view(source):
    """Returns each text in the world's chart, with the left edge of each of its letters."""
    chart = subprocess.run([os.environ["PROGRAM"]], input=source, capture_output=True, encoding="utf-8", check=True)
    Path("page.html").write_text(f"<meta charset=utf-8><body>{chart.stdout}<script>{MEASURE}</script>", "utf-8")
    options = ["--headless", "--no-sandbox", "--disable-background-networking", "--user-data-dir=profile"]
    page = subprocess.run(["chromium", *options, "--dump-dom", "page.html"], capture_output=True, encoding="utf-8", check=True)
    return json.loads(html.unescape(page.stdout.split("<body>")[1].split("</body>")[0]))


def test_arrow_between_hebrew_names():
    texts = view("start שער\narea שער: Key\narea בור\ngate Door: שער -> בור needs Key")
    [sides] = [text for text in texts if "→" in text["words"]]
    near, arrow, far = [sides["xs"][sides["words"].index(part)] for part in ["שער", "→", "בור"]]
    assert near < arrow < far, "the arrow points at the near side"


test_arrow_between_hebrew_names()
