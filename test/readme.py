#!/usr/bin/env python3
# Runs README.md's examples, to check that each prints what's shown.
import re
import shutil
import textwrap
from pathlib import Path

from program import run

PROJECT = Path(__file__).resolve().parent.parent
README = (PROJECT / "README.md").read_text("utf-8")
shutil.copytree(PROJECT / "examples", "examples")
Path("tmp").mkdir()


def test_the_world_is_shown_as_it_is():
    assert textwrap.indent(Path("examples/little-cave.world").read_text("utf-8"), "    ") in README


def test_each_example_prints_what_is_shown():
    codes = []
    for arguments, shown in re.findall(r"(?m)^    \$ tmp/main (.*)\n((?:    .*\n)*)", README):
        result = run([], *arguments.split())
        assert result.stderr + result.stdout == textwrap.dedent(shown), result
        codes.append(result.code)
    assert codes == [0, 3, 0] and Path("tmp/chart.svg").exists()


test_the_world_is_shown_as_it_is()
test_each_example_prints_what_is_shown()
