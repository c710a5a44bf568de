#!/usr/bin/env python3
# Runs the built program on real links and redirected input, which the simulated machine doesn't have.
import os
import subprocess
from pathlib import Path

SOURCE = "start A\narea A: Key\n"
Path("world").write_text(SOURCE)
os.symlink("world", "soft")
os.link("world", "hard")


def run(*arguments):
    with open("world") as world:
        return subprocess.run([os.environ["PROGRAM"], *arguments], stdin=world, capture_output=True, text=True)


def test_the_world_is_never_overwritten():
    for operands in [["world"], []]:
        for out in ["world", "soft", "hard"]:
            result = run(*operands, "--out", out)
            assert result.returncode == 2 and "would replace a world" in result.stderr, result
            assert Path(out).read_text() == SOURCE


def test_redirected_input_is_charted():
    chart = run("world").stdout
    assert ">Key<" in chart and run().stdout == chart
    for _ in ["a new file", "an old one"]:
        assert run("--out", "chart.svg").returncode == 0
        assert Path("chart.svg").read_text() == chart


test_the_world_is_never_overwritten()
test_redirected_input_is_charted()
