#!/usr/bin/env python3
# Runs the built program on real links and redirected input, which the simulated machine doesn't have.
import os
from pathlib import Path

from program import run

SOURCE = "start A\narea A: Key\n"
Path("world").write_text(SOURCE)
os.symlink("world", "soft")
os.link("world", "hard")


def run_redirected(*arguments):
    with open("world") as world:
        return run(world, *arguments)


def test_the_world_is_never_overwritten():
    for operands in [["world"], []]:
        for out in ["world", "soft", "hard"]:
            result = run_redirected(*operands, "--out", out)
            assert result.code == 2 and "would replace a world" in result.stderr, result
            assert Path(out).read_text() == SOURCE


def test_redirected_input_is_charted():
    chart = run_redirected("world").stdout
    assert ">Key<" in chart and run_redirected().stdout == chart
    for _ in ["a new file", "an old one"]:
        assert run_redirected("--out", "chart.svg").code == 0
        assert Path("chart.svg").read_text() == chart


test_the_world_is_never_overwritten()
test_redirected_input_is_charted()
