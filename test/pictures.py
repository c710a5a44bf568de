#!/usr/bin/env python3
# Runs the built program, and reads what it draws with a real XML parser.
from pathlib import Path

from program import run, texts_in


def chart(source):
    """Returns every text in the chart that's saved from this world's file."""
    Path("world").write_text(source, "utf-8")
    assert run([], "world", "--out", "chart.svg").code == 0
    return texts_in(Path("chart.svg").read_bytes())


def test_awkward_names():
    for name in ["</text><script>", "Tom & Jerry's \"Den\"", "]]>", "洞窟 🗝", "W" * 500]:
        texts = chart(f"""
            world {name}\x01\uffff
            start {name}
            area {name}: {name}
            area Beyond
            gate {name}: {name} <-> Beyond needs {name}
            """)
        for style in ["caption", "ability", "heading", "key"]:
            assert (style, name) in texts, (style, name)


test_awkward_names()
