#!/usr/bin/env python3
# Runs the built program, and reads what it draws with a real XML parser.
import os
import subprocess
import time
import xml.etree.ElementTree as xml


def chart(source):
    """Returns every text in the world's chart, as a (class, words) pair."""
    with open("world", "w", encoding="utf-8") as file:
        file.write(source)
    subprocess.run([os.environ["PROGRAM"], "world", "--out", "chart.svg"], check=True)
    texts = xml.parse("chart.svg").iter("{http://www.w3.org/2000/svg}text")
    return [(text.get("class"), text.text) for text in texts]


def test_awkward_names():
    for name in ["</text><script>", "Tom & Jerry's \"Den\"", "]]>", "洞窟 🗝", "W" * 500]:
        texts = chart(f"""
            world {name}\x01\uffff
            start {name}
            area {name}: {name}
            area Beyond
            gate {name}: {name} <-> Beyond needs {name}
            """)
        for style in ["caption", "ability", "heading", "key"]:
            assert (style, name) in texts, (style, name)


def test_large_world():
    # Each ability is ten areas on from the last, behind a gate that's back at the start.
    lines = ["start Room 0"]
    for room in range(2000):
        wing, step = divmod(room, 10)
        lines.append(f"area Room {room}" + (f": Ability {wing}" if step == 9 else ""))
        if step > 0:
            lines.append(f"path Room {room - 1} <-> Room {room}")
        elif wing > 0:
            lines.append(f"gate Gate {wing}: Room 0 <-> Room {room} needs Ability {wing - 1}")

    started = time.monotonic()
    texts = chart("\n".join(lines))
    print(f"2,000 areas in 200 waves took {time.monotonic() - started:.1f} s")
    assert (None, "2,000 areas · 200 waves · up to 1 goal open at once · 0 of 199 gates bypassable") in texts
    assert [words for style, words in texts if style == "ability"] == [f"Ability {n}" for n in range(199)]
    assert ("treasure", "Ability 199") in texts  # No gate asks for the last one.
    assert texts.count(("note", "long return to wave 1")) == 197


test_awkward_names()
test_large_world()
