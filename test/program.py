# Runs the built program, and reads what it prints, for the scripts beside this file.
import hashlib
import os
import re
import subprocess
import xml.etree.ElementTree as xml
from collections import namedtuple

Result = namedtuple("Result", "code stdout stderr")


def run(world, *arguments):
    """The world is the program's standard input: a list of lines, or an open file."""
    source = {"input": "\n".join(world).encode()} if isinstance(world, list) else {"stdin": world}
    result = subprocess.run([os.environ["PROGRAM"], *arguments], **source, capture_output=True, timeout=60)

    # A development build says so when it starts to skip a library's slow checks.
    stderr = re.sub("(?m)^note: Testing a `require` .*\n", "", result.stderr.decode())
    return Result(result.returncode, result.stdout.decode(), stderr)


def texts_in(chart):
    """Returns every text in the chart as a (class, words) pair, by a real XML parser."""
    return [(text.get("class"), text.text) for text in xml.fromstring(chart).iter("{http://www.w3.org/2000/svg}text")]


def digest(printed):
    return hashlib.sha256(printed.encode()).hexdigest()[:32]
