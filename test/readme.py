#!/usr/bin/env python3
"""README.md's examples run as shown, one after another in one shell."""
import re
import subprocess

from helpers.common import HELPERS, read


def plain(text):
    return re.sub(r"pid \d+| for \d+s", "", text)


readme = read(f"{HELPERS}/../../README.md")
examples = re.findall(r"```sh\n([^`]*)```\n```text\n([^`]*)```", readme)
assert examples and 4 * len(examples) == readme.count("```"), "an example has no output beneath it"

script = "".join(f'{lines}echo "ended with $?"\n' for lines, _ in examples)
expected = "".join(f"{output}ended with 0\n" for _, output in examples)
ran = subprocess.run(["sh", "-c", script], stdout=subprocess.PIPE, stderr=subprocess.STDOUT, text=True, timeout=120)
assert plain(ran.stdout) == plain(expected), ran.stdout
