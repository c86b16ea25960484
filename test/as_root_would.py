#!/usr/bin/env python3
"""An ordinary user's request gets the answer that root's does, beneath a random line of callers.

Root reads its callers' descriptors. That user has to do without, while other programs keep /proc/locks
moving. A caller may have the ID of a wrapper that left c to a daemon.
"""
import os
import random
import subprocess
import sys
import tempfile

from helpers.common import AS_USER, HELPERS, churning, make_folder, needs_root

needs_root()
os.environ["NESTLOCK_DIR"] = "locks"


def answers(steps):
    folder = tempfile.mkdtemp(dir=".")
    make_folder(f"{folder}/locks")
    leaves_daemon = f"exec {AS_USER} nestlock -s c sh -c 'exec 3<&0; cat <&3 &'"
    with subprocess.Popen(leaves_daemon, shell=True, cwd=folder, stdin=subprocess.PIPE) as earlier:
        assert earlier.wait() == 0
        line = [sys.executable, "-IS", f"{HELPERS}/caller.py", *(step.format(earlier.pid) for step in steps)]
        return set(subprocess.run(line, cwd=folder, capture_output=True, text=True, timeout=60).stdout.split())


def draw():
    steps = []
    for lock in sorted(random.sample("ab", random.randint(1, 2))):
        mode = random.choice(["", "", "-s"])
        steps.append(
            random.choice([f"wrapper {mode} {lock}", f"job {mode} {lock}", f"flock -o {mode} locks/{lock}.0.lock"])
        )
        steps += random.sample(["script", "close", "unset"], random.choice([0, 0, 1, 3]))
    if random.randrange(3):
        steps.insert(random.randrange(len(steps)), "reuse {}")
    return steps + [f"ask {random.choice(['', '-s'])} {random.choice('abc')}"]


with churning(300):
    for _ in range(40):
        steps = draw()
        expected = answers(steps)

        # Only root can choose an ID.
        earliest = steps.index("reuse {}") + 1 if "reuse {}" in steps else 0
        steps.insert(random.randrange(earliest, len(steps)), f"through {AS_USER}")
        assert (got := answers(steps)) == expected, (steps, got, expected)
