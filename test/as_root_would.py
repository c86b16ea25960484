#!/usr/bin/env python3
"""An ordinary user's request gets the answer that root's does, beneath a random line of callers.

Root reads its callers' descriptors. That user, played as in shared_folder.sh, has to do without, while
other programs keep /proc/locks moving. A caller may have the ID of a wrapper that left c to a daemon.
"""
import fcntl
import os
import random
import subprocess
import sys
import tempfile

if os.getuid() != 0 or subprocess.run("setpriv --bounding-set=-all true", shell=True).returncode != 0:
    with open(os.environ["SKIP_FILE"], "w") as reason:
        reason.write("it needs root, and setpriv")
    sys.exit()

HERE = os.path.dirname(os.path.abspath(__file__))
os.mkdir("bin")
os.symlink(os.environ["PROGRAM"], "bin/nestlock")
os.environ.update(PATH=f"{os.getcwd()}/bin:{os.environ['PATH']}", NESTLOCK_DIR="locks")
os.environ.pop("NESTLOCK_CHAIN", None)


def answers(steps):
    folder = tempfile.mkdtemp(dir=".")
    os.mkdir(f"{folder}/locks")
    with open(f"{folder}/locks/ranks", "w") as ranks:
        ranks.write("a\nb\nc\n")

    leaves_daemon = "exec setpriv --bounding-set=-all nestlock -s c sh -c 'exec 3<&0; cat <&3 &'"
    with subprocess.Popen(leaves_daemon, shell=True, cwd=folder, stdin=subprocess.PIPE) as earlier:
        assert earlier.wait() == 0
        line = [sys.executable, "-IS", f"{HERE}/helpers/caller.py", *(step.format(earlier.pid) for step in steps)]
        return set(subprocess.run(line, cwd=folder, capture_output=True, text=True, timeout=60).stdout.split())


def draw():
    steps = []
    for lock in sorted(random.sample("ab", random.randint(1, 2))):
        mode = random.choice(["", "", "-s"])
        steps.append(
            random.choice([f"wrapper {mode} {lock}", f"job {mode} {lock}", f"flock -o {mode} locks/{lock}.0.lock"])
        )
        steps += random.sample(["script", "close", "unset"], random.choice([0, 0, 1, 3]))
    if random.randrange(3):
        steps.insert(random.randrange(len(steps)), "reuse {}")
    return steps + [f"ask {random.choice(['', '-s'])} {random.choice('abc')}"]


# See take_turn_with_table, in helpers/common.sh.
turn = open(f"{HERE}/helpers/churn.py")
fcntl.flock(turn, fcntl.LOCK_EX)
open("churning", "w").close()
churners = [subprocess.Popen([sys.executable, f"{HERE}/helpers/churn.py", "300"]) for _ in range(2)]
try:
    for _ in range(40):
        steps = draw()
        expected = answers(steps)

        # Only root can choose an ID.
        earliest = steps.index("reuse {}") + 1 if "reuse {}" in steps else 0
        steps.insert(random.randrange(earliest, len(steps)), "user")
        assert (got := answers(steps)) == expected, (steps, got, expected)
finally:
    os.remove("churning")
    for churner in churners:
        churner.wait()
