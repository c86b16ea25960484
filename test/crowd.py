#!/usr/bin/env python3
"""Random trees of scripts run at once, and a log of their holds is checked against the rules."""
import os
import random
import subprocess
import sys

from helpers.common import make_folder

NAMES = "abc"
seed = int(sys.argv[1]) if len(sys.argv) > 1 else 1
FOLDERS = sys.argv[2:] or ["locks"]
LONGEST_LIST = int(os.environ.get("LONGEST_LIST", 1))
LOCKS = [(folder, name) for folder in FOLDERS for name in NAMES]
rng = random.Random(seed)
for folder in FOLDERS:
    make_folder(folder, NAMES)

# A script's name begins with its callers' names, as in "3.0.2.".
requests = {}
forbidden = {}


def is_forbidden(held, lock, is_shared):
    modes = [was_shared for name, was_shared in held if name == lock]
    if modes:
        return any(modes) and not is_shared
    return any(name[0] == lock[0] and name > lock for name, _ in held)


def pick_locks():
    folder, first = rng.choice(LOCKS)
    others = rng.sample(NAMES.replace(first, ""), rng.randrange(LONGEST_LIST)) if LONGEST_LIST > 1 else []
    return [(folder, name) for name in [first] + others]


def call(name, held):
    """Writes a script and its descendants, and returns the line that starts it."""
    locks, is_shared = pick_locks(), rng.random() < 0.3
    requests[name] = (set(locks), is_shared)

    # A list is allowed just if a wrapper for each lock would be, one inside the other in order of rank.
    for lock in sorted(locks):
        if is_forbidden(held, lock, is_shared):
            forbidden.setdefault(name, lock[1])
        held = held + [(lock, is_shared)]
    children = []
    if name not in forbidden and name.count(".") <= 3:
        children = [call(f"{name}{n}.", held) for n in range(rng.randint(1, 4))]

    # Some scripts leave their children running.
    ending = "wait" if rng.random() < 0.8 else ""
    with open(f"{name}sh", "w") as script:
        lines = [f"echo in {name} >> log", *children, "sleep 0.005", ending, f"echo out {name} >> log"]
        script.write("\n".join(lines))
    option = "--shared" if is_shared else ""
    listed = ",".join(lock[1] for lock in locks)
    return f'("$PROGRAM" {option} -d {locks[0][0]} {listed} sh {name}sh 2> {name}errors; echo $? {name} >> log) &'


# The output closes once the last orphan has exited.
top = "\n".join(call(f"{n}.", []) for n in range(24))
subprocess.run(["sh", "-c", top], stdout=subprocess.PIPE, timeout=240, check=True)

inside, entered, codes = set(), set(), {}
for line in open("log"):
    event, name = line.split()
    if event == "in":
        locks, is_shared = requests[name]
        for other in inside:
            if requests[other][0] & locks and not name.startswith(other):
                assert is_shared and requests[other][1], f"{name} and {other} both had one of {locks}"
        inside.add(name)
        entered.add(name)
    elif event == "out":
        inside.remove(name)
    else:
        codes[name] = int(event)

deadlocks = 0
for name in requests:
    caller = name[: name.rfind(".", 0, -1) + 1]
    if caller and caller not in entered:
        continue
    errors = open(f"{name}errors").read()
    outcome = (codes[name], name in entered)
    if name in forbidden:
        assert outcome == (123, False) and "would deadlock" not in errors, (name, outcome, errors)
        assert f"asks for {forbidden[name]} (" in errors, (name, errors)
    elif "would deadlock" in errors:
        assert outcome == (123, False), (name, outcome)
        deadlocks += 1
    else:
        assert outcome == (0, True), (name, outcome, errors)

assert not inside and len(entered) > 50
print(f"{len(entered)} holds, {len(codes) - len(entered)} refusals, {deadlocks} of them for a deadlock")
