#!/usr/bin/env python3
"""README.md's rule for a hold whose taker is gone, tried on random requests by a user who can't read it.

Wherever the rule says that the hold is a caller's, the request is refused and doesn't wait. Anywhere else
it gets what a stranger would.
"""
import random
import shutil
import subprocess

from helpers.common import AS_USER, needs_root, use_folder

needs_root()
use_folder()
shutil.copy("/bin/sh", "bin/sudo")

HOLD = "exec 3<&0; echo; cat <&3"
STAY = """-c '"$@"; exit' -"""

# Each takes b, and says whether its holder can't be told by that user.
HOLDERS = {
    f"nestlock MODE b sh -c '{HOLD} &'; echo": True,
    f"exec 9>> locks/b.0.lock; flock MODE 9; echo; {HOLD}": True,
    f"{AS_USER} nestlock MODE b sh -c '{HOLD} &'; echo": False,
    f"nestlock MODE b sh -c 'echo; {HOLD}'": False,
}

# Each starts a session, and says whether that leaves the user beneath a caller who may have any such hold.
CALLERS = {
    f"setsid -w {AS_USER}": False,
    f"setsid -w {AS_USER} sh {STAY} nestlock a sh {STAY}": False,
    f"setsid -w sh {STAY} {AS_USER}": False,
    f"setsid -w sh {STAY} nestlock a {AS_USER}": False,
    f"setsid -w sh {STAY} sh {STAY} {AS_USER}": True,
    f"setsid -w sh {STAY} sh {STAY} {AS_USER} sh {STAY} nestlock a": True,
    f"setsid -w sudo {STAY} {AS_USER}": True,
}

for _ in range(150):
    holder, caller = random.choice(list(HOLDERS)), random.choice(list(CALLERS))
    held, wanted = random.choice(["", "-s"]), random.choice(["", "-s"])
    locks, timeout = random.choice(["b", "b", "c,b", "c"]), random.choice(["0s", "20ms"])
    is_in_the_way = "b" in locks and not (held and wanted)
    expected = 0 if not is_in_the_way else 123 if HOLDERS[holder] and CALLERS[caller] else 124

    line = holder.replace("MODE", held)
    with subprocess.Popen(line, shell=True, stdin=subprocess.PIPE, stdout=subprocess.PIPE) as holding:
        assert holding.stdout.read(2) == b"\n\n"
        request = f"{caller} nestlock {wanted} -t {timeout} {locks} true"
        asked = subprocess.run(request, shell=True, capture_output=True, text=True)
    assert asked.returncode == expected, (line, request, expected, asked.returncode, asked.stderr)
    subprocess.run(["nestlock", "-t", "20s", "b", "true"], check=True)
