#!/usr/bin/env python3
"""A signal ends a call whenever it comes: before the lock, as the command starts, or after that."""
import os
import random
import resource
import signal
import time

from helpers.common import is_held, read, wait_until
from helpers.jobs import FORWARDED, KEYS, Job, processes, set_up

set_up()

resource.setrlimit(resource.RLIMIT_CORE, (0, 0))
CALLS = [["nestlock", "a"], ["nestlock", "b,a"], ["nestlock", "a", "nestlock", "a"]]


def start(call, *command, **options):
    """Returns at a random moment of the call's start."""
    began = time.monotonic()
    assert Job(*call, "true").end() == 0
    span = time.monotonic() - began

    job = Job(*call, *command, **options)
    wait_until(lambda: read(f"/proc/{job.pid}/comm") == "nestlock\n", pause=0)
    time.sleep(random.uniform(0, 1.2 * span))
    return job


for _ in range(600):
    way, call = random.choice(["terminal", "group", "alone"]), random.choice(CALLS)
    kind = random.choice([signal.SIGINT, random.choice(FORWARDED)])
    job = start(call, "sleep", "20", has_terminal=True)
    job.send(way if way != "terminal" or kind in KEYS else "group", kind)
    ending = job.end()
    assert ending == -kind or (ending == 128 + kind and kind != signal.SIGINT), (way, call, kind, ending)

# A Ctrl-C from before the command started stops the script, even if that command ends at once or can't be
# found. The wrapper is stopped meanwhile, to be sure of which came first.
for _ in range(600):
    command = random.choice([["touch", "started"], ["no-such-command"]])
    job = start(random.choice(CALLS[:2]), *command)
    job.send("alone", signal.SIGSTOP)
    os.waitid(os.P_PID, job.pid, os.WSTOPPED | os.WEXITED | os.WNOWAIT)
    has_child = any(process.parent == job.pid for process in processes())
    is_late = has_child or os.path.exists("started") or "not found" in read("errors")
    job.send("group", signal.SIGINT)
    job.send("group", signal.SIGCONT)
    ending = job.end()
    assert ending == -signal.SIGINT or is_late, (command, ending)
    if os.path.exists("started"):
        os.remove("started")

# A script's background job ignores Ctrl-C, at any of those moments.
signal.signal(signal.SIGINT, signal.SIG_IGN)
for _ in range(200):
    job = start(random.choice(CALLS), "true")
    job.send("group", signal.SIGINT)
    assert job.end() == 0

assert not is_held("a,b")
