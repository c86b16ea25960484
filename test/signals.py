#!/usr/bin/env python3
"""Signals reach the command once, and the lock is held while it cleans up."""
import os
import pty
import signal
import subprocess
import sys
import time

from helpers.common import NESTLOCK, is_held
from helpers.jobs import FORWARDED, KEYS, PLACES, set_up

set_up(time_limit=100)
NESTED = [NESTLOCK, "a", NESTLOCK, "a"]

# Waits for a signal, and then for a line of input. Its exit code counts the signals that it got.
COUNTER = """
import signal, sys
kind = int(sys.argv[1])
signal.pthread_sigmask(signal.SIG_BLOCK, [kind])
print("ready", flush=True)
signal.sigtimedwait([kind], 30) or sys.exit(40)
print("cleaning", flush=True)
input()
sys.exit(42 if signal.sigtimedwait([kind], 0.2) else 41)
"""


def counter(kind, setup=""):
    return NESTED + [sys.executable, "-c", setup + COUNTER, str(int(kind))]


for kind in FORWARDED:
    wrapper = subprocess.Popen(
        counter(kind), stdin=subprocess.PIPE, stdout=subprocess.PIPE, start_new_session=True
    )
    assert wrapper.stdout.readline() == b"ready\n"
    wrapper.send_signal(kind)
    assert wrapper.stdout.readline() == b"cleaning\n", kind
    assert is_held("a")
    wrapper.communicate(b"\n")
    assert wrapper.returncode == 41, (kind, wrapper.returncode)


def read_until(terminal, awaited):
    output = b""
    while awaited not in output:
        output += os.read(terminal, 100)


# At a terminal, each signal arrives once, wherever the command has put itself.
for kind in FORWARDED:
    for place in PLACES:
        pid, terminal = pty.fork()
        if pid == 0:
            os.execv(NESTLOCK, counter(kind, f"import os, signal; input = lambda: None; {place}"))
        read_until(terminal, b"ready\r\n")
        if kind in KEYS:
            os.write(terminal, KEYS[kind])
        else:
            os.kill(pid, kind)
        assert os.waitstatus_to_exitcode(os.waitpid(pid, 0)[1]) == 41, (kind, place)

assert subprocess.run(NESTED + ["sh", "-c", "kill -INT $$"]).returncode == -signal.SIGINT
assert subprocess.run(NESTED + ["sh", "-c", "kill -KILL $$"]).returncode == 137

# A request that's still waiting just ends, and never runs its command.
holder = subprocess.Popen(NESTED + ["sh", "-c", "echo; cat"], stdin=subprocess.PIPE, stdout=subprocess.PIPE)
holder.stdout.readline()
waiter = subprocess.Popen([NESTLOCK, "a", "touch", "ran"])
time.sleep(0.2)
waiter.terminate()
assert waiter.wait() == -signal.SIGTERM
holder.communicate()
assert not os.path.exists("ran")
