#!/usr/bin/env python3
"""Signals reach the command once, and the lock is held while it cleans up."""
import os
import pty
import signal
import subprocess
import sys
import time

os.mkdir("locks")
with open("locks/ranks", "w") as ranks:
    ranks.write("a\n")
os.environ["NESTLOCK_DIR"] = "locks"
os.environ.pop("NESTLOCK_CHAIN", None)
signal.alarm(100)
NESTLOCK = os.environ["PROGRAM"]
NESTED = [NESTLOCK, "a", NESTLOCK, "a"]
FORWARDED = [signal.SIGTERM, signal.SIGHUP, signal.SIGINT, signal.SIGQUIT, signal.SIGUSR1, signal.SIGUSR2]
for kind in FORWARDED:
    signal.signal(kind, signal.SIG_DFL)

# Waits for a signal, and then for a line of input. Its exit code counts the signals that it got.
COUNTER = """
import signal, sys
kind = int(sys.argv[1])
signal.pthread_sigmask(signal.SIG_BLOCK, [kind])
print("ready", flush=True)
signal.sigtimedwait([kind], 30) or sys.exit(40)
print("cleaning", flush=True)
input()
sys.exit(42 if signal.sigtimedwait([kind], 0.2) else 41)
"""


def counter(kind, setup=""):
    return NESTED + [sys.executable, "-c", setup + COUNTER, str(int(kind))]


for kind in FORWARDED:
    wrapper = subprocess.Popen(
        counter(kind), stdin=subprocess.PIPE, stdout=subprocess.PIPE, start_new_session=True
    )
    assert wrapper.stdout.readline() == b"ready\n"
    wrapper.send_signal(kind)
    assert wrapper.stdout.readline() == b"cleaning\n", kind
    assert subprocess.run([NESTLOCK, "-t", "0s", "a", "true"], capture_output=True).returncode == 124
    wrapper.communicate(b"\n")
    assert wrapper.returncode == 41, (kind, wrapper.returncode)

# At a terminal, each signal arrives once, wherever the command has put itself: in the wrappers'
# group, in the background as timeout(1) does, in the foreground as a shell does, or in a new session.
KEYS = {signal.SIGINT: b"\x03", signal.SIGQUIT: b"\x1c"}
PLACES = [
    "pass",
    "os.setpgid(0, 0)",
    "signal.signal(signal.SIGTTOU, signal.SIG_IGN); os.setpgid(0, 0); os.tcsetpgrp(0, os.getpid())",
    "os.setsid()",
]


def read_until(terminal, awaited):
    output = b""
    while awaited not in output:
        output += os.read(terminal, 100)


for kind in FORWARDED:
    for place in PLACES:
        pid, terminal = pty.fork()
        if pid == 0:
            os.execv(NESTLOCK, counter(kind, f"import os, signal; input = lambda: None; {place}"))
        read_until(terminal, b"ready\r\n")
        if kind in KEYS:
            os.write(terminal, KEYS[kind])
        else:
            os.kill(pid, kind)
        assert os.waitstatus_to_exitcode(os.waitpid(pid, 0)[1]) == 41, (kind, place)

assert subprocess.run(NESTED + ["sh", "-c", "kill -INT $$"]).returncode == -signal.SIGINT
assert subprocess.run(NESTED + ["sh", "-c", "kill -KILL $$"]).returncode == 137

# A request that's still waiting just ends, and never runs its command.
holder = subprocess.Popen(NESTED + ["sh", "-c", "echo; cat"], stdin=subprocess.PIPE, stdout=subprocess.PIPE)
holder.stdout.readline()
waiter = subprocess.Popen([NESTLOCK, "a", "touch", "ran"])
time.sleep(0.2)
waiter.terminate()
assert waiter.wait() == -signal.SIGTERM
holder.communicate()
assert not os.path.exists("ran")
