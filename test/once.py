#!/usr/bin/env python3
"""A command gets just the signals that were sent, in any mix of ways and under any number of wrappers."""
import os
import random
import signal
import sys
import time

from helpers.common import read, wait_until, write
from helpers.jobs import FORWARDED, KEYS, PLACES, Job, processes, set_up

set_up()

write("logger.py", """
import os, signal, sys
kinds = [int(kind) for kind in sys.argv[2:]]
signal.pthread_sigmask(signal.SIG_BLOCK, kinds + [signal.SIGALRM])
signal.alarm(120)
exec(sys.argv[1])
log = open("got", "w")
print(os.getpid(), file=open("pid", "w"), flush=True)
open("in", "w").close()
while (kind := signal.sigwait(kinds + [signal.SIGALRM])) != signal.SIGALRM:
    print(int(kind), file=log, flush=True)
""")


class Logged(Job):
    """`wrappers` has their IDs, outermost first."""

    def __init__(self, depth, place="pass"):
        command = [sys.executable, "logger.py", place, *(str(int(kind)) for kind in FORWARDED)]
        super().__init__(*["nestlock", "a"] * depth, *command, has_terminal=True)
        self.await_command()
        self.logger = int(read("pid"))
        parents = {process.pid: process.parent for process in processes()}
        self.wrappers = [parents[self.logger]]
        while self.wrappers[0] != self.pid:
            self.wrappers.insert(0, parents[self.wrappers[0]])

    def got(self, at_least):
        wait_until(lambda: len(read("got").split()) >= at_least)
        self.settle()
        return [int(kind) for kind in read("got").split()]

    def finish(self):
        os.kill(self.logger, signal.SIGALRM)
        assert self.end() == 0


for _ in range(24):
    depth, place = random.randint(1, 4), random.choice(["pass", random.choice(PLACES)])
    job, kinds, sent = Logged(depth, place), random.sample(FORWARDED, 2), []
    for _ in range(8):
        kind = random.choice(kinds)
        way = random.choice(["group", "alone"] + ["terminal"] * (kind in KEYS))
        if way == "alone":
            os.kill(random.choice(job.wrappers), kind)
        else:
            job.send(way, kind)
        sent.append((way, kind))
        assert job.got(len(sent)) == [kind for _, kind in sent], (depth, place, sent, read("got").split())
    job.finish()

# The terminal's own signals also arrive when they're sent to the outer wrapper alone.
for kind in signal.SIGINT, signal.SIGQUIT:
    job = Logged(2)
    job.send("alone", kind)
    assert job.got(1) == [kind]
    job.finish()


def with_names(job, path):
    return [each.pid for each in job.members() if "nestlock" in read(f"/proc/{each.pid}/{path}")]


# Each of these picks several targets for one signal, or might. A later one still arrives.
TARGETS = {
    "timeout(1)": lambda job: [job.pid, -job.pid],
    "systemd": lambda job: [each.pid for each in job.members()],
    "pkill -P": lambda job: [each.pid for each in job.members() if each.parent == job.pid],
    "pkill": lambda job: with_names(job, "comm"),
    "pkill -f": lambda job: with_names(job, "cmdline"),
}
for name, pick in TARGETS.items():
    is_late = True
    while is_late:
        job = Logged(1)
        targets, began = pick(job), time.monotonic()
        for target in targets:
            os.kill(target, signal.SIGTERM)

        # On a busy machine they may not be sent at once.
        is_late = time.monotonic() - began > 0.004
        got = job.got(1)
        if not is_late:
            assert got == [signal.SIGTERM], name
            job.send("alone", signal.SIGTERM)
            assert job.got(2) == [signal.SIGTERM] * 2, name
        job.finish()

# However long a wrapper takes to get to a signal, it still knows how that was sent.
for stopped in "group", "alone":
    job = Logged(1)
    job.send(stopped, signal.SIGSTOP)
    job.settle()
    job.send("group", signal.SIGTERM)
    job.send("alone", signal.SIGUSR1)
    time.sleep(0.5)
    for pid in job.logger, job.pid:
        os.kill(pid, signal.SIGCONT)
    assert sorted(job.got(2)) == [signal.SIGUSR1, signal.SIGTERM], stopped
    job.finish()

# A wrapper whose witness was killed still passes signals on.
job = Logged(1)
(witness,) = {each.pid for each in job.members()} - {job.pid, job.logger}
os.kill(witness, signal.SIGKILL)
job.send("alone", signal.SIGTERM)
assert job.got(1) == [signal.SIGTERM]
job.finish()

job = Logged(200)
job.send("group", signal.SIGTERM)
job.send("alone", signal.SIGHUP)
assert job.got(2) == [signal.SIGTERM, signal.SIGHUP]
job.finish()
