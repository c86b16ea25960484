#!/usr/bin/env python3
"""A command gets just the signals that were sent, in any mix of ways and under any number of wrappers."""
import os
import random
import signal
import sys

from canceling import FORWARDED, KEYS, Job, processes, read, wait_until, write

write("logger.py", """
import os, signal, sys
kinds = [int(kind) for kind in sys.argv[2:]]
signal.pthread_sigmask(signal.SIG_BLOCK, kinds + [signal.SIGALRM, signal.SIGTTOU])
exec(sys.argv[1])
log = open("got", "w")
print(os.getpid(), file=open("pid", "w"), flush=True)
open("in", "w").close()
while (kind := signal.sigwait(kinds + [signal.SIGALRM])) != signal.SIGALRM:
    print(int(kind), file=log, flush=True)
""")

# The command may leave the wrappers' group, as timeout(1), a shell and setsid(1) do.
PLACES = ["pass", "os.setpgid(0, 0)", "os.setpgid(0, 0); os.tcsetpgrp(0, os.getpid())", "os.setsid()"]


def line_of(job):
    """Returns the wrappers' IDs, outermost first, and then the command's."""
    parents = {process.pid: process.parent for process in processes()}
    line = [int(read("pid"))]
    while line[0] != job.pid:
        line.insert(0, parents[line[0]])
    return line


for _ in range(24):
    depth, place = random.randint(1, 4), random.choice(["pass", random.choice(PLACES)])
    command = [sys.executable, "logger.py", place, *(str(int(kind)) for kind in FORWARDED)]
    job = Job(*["nestlock", "a"] * depth, *command, has_terminal=True).await_command()
    *wrappers, logger = line_of(job)
    kinds, sent = random.sample(FORWARDED, 2), []
    for _ in range(8):
        kind = random.choice(kinds)
        way = random.choice(["group", "alone"] + ["terminal"] * (kind in KEYS))
        if way == "alone":
            os.kill(random.choice(wrappers), kind)
        else:
            job.send(way, kind)
        sent.append((way, int(kind)))
        wait_until(lambda: len(read("got").split()) >= len(sent))
        job.settle()
        assert read("got").split() == [str(kind) for _, kind in sent], (depth, place, sent, read("got").split())

    os.kill(logger, signal.SIGALRM)
    assert job.end() == 0
