#!/usr/bin/env python3
"""A canceled job gets to finish its cleanup, and keeps its lock until then."""
import os
import signal

from helpers.common import is_held, wait_until, write
from helpers.jobs import Job, set_up

set_up()

# A second SIGTERM would end bash in the middle of its trap.
write("pack.sh", """
trap 'touch cleaning; until [ -e finish ]; do sleep 0.02; done; rm img' EXIT
echo half > img
touch in
sleep 20
""")

for wrappers in ["nestlock", "a"], ["nestlock", "a", "nestlock", "b,a"]:
    for _ in range(5):
        job = Job(*wrappers, "bash", "pack.sh").await_command()
        job.send("group", signal.SIGTERM)
        wait_until(lambda: os.path.exists("cleaning") or not job.members())
        assert is_held("a"), wrappers
        write("finish", "")
        assert job.end() == 128 + signal.SIGTERM
        assert not os.path.exists("img"), wrappers
        os.remove("cleaning")
        os.remove("finish")
