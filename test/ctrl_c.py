#!/usr/bin/env python3
"""Ctrl-C stops a bash script, unless its command catches it."""
import os
import signal

from helpers.common import is_held, read, write
from helpers.jobs import Job, set_up

set_up()


def interrupt(way, *step):
    """Returns how the script ended, and the step's exit code if the script went on."""
    write("next", "")
    job = Job("bash", "release.sh", *step, has_terminal=way == "terminal").await_command()
    job.send(way, signal.SIGINT)
    return job.end(), read("next")


write("release.sh", '"$@"\nprintf $? > next\n')
for way in "terminal", "group":
    for wrappers in [], ["nestlock", "a"], ["nestlock", "b,a", "nestlock", "a"]:
        ending = interrupt(way, *wrappers, "sh", "-c", "touch in; exec sleep 20")
        assert ending == (-signal.SIGINT, ""), (way, wrappers, ending)
        assert not is_held("a,b")

        for code in "0", "130":
            ending = interrupt(way, *wrappers, "sh", "-c", f"trap 'exit {code}' INT; touch in; sleep 20; exit 9")
            assert ending == (0, code), (way, wrappers, ending)

assert not [name for name in os.listdir("locks") if name.startswith(".record-")]
