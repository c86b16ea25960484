#!/usr/bin/env python3
"""A locked step is an ordinary part of its job: it reads the terminal, is suspended and is killed."""
import os
import signal

from helpers.common import is_held, read, wait_until, write
from helpers.jobs import Job, set_up

set_up()

write("step.sh", "touch in; read line; echo $line > answer\n")
write("shell.sh", """
set -m
nestlock a nestlock b,a sh step.sh
echo $? > suspended
read _
fg
""")
job = Job("bash", "shell.sh", has_terminal=True).await_command()
job.send("terminal", signal.SIGTSTP)
wait_until(lambda: read("suspended") == f"{128 + signal.SIGTSTP}\n")
job.settle()
assert is_held("a")
os.write(job.terminal, b"\nhello\n")
assert job.end() == 0
assert read("answer") == "hello\n"

job = Job("nestlock", "a", "nestlock", "a", "sh", "-c", "touch in; sleep 60").await_command()
job.send("group", signal.SIGKILL)
assert job.end() == -signal.SIGKILL
wait_until(lambda: not job.members())
assert not is_held("a")

# A wrapper leaves no process of its own behind, whether it exits or is killed.
job = Job("nestlock", "a", "true")
assert job.end() == 0
assert not job.members()

job = Job("nestlock", "a", "sh", "-c", "touch in; exec sleep 60").await_command()
job.send("alone", signal.SIGKILL)
assert job.end() == -signal.SIGKILL
wait_until(lambda: [read(f"/proc/{each.pid}/comm") for each in job.members()] == ["sleep\n"])
assert is_held("a")
job.send("group", signal.SIGKILL)
