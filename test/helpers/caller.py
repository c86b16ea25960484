"""caller.py STEP...: takes the first step, and then has a child or itself take the rest."""
import ctypes
import os
import signal
import subprocess
import sys

step, *rest = sys.argv[1:]
name, *words = step.split()
onward = [sys.executable, "-IS", __file__, *rest]


def become(*command):
    os.execvp(command[0], command)


if name == "wrapper":
    become("nestlock", *words, *onward)
elif name == "flock":
    become("flock", *words, *onward)
elif name == "script":
    sys.exit(subprocess.run(onward, close_fds=False).returncode)
elif name == "job":
    # It starts a job, and becomes a wrapper. The job goes on once that has its lock.
    (held, says_held), (awaits_job, job) = os.pipe(), os.pipe()
    if os.fork() == 0:
        os.close(says_held)
        os.set_inheritable(job, True)
        if os.read(held, 1):
            become(*onward)
        sys.exit()
    os.dup2(awaits_job, 0)
    os.dup2(says_held, 1)
    become("nestlock", *words, "sh", "-c", "echo; cat")
elif name == "reuse":
    # clone3 can give a child this ID, without waiting for it to come round. Where it can't, any will do.
    pid = ctypes.c_int(int(words[0]))
    options = (ctypes.c_uint64 * 10)(0, 0, 0, 0, signal.SIGCHLD, 0, 0, 0, ctypes.addressof(pid), 1)
    if ctypes.PyDLL(None).syscall(435, options, ctypes.sizeof(options)) <= 0:
        become(*onward)
    os.wait()
elif name == "close":
    os.closerange(100, 200)
    become(*onward)
elif name == "unset":
    become("env", "-u", "NESTLOCK_CHAIN", *onward)
elif name == "through":
    become(*words, *onward)
elif name == "ask":
    become("sh", "-c", 'for _ in $(seq 20); do nestlock -t 5ms "$@" true; echo $?; done', "sh", *words)
