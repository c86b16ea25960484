"""For the scripts that signal a job."""
import collections
import os
import pty
import signal
import time

from helpers.common import read, use_folder, wait_until

FORWARDED = [signal.SIGTERM, signal.SIGHUP, signal.SIGINT, signal.SIGQUIT, signal.SIGUSR1, signal.SIGUSR2]
KEYS = {signal.SIGINT: b"\x03", signal.SIGQUIT: b"\x1c", signal.SIGTSTP: b"\x1a"}

# Python that leaves a command in the wrappers' group, or puts it in the background as timeout(1) does, in
# the foreground as a shell does, or in a new session.
PLACES = [
    "pass",
    "os.setpgid(0, 0)",
    "signal.signal(signal.SIGTTOU, signal.SIG_IGN); os.setpgid(0, 0); os.tcsetpgrp(0, os.getpid())",
    "os.setsid()",
]

Process = collections.namedtuple("Process", "pid state parent session")


def set_up(time_limit=300):
    """Makes the folder of locks, and has jobs start with no signal ignored."""
    use_folder()
    for kind in FORWARDED:
        signal.signal(kind, signal.SIG_DFL)
    signal.alarm(time_limit)


def processes():
    for pid in filter(str.isdigit, os.listdir("/proc")):
        if fields := read(f"/proc/{pid}/stat").rpartition(")")[2].split():
            yield Process(int(pid), fields[0], int(fields[1]), int(fields[3]))


class Job:
    """A command line in a session of its own, with a terminal or else its standard error in `errors`."""

    def __init__(self, *words, has_terminal=False):
        if has_terminal:
            self.pid, self.terminal = pty.fork()
            if self.pid == 0:
                os.execvp(words[0], words)
        else:
            errors = (os.POSIX_SPAWN_OPEN, 2, "errors", os.O_WRONLY | os.O_CREAT | os.O_TRUNC, 0o644)
            self.pid = os.posix_spawnp(words[0], words, os.environ, file_actions=[errors], setsid=True)
            self.terminal = None

    def await_command(self):
        """Waits for the command to create `in`, and for what it starts next."""
        wait_until(lambda: os.path.exists("in"))
        os.remove("in")
        self.settle()
        return self

    def members(self):
        """Returns the processes in its session, and their children."""
        living = [process for process in processes() if process.state != "Z"]
        in_session = {process.pid for process in living if process.session == self.pid}
        return [process for process in living if {process.pid, process.parent} & in_session]

    def settle(self):
        """Waits until none of its processes has run for a moment, however busy the machine is."""

        def activity():
            return [(each.state, read(f"/proc/{each.pid}/status").partition("voluntary")[2]) for each in self.members()]

        def is_quiet():
            before = activity()
            time.sleep(0.03)
            return activity() == before and all(state in "ST" for state, _ in before)

        wait_until(is_quiet)

    def send(self, way, kind):
        if way == "terminal":
            os.write(self.terminal, KEYS[kind])
        else:
            os.kill({"group": -self.pid, "alone": self.pid}[way], kind)

    def end(self):
        """Returns its exit code, or minus the signal that it died of."""
        status = os.waitpid(self.pid, 0)[1]
        if self.terminal is not None:
            os.close(self.terminal)
        return os.waitstatus_to_exitcode(status)
