"""Imported by the scripts that cancel a job. Puts nestlock on the PATH, with the locks a, b and c."""
import collections
import contextlib
import os
import pty
import signal
import subprocess
import time

FORWARDED = [signal.SIGTERM, signal.SIGHUP, signal.SIGINT, signal.SIGQUIT, signal.SIGUSR1, signal.SIGUSR2]
KEYS = {signal.SIGINT: b"\x03", signal.SIGQUIT: b"\x1c", signal.SIGTSTP: b"\x1a"}
Process = collections.namedtuple("Process", "pid state parent session")


def write(path, text):
    with open(path, "w") as file:
        file.write(text)


def read(path):
    """Returns "" for a file that isn't there, or a process that has gone."""
    with contextlib.suppress(FileNotFoundError, ProcessLookupError), open(path, errors="replace") as file:
        return file.read()
    return ""


def wait_until(is_done, pause=0.005):
    deadline = time.monotonic() + 30
    while not is_done():
        assert time.monotonic() < deadline, "gave up waiting"
        time.sleep(pause)


def processes():
    for pid in filter(str.isdigit, os.listdir("/proc")):
        if fields := read(f"/proc/{pid}/stat").rpartition(")")[2].split():
            yield Process(int(pid), fields[0], int(fields[1]), int(fields[3]))


def is_held(lock):
    return subprocess.run(["nestlock", "-t", "0s", lock, "true"], capture_output=True).returncode == 124


class Job:
    """A command line in a session of its own, with a terminal or else its standard error in `errors`."""

    def __init__(self, *words, has_terminal=False):
        if has_terminal:
            self.pid, self.terminal = pty.fork()
            if self.pid == 0:
                os.execvp(words[0], words)
        else:
            errors = (os.POSIX_SPAWN_OPEN, 2, "errors", os.O_WRONLY | os.O_CREAT | os.O_TRUNC, 0o644)
            self.pid = os.posix_spawnp(words[0], words, os.environ, file_actions=[errors], setsid=True)
            self.terminal = None

    def await_command(self):
        """Waits for the command to create `in`, and for what it starts next."""
        wait_until(lambda: os.path.exists("in"))
        os.remove("in")
        self.settle()
        return self

    def members(self):
        """Returns the processes in its session, and their children."""
        living = [process for process in processes() if process.state != "Z"]
        in_session = {process.pid for process in living if process.session == self.pid}
        return [process for process in living if {process.pid, process.parent} & in_session]

    def settle(self):
        """Waits until none of its processes has run for a moment, however busy the machine is."""

        def activity():
            return [(each.state, read(f"/proc/{each.pid}/status").partition("voluntary")[2]) for each in self.members()]

        def is_quiet():
            before = activity()
            time.sleep(0.03)
            return activity() == before and all(state in "ST" for state, _ in before)

        wait_until(is_quiet)

    def send(self, way, kind):
        if way == "terminal":
            os.write(self.terminal, KEYS[kind])
        else:
            os.kill({"group": -self.pid, "alone": self.pid}[way], kind)

    def end(self):
        """Returns its exit code, or minus the signal that it died of."""
        status = os.waitpid(self.pid, 0)[1]
        if self.terminal is not None:
            os.close(self.terminal)
        return os.waitstatus_to_exitcode(status)


os.mkdir("bin")
os.mkdir("locks")
os.symlink(os.environ["PROGRAM"], "bin/nestlock")
write("locks/ranks", "a\nb\nc\n")
os.environ.update(PATH=f"{os.getcwd()}/bin:{os.environ['PATH']}", NESTLOCK_DIR="locks")
os.environ.pop("NESTLOCK_CHAIN", None)
for forwarded in FORWARDED:
    signal.signal(forwarded, signal.SIG_DFL)
signal.alarm(300)
