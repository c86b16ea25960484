"""Imported by each Python script. Puts nestlock on the PATH, outside any chain."""
import contextlib
import fcntl
import os
import subprocess
import sys
import time

NESTLOCK = os.environ["PROGRAM"]
HELPERS = os.path.dirname(os.path.abspath(__file__))

# See as_user, in common.sh.
AS_USER = "setpriv --bounding-set=-all"


def write(path, text):
    with open(path, "w") as file:
        file.write(text)


def read(path):
    """Returns "" for a file that isn't there, or a process that has gone."""
    with contextlib.suppress(FileNotFoundError, ProcessLookupError), open(path, errors="replace") as file:
        return file.read()
    return ""


def wait_until(is_done, pause=0.005):
    deadline = time.monotonic() + 30
    while not is_done():
        assert time.monotonic() < deadline, "gave up waiting"
        time.sleep(pause)


def make_folder(path, locks="abc"):
    """Makes a folder that ranks these locks, each named by one letter."""
    os.makedirs(path)
    write(f"{path}/ranks", "\n".join(locks))


def use_folder(locks="abc"):
    """Makes locks/, and has every call use it."""
    make_folder("locks", locks)
    os.environ["NESTLOCK_DIR"] = "locks"


def is_held(lock):
    return subprocess.run(["nestlock", "-t", "0s", lock, "true"], capture_output=True).returncode == 124


def needs_root():
    """Skips the test if AS_USER won't work."""
    if os.getuid() != 0 or subprocess.run(f"{AS_USER} true", shell=True).returncode != 0:
        write(os.environ["SKIP_FILE"], "it needs root, and setpriv")
        sys.exit()


@contextlib.contextmanager
def churning(count):
    """Keeps /proc/locks moving. See take_turn_with_table and start_churning, in common.sh."""
    with open(f"{HELPERS}/churn.py") as turn:
        fcntl.flock(turn, fcntl.LOCK_EX)
        write("churning", "")
        churners = [subprocess.Popen([sys.executable, turn.name, str(count)]) for _ in range(2)]
        try:
            yield
        finally:
            os.remove("churning")
            for churner in churners:
                churner.wait()


os.mkdir("bin")
os.symlink(NESTLOCK, "bin/nestlock")
os.environ["PATH"] = f"{os.getcwd()}/bin:{os.environ['PATH']}"
os.environ.pop("NESTLOCK_CHAIN", None)
