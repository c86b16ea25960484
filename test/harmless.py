#!/usr/bin/env python3
"""Neither --status nor what's kept for it affects who gets a lock."""
import concurrent.futures
import contextlib
import fcntl
import glob
import json
import os
import random
import resource
import signal
import subprocess
import threading
import time

from helpers.common import NESTLOCK, use_folder, write

use_folder("ab")


def run(*words, **options):
    return subprocess.run([NESTLOCK, *words], capture_output=True, text=True, timeout=60, **options)


def status(*words):
    listed = run("--status", *words)
    assert (listed.returncode, listed.stderr) == (0, ""), listed
    return listed.stdout.splitlines()


@contextlib.contextmanager
def holding(*words, program=NESTLOCK):
    line = [program, *words, "sh", "-c", "echo; cat"]
    with subprocess.Popen(line, stdin=subprocess.PIPE, stdout=subprocess.PIPE) as holder:
        holder.stdout.readline()
        yield
    assert holder.returncode == 0


@contextlib.contextmanager
def waiting(*words):
    before = set(glob.glob("locks/.record-*"))
    with subprocess.Popen([NESTLOCK, *words, "true"]) as waiter:
        while not any(map(os.path.getsize, set(glob.glob("locks/.record-*")) - before)):
            assert waiter.poll() is None
            time.sleep(0.01)
        yield
        waiter.kill()


def snapshot():
    paths = ["locks"] + glob.glob("locks/.*") + glob.glob("locks/*")
    return {path: (found.st_mode, found.st_ctime_ns) for path in paths for found in [os.lstat(path)]}


def leaves_the_folder_alone():
    # flock(1) doesn't clear away what the killed requests leave.
    with holding("locks/a.0.lock", program="flock"), waiting("a"), waiting("-s", "a"):
        pass
    before = snapshot()
    assert any(".queued-" in path for path in before) and any(".record-" in path for path in before)
    assert status() == ["a: free", "b: free"]
    assert snapshot() == before


def keeps_nobody_out_while_running():
    done = threading.Event()

    def watch():
        while not done.is_set():
            status()

    with concurrent.futures.ThreadPoolExecutor(2) as pool:
        watchers = [pool.submit(watch) for _ in range(2)]
        codes = {run("-t", "0s", "b", "true").returncode for _ in range(200)}
        done.set()
    assert codes == {0} and all(watcher.result() is None for watcher in watchers), codes


def keeps_nobody_out_while_stopped():
    began = time.monotonic()
    status()
    span, watchers = time.monotonic() - began, []
    with holding("a"), waiting("a"), waiting("-s", "a"):
        for _ in range(60):
            watchers.append(subprocess.Popen([NESTLOCK, "--status"], stdout=subprocess.DEVNULL))
            time.sleep(random.uniform(0, span))
            watchers[-1].send_signal(signal.SIGSTOP)
    try:
        assert [run("-t", "0s", *words, "true").returncode for words in (["-s", "a"], ["a"])] == [0, 0]
    finally:
        for watcher in watchers:
            watcher.send_signal(signal.SIGCONT)
    assert {watcher.wait() for watcher in watchers} == {0}


def make_huge(path, _):
    write(path, "")
    os.truncate(path, 1 << 36)


def with_fields(**fields):
    return lambda path, real: write(path, json.dumps(json.loads(real.splitlines()[0]) | fields))


FORGERIES = [
    lambda path, _: None,
    lambda path, real: write(path, real[:20]),
    lambda path, _: write(path, "[" * 100_000),
    lambda path, real: write(path, real.splitlines()[0] + '\n{"pid": -1, "started": 0}'),
    with_fields(since=2**63 - 1),
    with_fields(since=-(2**63)),
    with_fields(places=["../ranks", "", "a.0.lock", "/"]),
    make_huge,
    lambda path, _: os.mkfifo(path),
    lambda path, _: os.mkdir(path),
    lambda path, _: os.symlink("/dev/zero", path),
    lambda path, _: os.link("locks/b.0.lock", path),
]


def forgery_decides_nothing(forge):
    with holding("-s", "a"), waiting("a"):
        for path in glob.glob("locks/.record-*"):
            with open(path) as record:
                real = record.read()
            os.remove(path)
            forge(path, real)
        assert sum("holds it (shared)" in line for line in status("a")) == 1
        assert run("-t", "0s", "b", "true").returncode == 0
        for mode in [], ["-s"]:
            refused = run(*mode, "-t", "50ms", "--report-after", "0s", "a", "true")
            assert refused.returncode == 124, refused
    assert run("-t", "0s", "a", "true").returncode == 0


def copied_records_hold_nothing():
    with holding("a"), waiting("-s", "a"):
        copies = {path: open(path).read() for path in glob.glob("locks/.record-*")}
    for path, text in copies.items():
        with contextlib.suppress(FileNotFoundError):
            os.remove(path)
        write(path, text)
    assert status("a") == ["a: free"]
    assert run("-t", "0s", "a", "true").returncode == 0


def unwritten_records_keep_nobody_out():
    def no_room():
        resource.setrlimit(resource.RLIMIT_FSIZE, (0, 0))

    inside = run("a", NESTLOCK, "--status", "a", preexec_fn=no_room)
    assert inside.returncode == 0 and "holds it (exclusive) for unknown, running" in inside.stdout, inside
    with holding("a"):
        assert run("-t", "50ms", "a", "true", preexec_fn=no_room).returncode == 124

    # Nor does a range lock that leaves no room for a mark.
    with open("locks/a.0.lock", "w") as file:
        fcntl.lockf(file, fcntl.LOCK_EX)
        assert run("-t", "0s", "a", NESTLOCK, "--status", "a").stdout.startswith("a: held\n")


leaves_the_folder_alone()
keeps_nobody_out_while_running()
keeps_nobody_out_while_stopped()
for forgery in FORGERIES:
    forgery_decides_nothing(forgery)
copied_records_hold_nothing()
unwritten_records_keep_nobody_out()
assert not glob.glob("locks/.record-*")
