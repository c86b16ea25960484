#!/usr/bin/env python3
"""Scripts ask for locks, leave and are killed at random, a step at a time, beside a model of who must wait.

After each step, everything that got in or was refused had to be allowed to, and everything that still
waits has to have a reason, and a way for that reason to end. The listing has to agree with the model too.
"""
import concurrent.futures
import contextlib
import dataclasses
import os
import random
import re
import signal
import subprocess
import sys
import time

from helpers.common import NESTLOCK, make_folder

FOLDERS = ["x", "y", "z"]


@dataclasses.dataclass(eq=False)
class Request:
    number: int  # in order of arrival
    callers: list = dataclasses.field(repr=False)
    file: tuple  # its folder and its level
    is_shared: bool

    def conflicts_with(self, other):
        return self.file == other.file and not (self.is_shared and other.is_shared)


def waits_for_hold(waiter, other):
    return any(waiter.conflicts_with(caller) for caller in other.callers)


def gives_way(waiter, other):
    return waiter.is_shared and waiter.conflicts_with(other) and other.number < waiter.number


def waits_or_gives_way(waiter, other):
    return waits_for_hold(waiter, other) or gives_way(waiter, other)


def is_in_circle(start, waiting, waits):
    reached = [other for other in waiting if waits(start, other)]
    for waiter in reached:
        reached += [other for other in waiting if other not in reached and waits(waiter, other)]
    return start in reached


def in_order(siblings):
    """Those that got in during one step may have done so in any order."""
    return sorted(line for line in siblings if "holds" in line[0]) + [line for line in siblings if "holds" not in line[0]]


def as_tree(lines, indent):
    siblings = []
    while lines and lines[0].startswith(indent):
        siblings.append((lines.pop(0).removeprefix(indent), as_tree(lines, indent + "  ")))
    return in_order(siblings)


class World:
    """Each request's command is a shell that reads its lines from a pipe. Number 0 is above them all."""

    def __init__(self, name):
        self.top, self.count, self.passes = name, 0, 0
        for folder in FOLDERS + ["outer"]:
            make_folder(f"{name}/{folder}", "a")
        self.inside, self.waiting, self.pipes = [Request(0, [], ("outer", 0), False)], [], {}
        line = self.line_for(self.inside[0])
        self.process = subprocess.Popen(["sh", "-c", line + "wait"], cwd=name, start_new_session=True)
        self.until(lambda: self.note(self.inside[0], "in"), "the first script")

    def line_for(self, request):
        n, option = request.number, "--shared" if request.is_shared else ""
        os.mkfifo(f"{self.top}/{n}.pipe")
        self.pipes[request] = open(f"{self.top}/{n}.pipe", "r+b", buffering=0)
        command = f"sh -c 'echo $$ > {n}.in; exec sh < {n}.pipe'"
        start = f'"$PROGRAM" {option} -d {request.file[0]} a {command} & echo $! > {n}.pid'
        return f"({start}; wait $!; echo $? > {n}.code) 2> {n}.errors &\n"

    def note(self, request, kind):
        with contextlib.suppress(FileNotFoundError), open(f"{self.top}/{request.number}.{kind}") as file:
            return file.read().strip()

    def until(self, condition, what):
        deadline = time.monotonic() + 30
        while not condition():
            assert time.monotonic() < deadline, (self.top, what, self.inside, self.waiting)
            time.sleep(0.005)

    def has_notice(self, request):
        descriptors = f"/proc/{self.note(request, 'pid') or 0}/fd"
        with contextlib.suppress(FileNotFoundError, PermissionError):
            files = [os.readlink(f"{descriptors}/{number}") for number in os.listdir(descriptors)]
            return any(len(file.partition("/waiting/")[2]) == 32 for file in files)

    def ask(self, script, folder, is_shared):
        callers = script.callers + [script]
        reentered = [caller for caller in callers if caller.file[0] == folder]
        if not is_shared and any(caller.is_shared for caller in reentered):
            return
        self.count += 1
        request = Request(self.count, callers, (folder, len(reentered)), is_shared)
        self.pipes[script].write(self.line_for(request).encode())
        self.waiting.append(request)
        self.until(lambda: self.note(request, "in") or self.note(request, "code") or self.has_notice(request), request)
        self.settle()
        return request

    def leave(self, script):
        if script.callers and not any(script in other.callers for other in self.inside + self.waiting):
            self.pipes[script].write(b"wait; exit\n")
            self.until(lambda: self.note(script, "code") == "0", script)
            self.inside.remove(script)
            self.settle()

    def kill(self, request):
        os.kill(int(self.note(request, "pid")), signal.SIGKILL)
        self.until(lambda: self.note(request, "code"), request)
        self.waiting.remove(request)
        self.settle()

    def settle(self):
        before = list(self.waiting)

        def is_settled():
            for request in list(self.waiting):
                if self.note(request, "in"):
                    assert not any(request.conflicts_with(other) for other in self.inside), (self.top, request)
                    if any(gives_way(request, other) for other in before):
                        assert is_in_circle(request, before, waits_or_gives_way), (self.top, "went ahead", request)
                        self.passes += 1
                    self.inside.append(request)
                    self.waiting.remove(request)
                elif self.note(request, "code"):
                    assert self.note(request, "code") == "123", (self.top, self.note(request, "errors"))
                    assert is_in_circle(request, self.waiting, waits_for_hold), (self.top, "refused", request)
                    self.waiting.remove(request)
            return all(self.must_wait(request) for request in self.waiting)

        self.until(is_settled, "someone waits who shouldn't")

        # Several in one circle may all have seen it, and may still be on their way in.
        if any(each.is_shared and is_in_circle(each, before, waits_or_gives_way) for each in self.waiting):
            time.sleep(0.5)
            self.until(is_settled, "someone waits who shouldn't")

    def expected_lines(self, folder, outer=None):
        lines = []
        for request in self.inside + self.waiting:
            reentered = [None] + [caller for caller in request.callers if caller.file[0] == folder]
            if request.file[0] == folder and reentered[-1] is outer:
                mode = "shared" if request.is_shared else "exclusive"
                if request in self.inside:
                    words = f"holds it ({mode}), running sh -c (pid {self.note(request, 'in')})"
                else:
                    is_behind = any(gives_way(request, other) for other in self.waiting)
                    words = f"{'gives way' if is_behind else 'waits'} ({mode}), to run sh -c"
                lines.append((words, self.expected_lines(folder, request)))
        return in_order(lines)

    def listed_lines(self, folder):
        status = [NESTLOCK, "-d", f"{self.top}/{folder}", "--status"]
        lines = subprocess.run(status, capture_output=True, text=True, check=True).stdout.splitlines()
        return as_tree([re.sub(r"\S.*?\(pid \d+\) (.*) for \d+s", r"\1", line) for line in lines[1:]], "  ")

    def check_listing(self, folder):
        # A request makes its record a moment after the model has seen it.
        deadline = time.monotonic() + 30
        while (listed := self.listed_lines(folder)) != (expected := self.expected_lines(folder)):
            assert time.monotonic() < deadline, (self.top, folder, listed, expected)

    def must_wait(self, request):
        has_reason = any(request.conflicts_with(other) for other in self.inside) or any(
            gives_way(request, other) for other in self.waiting
        )
        return has_reason and not is_in_circle(request, self.waiting, waits_or_gives_way)


def play(seed):
    rng, world = random.Random(seed), World(f"world{seed}")
    try:
        # Each folder starts with a holder, and most with a writer, since random steps seldom close a circle.
        top = world.inside[0]
        for folder in FOLDERS:
            world.ask(top, folder, rng.random() < 0.7)
            if rng.random() < 0.7:
                world.ask(top, folder, False)
        for _ in range(30):
            step = rng.random()
            if step < 0.65:
                world.ask(rng.choice(world.inside), rng.choice(FOLDERS), rng.random() < 0.6)
            elif step < 0.9 or not world.waiting:
                world.leave(rng.choice(world.inside))
            else:
                world.kill(rng.choice(world.waiting))
            for folder in FOLDERS:
                world.check_listing(folder)
    finally:
        os.killpg(world.process.pid, signal.SIGKILL)
        world.process.wait()
        for pipe in world.pipes.values():
            pipe.close()
    return world.passes


with concurrent.futures.ThreadPoolExecutor(4) as pool:
    passes = sum(pool.map(play, range(int(sys.argv[1]) if len(sys.argv) > 1 else 24)))
assert passes > 0
print(f"{passes} shared requests went ahead to avoid a circle")
