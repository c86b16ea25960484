#!/usr/bin/env python3
"""Whoever can write a folder can use its locks, and nobody else can write what nestlock makes.

It tries each first user and umask on each kind of folder. As in shared_folder.sh, root without its
capabilities plays each user in turn: their ID is swapped with root's on every file, and their group's.
"""
import concurrent.futures
import contextlib
import itertools
import os
import struct
import subprocess

from helpers.common import AS_USER, NESTLOCK, make_folder, needs_root

needs_root()

# Each is a user's ID and their group's. The folders are all in the group 2000.
ROOT, OWNER, LONE_OWNER = (0, 0), (1001, 2000), (1001, 2001)
MEMBER, OTHER_MEMBER, OUTSIDER, OTHER_OUTSIDER = (1002, 2000), (1003, 2000), (1004, 2004), (1005, 2004)
MODES = [0o777, 0o1777, 0o775, 0o2770, 0o755, 0o700, 0o757, 0o766, 0o575]
UMASKS = [0o000, 0o077, 0o777]


def tree(folder):
    return [folder] + [f"{top}/{name}" for top, dirs, files in os.walk(folder) for name in dirs + files]


def swap_with_root(folder, user):
    for path in tree(folder):
        found = os.stat(path)
        ids = [{own: 0, 0: own}.get(id, id) for id, own in zip((found.st_uid, found.st_gid), user)]
        os.chown(path, *ids)


@contextlib.contextmanager
def acting_as(folder, user):
    swap_with_root(folder, user)
    yield [] if user == ROOT else AS_USER.split()
    swap_with_root(folder, user)


def rights(path, user):
    found = os.stat(path)
    shift = 6 if found.st_uid == user[0] else 3 if found.st_gid == user[1] else 0
    return 7 if user == ROOT else found.st_mode >> shift & 7


def can_write(path, user):
    needed = 3 if os.path.isdir(path) else 2
    return rights(path, user) & needed == needed


@contextlib.contextmanager
def stranger_holding_b(folder):
    holder = ["flock", f"{folder}/b.0.lock", "sh", "-c", "echo; cat"]
    with subprocess.Popen(holder, stdin=subprocess.PIPE, stdout=subprocess.PIPE) as stranger:
        stranger.stdout.readline()
        yield


def nested(folder, timeout):
    return [NESTLOCK, "-d", folder, "a", NESTLOCK, "a", NESTLOCK, "-t", timeout, "b", "true"]


def nested_wait(folder, prefix, umask=0o022):
    """Takes a, reenters it, and waits for b. Once it's waiting it's killed, and leaves all that it made."""
    subprocess.run(prefix + [NESTLOCK, "-d", folder, "b", "true"], umask=umask, check=True)
    before = set(tree(folder))
    with stranger_holding_b(folder):
        chain = prefix + nested(folder, "30s")
        run = subprocess.Popen(chain, umask=umask, stderr=subprocess.PIPE, start_new_session=True)
        while not any(len(os.path.basename(path)) == 32 for path in set(tree(folder)) - before):
            with contextlib.suppress(subprocess.TimeoutExpired):
                return run.wait(0.01), run.communicate()[1]
        os.killpg(run.pid, 9)
        run.communicate()


def new_folder(name, mode):
    make_folder(name, "ab")
    os.chmod(f"{name}/ranks", 0o444)
    os.chown(name, *OWNER)
    os.chmod(name, mode)
    return name


def code_after_waiting(folder, prefix, timeout):
    with stranger_holding_b(folder):
        return subprocess.run(prefix + nested(folder, timeout), capture_output=True).returncode


def check(mode, owner, first, umask):
    case = f"{mode:o}-{owner[1]}-{first[0]}-{umask:o}"
    folder = new_folder(case, mode)
    if not can_write(folder, first):
        return

    with acting_as(folder, first) as prefix:
        failure = nested_wait(folder, prefix, umask)
    assert not failure, (case, failure)

    users = [owner, OTHER_MEMBER, OTHER_OUTSIDER]
    for path, user in itertools.product(tree(folder), users):
        assert can_write(folder, user) or not can_write(path, user), (case, path, user)

    # The limits in README.md: the folder of notices has just one owner and one group.
    has_group = first == ROOT or first[1] == 2000 or mode & 0o2000 or mode >> 3 & 7 == mode & 7
    for user in users:
        is_left_out = user == LONE_OWNER and first != ROOT and mode & 3 != 3
        is_shared = has_group and not is_left_out and (first == ROOT or can_write(folder, owner))
        can_wait = can_write(folder, user) and (user == first or is_shared)
        with acting_as(folder, user) as prefix:
            taken = subprocess.run(prefix + nested(folder, "20s"), capture_output=True)
            code = code_after_waiting(folder, prefix, "50ms" if can_wait else "20s")
        assert taken.returncode == (0 if can_write(folder, user) else 125), (case, user, taken)
        assert code == (124 if can_wait else 125), (case, user, code)


cases = [
    (mode, owner, first, umask)
    for mode, owner, umask in itertools.product(MODES, [OWNER, LONE_OWNER], UMASKS)
    for first in [ROOT, owner, MEMBER, OUTSIDER]
]
with concurrent.futures.ThreadPoolExecutor(4) as pool:
    list(pool.map(lambda case: check(*case), cases))

# A folder's ACL is passed on. This one lets root's ID write, where the folder's group may only read.
folder = new_folder("acl", 0o755)
entries = [(1, 7, -1), (2, 7, 0), (4, 5, -1), (16, 7, -1), (32, 5, -1)]
with contextlib.suppress(OSError):
    acl = struct.pack("<I", 2) + b"".join(struct.pack("<HHi", *entry) for entry in entries)
    os.setxattr(folder, "system.posix_acl_access", acl)
if os.listxattr(folder):
    assert not nested_wait(folder, [])
    assert code_after_waiting(folder, AS_USER.split(), "50ms") == 124
    assert os.getxattr(f"{folder}/waiting", "system.posix_acl_access") == acl
