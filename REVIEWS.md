# Reviews

## 2027-01-07, of e391e2d

Tried on the built program: odd lists, options, names, folders and rankings; the command's environment,
limits, signals and PATH; lists of 200 to 900; a full or closed standard error; and each gap that README.md
names, but for containers, btrfs, NFS and a busy /proc/locks. Also 120 random trees, with about 2,400 calls
for lists in both modes, while `--status` ran throughout. Those had no overlap, hang, wrong exit code or
leftover file. No bug was found in the lists themselves.

No real second user was tried. As in the tests, `setpriv --bounding-set=-all`, run by root, plays an ordinary
user. The ranking below is a, b, c.

### Bugs, worst first

**1. Under another user, a script waits forever for its own caller, once the process that took the lock is gone.**

The second line does what `sudo -u` does: it drops the variable and the descriptor, and can't read its callers.

```sh
cat > job.sh <<'JOB'
sleep 1
setpriv --bounding-set=-all env -u NESTLOCK_CHAIN bash -c 'exec nestlock -t 12s a echo ran 100>&-'
echo $?
JOB
nestlock a sh -c 'sh job.sh &'
```

- **Right:** refused at once, with 123, as it is for `nestlock a sh job.sh`. Its parent, job.sh, holds a.
  SPEC.md and rule 1 say that a child never waits on its ancestor's hold, and rule 8 that this holds between
  users. NOTES.md says that such a request is refused, and only excepts btrfs. This was ext4.
- **Seen:** it waits the whole 12 s and exits 124, with `left to unknown` in its way. The same happens if the
  wrapper was killed, or if the caller took the lock by `exec 9>>locks/a.0.lock; flock 9`. With no timeout,
  that last one was still waiting after 75 s.

**2. An ordinary user's valid request is refused if its wrapper gets the process ID of one that left a daemon.**

A daemon keeps c, and a later, unrelated call reenters a. Run this by `setpriv --bounding-set=-all python3`.
It forks until the ID comes round, which took 19 s with a `pid_max` of 32768. A long build goes round too.

```python
import os, subprocess
first = subprocess.Popen(["nestlock", "-s", "c", "sh", "-c", "sleep 60 >/dev/null 2>&1 &"])
first.wait()
while (pid := os.fork()) not in (0, first.pid) or (pid == 0 and os.getpid() != first.pid):
    os.waitpid(pid, 0) if pid else os._exit(0)
if pid == 0: os.execvp("nestlock", ["nestlock", "a", "nestlock", "a", "echo", "ran"])
print(os.waitstatus_to_exitcode(os.waitpid(pid, 0)[1]))
```

- **Right:** `ran`, and 0, as with any other ID, and as for root. A child can reenter its parent's lock, and
  nobody in this chain ever had c.
- **Seen:** 123, with `refused: no inherited descriptor proves the hold on c`, and a chain in which the script
  `is said to hold c (shared)`. It's rare, but the build fails with a false reason, and passes when it's rerun.

**3. Odd bytes in a script's name aren't always shown as `?`.** This only affects how the output looks.

- Run `nestlock a nestlock --status a` from a script named `$'s\xe9.sh'`. NOTES.md says that bytes that aren't
  UTF-8 show as `?`, so it should be `./s?.sh`, as it is where that script is the command. It has U+FFFD
  there instead, so one listing can spell a script in two ways.
- Run `nestlock b nestlock a true` from a script with a newline in its name. README.md shows a line for each
  script in a chain, and the listing has `?` for the newline. The refusal prints it as it is, so the rest of
  the name starts a line of its own.

### Gaps for the owner to decide

Each was seen, and README.md or NOTES.md names all but the last.

- **Two strangers can have one exclusive lock, with no warning,** after `flock -u 100`, or if the lock's file
  is removed. In the second case `--status` says `free` too.
- **A list can be refused for a deadlock that only giving way caused.** Inside a hold on b and c, start
  `nestlock -s b sleep 2`, then `nestlock b,c true`, then `nestlock c nestlock -s b true`. The list gets b, and
  exits 123 at c. README.md's reason is that nestlock can't know what a command will ask for, but a list has
  said so from the start.
- **A user who can't write `DIR/waiting` can wait for `b`, but not for `a,b`.** The list works while b is free,
  and exits 125 when it's busy, with `waiting/.draft-…: access is denied`.
- **A waiting list has no place in line for its later locks.** While `nestlock a,b` waits for a, a later
  `nestlock -s b` gets in first.
- **Scripts can still hang** if a writer comes between the two shared ends of a pipe, if they cross folders
  that share files by `cp -al`, or if the one that closes a circle can't read one of its three folders.
- **At a terminal, `kill -INT` of the wrapper does nothing.** The command runs on, and exits 0.
- **A list that's too long only fails after taking its locks.** One of 900 takes 18 s, and exits 126 with
  `true: it's too large`. Under `ulimit -n 1024`, one of 600 exits 125 at about its 500th lock.
- **`still waiting` blocks if standard error is a full pipe,** as under a pager that isn't being read.
  `nestlock -t 3s --report-after 100ms a,b true` then keeps a beyond its timeout, and doesn't take b when it
  comes free.

### What's called proved

On a scratch copy, `stet prove` passed with these three slips in place. README.md no longer calls them proved.

- `pass_down` without its `Exec.from_file`. The lock is then let go before the command starts, and a stranger
  got in.
- `wait_for` returning at the first signal, while the command still runs.
- `run_locked` giving its reporter other times than the request's.

## 2027-01-07, a second review of the same code

This looked where the first didn't. Tried on the built program: Ctrl-C and Ctrl-Z at a terminal; signals to the
whole process group, and 17 others to the wrapper; a busy /proc/locks; a folder, ranking or `waiting` that's
changed while in use; circles through oddly named folders and scripts; callers with flocks on pipes, sockets and
deleted files; fakeroot; 10,000 locks; and 2,600 SIGKILLs at random among nested siblings, which gave no overlap or
hang. Containers, btrfs, NFS and a real second user are still untried. The ranking is a, b, c again.

### Bugs, worst first

**4. Ctrl-C doesn't stop a bash script. It ends the locked step, and the script goes on to the next.**

Run `bash release.sh` at a terminal, and press Ctrl-C during the sleep.

```sh
nestlock a sleep 5
echo published
```

- **Right:** the script stops, as it does with a bare `sleep 5` or under flock(1). The wrapper should die of SIGINT
  as its command did, which the comment in `command.run` says that it does. Otherwise a build that was canceled
  publishes a half-made image.
- **Seen:** the wrapper exits with code 130, and the script prints `published` and exits 0, in 20 tries of 20. A
  release build does the same. The script does stop under dash, or with `set -e`.
- **Also seen:** a Ctrl-C just as the wrapper starts can be lost altogether. Of 500, sent at random in the first
  20 ms of `nestlock a sleep 1`, 6 let it run to its end and exit 0. Under flock(1), none did.

**5. A signal to the whole process group reaches the command twice, which cuts its cleanup short.**

That's how `kill %1`, or a CI runner, cancels a job. Run this as a script:

```sh
echo "trap 'sleep 0.1; rm img' EXIT; echo half > img; sleep 5" > pack.sh
setsid nestlock a bash pack.sh &
sleep 0.3; bash -c "kill -TERM -- -$!"; sleep 0.3; ls img
```

- **Right:** pack.sh gets one SIGTERM and removes img, as it did in 20 tries of 20 with no wrapper, and under
  flock(1). NOTES.md says that signals are passed on, but test/signals.py says that they "reach the command once".
- **Seen:** the half-written img was left in 39 tries of 40. A command that counts its signals gets two, and
  usually three under two wrappers. The same goes for SIGHUP, and for SIGINT with no terminal, which also cut a
  Python `finally` short in 20 tries of 20.

**6. While /proc/locks is busy, an ordinary user's job is sometimes refused if its script became a wrapper.**

Keep two copies of this running. They have nothing to do with the folder.

```python
import fcntl, tempfile, time
files, end = [tempfile.TemporaryFile() for _ in range(300)], time.time() + 20
while time.time() < end:
    for how in fcntl.LOCK_EX, fcntl.LOCK_UN:
        for file in files: fcntl.flock(file, how)
```

Meanwhile run this by `setpriv --bounding-set=-all sh job.sh`:

```sh
(sleep 0.2; for i in $(seq 2000); do nestlock b true; echo $?; done > codes; touch finished) &
exec nestlock a sh -c 'until [ -e finished ]; do sleep 0.1; done'
```

- **Right:** 0 every time, as on a quiet machine. b is free, and NOTES.md says that such a job "is outside that
  wrapper's hold". README.md only gives a moving /proc/locks as a limit on the listing and the reports.
- **Seen:** 50 of the 2,000 exited 123, with `no inherited descriptor proves the hold on a`. With 100 files in
  place of 300, 6 did. Among 90 steady shared holds, none of 900 did.

**7. A request whose script has already exited is credited to process 1.** This only affects the names.

Put `nestlock a sleep 5 &` as the last line of start.sh. Run `sh start.sh`, and then `nestlock --status a`.

- **Right:** `start.sh` or `unknown`. README.md says that each line "begins with the script that asked", and that
  what can't be found out is `unknown`.
- **Seen:** the name of the machine's init, and `(pid 1) holds it`, in 20 tries of 20. A refusal beneath such a
  hold says that init `first acquired` the lock.

**8. Killed waiters' `.queued-` files pile up for as long as another exclusive request waits.** No harm was seen.

Hold a, and leave two of `nestlock a true` waiting. Then run `timeout 0.1 nestlock a true` 200 times.

- **Right:** three files at most. Rule 15 says that the folder doesn't grow with past calls, and NOTES.md that such
  a file "stays until another request for the lock is shared or has to wait".
- **Seen:** 18, 42, 59 and 81 files after each 50 calls, and still 81 after a shared request. One that came once
  nobody was waiting removed them all.

### Gaps for the owner to decide

Each was seen, and neither README.md nor NOTES.md gives it.

- **A list can end up half in one folder and half in another.** While `nestlock -d cur a,b` waits for b, point the
  link `cur` at a second folder. The command runs with the first folder's a, but gets the second as `NESTLOCK_DIR`.
  There a is `free`, and reentering it is refused as out of rank.
- **A reentry that's already waiting isn't refused after `flock -u 100`,** though README.md says that requests
  beneath that hold are. One got in over 6 s later, while a stranger had the lock.
- **A nested request can't wait if it can't write a file.** Under `ulimit -f 0`, which stood in for a full disk, a
  reentry works while the lock is free, and exits 125 as soon as a sibling has it.
- **One byte that isn't UTF-8 in a comment of the ranking,** as in `a # caf\xe9`, makes calls fail, with no
  line number.
