# Reviews

## 2027-01-07, of e391e2d

Tried on the built program: odd lists, options, names, folders and rankings; the command's environment,
limits, signals and PATH; lists of 200 to 900; a full or closed standard error; and each gap that README.md
names, but for containers, btrfs, NFS and a busy /proc/locks. Also 120 random trees, with about 2,400 calls
for lists in both modes, while `--status` ran throughout. Those had no overlap, hang, wrong exit code or
leftover file. No bug was found in the lists themselves.

No real second user was tried. As in the tests, `setpriv --bounding-set=-all`, run by root, plays an ordinary
user. The ranking below is a, b, c.

### Bugs, worst first

**1. Under another user, a script waits forever for its own caller, once the process that took the lock is gone.**

The second line does what `sudo -u` does: it drops the variable and the descriptor, and can't read its callers.

```sh
cat > job.sh <<'JOB'
sleep 1
setpriv --bounding-set=-all env -u NESTLOCK_CHAIN bash -c 'exec nestlock -t 12s a echo ran 100>&-'
echo $?
JOB
nestlock a sh -c 'sh job.sh &'
```

- **Right:** refused at once, with 123, as it is for `nestlock a sh job.sh`. Its parent, job.sh, holds a.
  SPEC.md and rule 1 say that a child never waits on its ancestor's hold, and rule 8 that this holds between
  users. NOTES.md says that such a request is refused, and only excepts btrfs. This was ext4.
- **Seen:** it waits the whole 12 s and exits 124, with `left to unknown` in its way. The same happens if the
  wrapper was killed, or if the caller took the lock by `exec 9>>locks/a.0.lock; flock 9`. With no timeout,
  that last one was still waiting after 75 s.

**2. An ordinary user's valid request is refused if its wrapper gets the process ID of one that left a daemon.**

A daemon keeps c, and a later, unrelated call reenters a. Run this by `setpriv --bounding-set=-all python3`.
It forks until the ID comes round, which took 19 s with a `pid_max` of 32768. A long build goes round too.

```python
import os, subprocess
first = subprocess.Popen(["nestlock", "-s", "c", "sh", "-c", "sleep 60 >/dev/null 2>&1 &"])
first.wait()
while (pid := os.fork()) not in (0, first.pid) or (pid == 0 and os.getpid() != first.pid):
    os.waitpid(pid, 0) if pid else os._exit(0)
if pid == 0: os.execvp("nestlock", ["nestlock", "a", "nestlock", "a", "echo", "ran"])
print(os.waitstatus_to_exitcode(os.waitpid(pid, 0)[1]))
```

- **Right:** `ran`, and 0, as with any other ID, and as for root. A child can reenter its parent's lock, and
  nobody in this chain ever had c.
- **Seen:** 123, with `refused: no inherited descriptor proves the hold on c`, and a chain in which the script
  `is said to hold c (shared)`. It's rare, but the build fails with a false reason, and passes when it's rerun.

**3. Odd bytes in a script's name aren't always shown as `?`.** This only affects how the output looks.

- Run `nestlock a nestlock --status a` from a script named `$'s\xe9.sh'`. NOTES.md says that bytes that aren't
  UTF-8 show as `?`, so it should be `./s?.sh`, as it is where that script is the command. It has U+FFFD
  there instead, so one listing can spell a script in two ways.
- Run `nestlock b nestlock a true` from a script with a newline in its name. README.md shows a line for each
  script in a chain, and the listing has `?` for the newline. The refusal prints it as it is, so the rest of
  the name starts a line of its own.

### Gaps for the owner to decide

Each was seen, and README.md or NOTES.md names all but the last.

- **Two strangers can have one exclusive lock, with no warning,** after `flock -u 100`, or if the lock's file
  is removed. In the second case `--status` says `free` too.
- **A list can be refused for a deadlock that only giving way caused.** Inside a hold on b and c, start
  `nestlock -s b sleep 2`, then `nestlock b,c true`, then `nestlock c nestlock -s b true`. The list gets b, and
  exits 123 at c. README.md's reason is that nestlock can't know what a command will ask for, but a list has
  said so from the start.
- **A user who can't write `DIR/waiting` can wait for `b`, but not for `a,b`.** The list works while b is free,
  and exits 125 when it's busy, with `waiting/.draft-…: access is denied`.
- **A waiting list has no place in line for its later locks.** While `nestlock a,b` waits for a, a later
  `nestlock -s b` gets in first.
- **Scripts can still hang** if a writer comes between the two shared ends of a pipe, if they cross folders
  that share files by `cp -al`, or if the one that closes a circle can't read one of its three folders.
- **At a terminal, `kill -INT` of the wrapper does nothing.** The command runs on, and exits 0.
- **A list that's too long only fails after taking its locks.** One of 900 takes 18 s, and exits 126 with
  `true: it's too large`. Under `ulimit -n 1024`, one of 600 exits 125 at about its 500th lock.
- **`still waiting` blocks if standard error is a full pipe,** as under a pager that isn't being read.
  `nestlock -t 3s --report-after 100ms a,b true` then keeps a beyond its timeout, and doesn't take b when it
  comes free.

### What's called proved

On a scratch copy, `stet prove` passed with these three slips in place. README.md no longer calls them proved.

- `pass_down` without its `Exec.from_file`. The lock is then let go before the command starts, and a stranger
  got in.
- `wait_for` returning at the first signal, while the command still runs.
- `run_locked` giving its reporter other times than the request's.
