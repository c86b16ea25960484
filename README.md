# nestlock

Passes held locks down through nested build scripts, so a child can reenter its parent's lock while
siblings still exclude each other. It's for Linux, and needs /proc.

    nestlock [--dir DIR] [--shared] [--timeout 30s] [--report-after 30s] LOCK[,LOCK...] COMMAND...
    nestlock [--dir DIR] --status [LOCK[,LOCK...]]

To build it, run `stet release -o out/nestlock`, which needs a C compiler. Keep the whole of out/
together, and put it on your PATH.

## An example

Rank the locks in a file, one to a line. A script can only take a new lock that comes after all
those that it and its callers hold.

```sh
mkdir locks
printf 'toolchain\nrootfs\nimage\n' > locks/ranks
export NESTLOCK_DIR=$PWD/locks

cat > release.sh <<'END'
nestlock rootfs sh stage.sh
END
cat > stage.sh <<'END'
nestlock rootfs echo installed a package &   # These two reenter rootfs, one at a time.
nestlock rootfs echo installed a package &
wait
nestlock --shared rootfs sh pack.sh
END
cat > pack.sh <<'END'
nestlock image echo packed
nestlock toolchain echo too late
END
sh release.sh
```
```text
installed a package
installed a package
packed
nestlock: refused: out of rank: toolchain (rank 1) can't be taken while rootfs (rank 2) is held
chain of scripts, outermost first:
  release.sh (pid 4100) first acquired rootfs (exclusive)
  stage.sh (pid 4103) reentered rootfs (shared), first acquired by release.sh (pid 4100)
  pack.sh (pid 4112) asks for toolchain (exclusive)
```

| Exit code | Meaning |
|-|-|
| 123 | Refused: the lock is out of rank or not ranked, is wanted exclusively beneath a shared hold, or would deadlock, or a caller's hold, known or presumed, can't be verified |
| 124 | `--timeout` ran out, while waiting or giving way. Without that option it waits for as long as it takes |
| 2, 125 | The command line is wrong, or something else failed, such as reading the ranking |
| 126, 127 | The command can't be run, or wasn't found. A script with no #! line is run by /bin/sh |
| any other | The command's own code, or 128 plus the signal that killed it. If that's SIGINT, nestlock dies of it too |

## Several locks in one call

Name them with commas, in any order. With the ranking above, this takes rootfs and then image:

```sh
nestlock --timeout 5m image,rootfs sh pack.sh
```

The locks are taken one at a time in order of rank, and the call keeps those that it has while it waits for
the next. The command runs with all of them, and its scripts can reenter any. If one can't be had, the call
ends with that lock's message and exit code, and keeps none.

A list may mix new locks with ones that its callers hold. `--shared` applies to all, and `--timeout` and
`--report-after` count the whole call's waiting. An empty or repeated name exits 2.

## Canceling a step

Ctrl-C, `kill %1` and a CI runner's signal end a locked step, and its script, as they would without nestlock. The
lock is held until the command has cleaned up and exited. If the command catches Ctrl-C and exits by itself,
its script goes on with that code.

SIGTERM, SIGHUP, SIGINT, SIGQUIT, SIGUSR1 and SIGUSR2 each reach the command once, under any number of wrappers,
whether they're sent to the process group or to one wrapper. Linux doesn't say which it was, so each wrapper
has a second child, `signal-witness`. **A wrapper passes a signal on after 5 ms, unless its witness got the same
one and the command is in their group.** That rule has limits:

- **Signals of one kind that are less than about 10 ms apart may count as one,** or further apart on a very busy
  machine. So timeout(1), which signals its child and then its group, counts once.
- **A signal to a wrapper and its witness, but not the command, is lost.** `pkill nestlock` and `pkill -f` don't
  match a witness, but a tool that goes by the program's file does, as in `killall /usr/bin/nestlock`.
- **One that's sent separately to several processes can arrive once for each,** as when `pkill nestlock` finds two
  nested wrappers. If it's sent to all of them at once, as by systemd, a command in their group gets just its own.
- **One that comes just as the command starts is always passed on,** so it may arrive twice. A Ctrl-C then stops
  the script, whatever the command does.
- **With no witness,** because it was killed or there was no room for a process, a signal to the group arrives twice.

## Who has a lock

`nestlock --status` lists every ranked lock, or just those that you name, in order of rank. It only needs to
read the folder. It exits 0, or 123 for a lock that isn't ranked.

```text
toolchain: free
rootfs: held
  release.sh (pid 4100) holds it (exclusive) for 73s, running stage.sh (pid 4102)
    stage.sh (pid 4102) holds it (shared) for 12s, running pack.sh (pid 4110)
    stage.sh (pid 4102) waits (exclusive) for 9s, to run strip
    stage.sh (pid 4102) gives way (shared) for 4s, to run du
  nightly.sh (pid 5200) waits (exclusive) for 40s, to run wipe.sh
image: held
  make (pid 3000) holds it (exclusive) for 900s, left to ccache (pid 3107)
```

Each line begins with the script that asked, and a reentry is beneath the hold that it reenters. Holds come
before waiters, and each oldest first. What can't be found out is `unknown`. But a request whose script had
already exited is credited to the process that adopted it, such as init, here and in a chain. While a list waits
for a later lock, each hold that it has says so:

```text
rootfs: held
  release.sh (pid 4100) holds it (exclusive) for 3s, waiting for image
```

A request that times out adds `in its way:` to its report, with the first ten such lines for the holds that
keep it out and the requests that it gives way to. One that has waited for 30 s, or for `--report-after`,
prints `nestlock: still waiting for LOCK` and the same on standard error, once, and waits on. If that's a full
pipe, it's stuck until the pipe is read, even beyond `--timeout`, and keeps the locks that its list has taken.

### Ending a daemon that has a lock

`left to` means that the command has ended, and that these processes inherited its hold. Stop each, with its
children, and look again, since a child that outlives it keeps the lock:

```console
$ nestlock --status image
image: held
  make (pid 3000) holds it (exclusive) for 900s, left to ccache (pid 3107)
$ pkill -P 3107; kill 3107
$ nestlock --status image
image: free
```

If it says `left to unknown`, run it as root. Don't remove the lock's file. So that it doesn't happen again,
start the daemon outside the hold, or close its descriptors from 100 up and unset `NESTLOCK_CHAIN`.

### What it can't see

- **Only root can read another user's processes,** or any wrapper's. So another user's daemon is `unknown`,
  as is a request of your own that's still waiting after its script has exited, if the hold was left to it.
- **Linux hides some holds altogether,** and a lock that has only those shows as `free`. If you can't read
  any process that has a hold, it's only in /proc/locks. That leaves out the holds of other machines and
  other containers, and inside a container those whose wrapper is gone. On btrfs and some overlays, it
  doesn't say which file is meant. A hold that /proc/locks leaves out can also be missed if it's passed
  from one short-lived process to the next during the call.
- **/proc/locks moves while it's read,** once the machine has more than about 70 locks, of which a call for one lock makes five. `--status` then
  reads it three times over, so it only misses a hold that's there alone if locks end at the wrong place in
  all three. So does a request beneath an unreadable caller in its session, or an unreadable wrapper that
  passed it nothing. Any other request reads it once, as a report does.
- **A waiter is only listed if it could write its record in the folder.** So one whose user can't write there
  isn't, nor is flock(1), nor an earlier version, and nobody is shown to give way to those.
- **A hold that has no record has no time.** That goes for the same three. Its names come from its processes,
  so the script behind `flock 9` is `unknown`, and two such holds that one process took on a file show as one.
  If its call is waiting for a later lock, it says `running unknown`, or names a program that the script started
  before its `exec`.

## How it works

A chain's first hold on `rootfs` is an flock on `rootfs.0.lock`. Its children compete for
`rootfs.1.lock`, theirs for `rootfs.2.lock`, and so on. Each of these is passed down as a descriptor,
numbered 100 or above, and counts only if the kernel says that this very descriptor carries the
lock. `NESTLOCK_CHAIN` only supplies the scripts' names.

The listing takes its holds from the kernel too. Their names and times, and the waiters, come from the
`.record-` files in the folder, which no request needs. A record counts for as long as its request has a
shared fcntl lock on one byte of the lock's file, or of the folder while it waits.

- **A lock lasts until everything that inherited it has exited.** That includes a daemon that the
  command starts, unless the daemon closes those descriptors.
- **Programs in between have to pass the descriptors on,** or the scripts below them are refused.
  Shells and make do. Python's `subprocess` needs `close_fds=False`.
- **A command can unlock its hold on purpose, and nestlock can't stop it.** Linux lets any copy of a
  descriptor unlock it for all of them. After `flock -u 100`, a stranger gets the lock at once, while
  the command and its wrapper are still running, and `flock -s 100` lets shared strangers in. New requests
  beneath that hold are then refused, but one that's already waiting can still get in. Closing one copy, or
  reusing its number, leaves the others locked.
- **No ranking covers two folders of locks.** If scripts cross their locks in several, the request that
  would close the circle is refused. For that, they all have to be able to read those folders, at the
  same paths, and the descriptors of whichever callers hold the locks.
- **Don't remove a lock's file while it's held,** or a stranger can lock a new one, with no warning, and
  `--status` leaves the hold out. Nor point a link to the folder elsewhere while calls are using it. A list can
  then end up with locks in both folders. Its command gets the second, where it can't reenter the earlier ones.
- **A request that holds a lock has to write a file in order to wait.** On a full disk, or under
  `ulimit -f 0`, it exits 125 instead.
- **Each lock needs files of its own.** A symbolic link is an error, and so is using one file under
  two names in a folder. Hard links between two folders, as `cp -al` makes, aren't noticed: the folders
  then share those locks, and scripts that cross them can hang.

## Giving way

While an exclusive request waits, later shared requests for that lock wait behind it, so it gets in
once the readers that were already in have left. That goes for strangers, and for siblings inside a hold.
No other order is promised. A shared request still goes ahead if it reenters the hold that the other waits
for, if the other has been stopped for 8 s, or if giving way would close a circle of waiting requests, even
one that only closes later.

- **nestlock can't know that two shared commands need each other,** as the ends of a pipe do. In
  `nestlock -s a produce | nestlock -s a consume`, an exclusive request that comes between the two can hang
  all three. Put both inside one hold: `nestlock -s a sh -c 'produce | consume'`.
- **Nor can it know what a command will ask for.** If the exclusive request gets in, and then asks for a
  lock that's held above the one that gave way, or by its list, that's a deadlock like any other, and it's
  refused. Scripts in one folder avoid this by taking locks in the order of their ranks, even to reenter them.
- **A circle through several folders is only seen** by requests that can read them, as above.

## Several users

Whoever can read the ranking, and can list and write the folder, can use its locks. One that can be written
but not listed, as with mode 733, fails with 125. What nestlock makes
there gets the folder's write permissions, whatever the umask, but for the records, which are read-only.
Anyone who can reach it can read it.

- **Without root, `DIR/waiting` can't always be given to just the folder's writers.** nestlock then leaves
  some out. They can still take the locks and wait for them, but exit 125 if they have to wait while they
  hold one, even from the same list. That happens when the first user to wait there:
  - isn't in the folder's group, and the folder isn't setgid, and has an ACL or treats its group unlike
    everyone else. Only that user can then write it. So too if the folder's owner can't write the folder.
  - is another user than the folder's owner, and that owner isn't in the group that can write it. The
    owner is then left out.

  Root mends either with `chown --reference=DIR DIR/waiting; chmod --reference=DIR DIR/waiting`, and by
  copying any ACL.
- **Repair a folder once if an earlier version used it,** and again if you change its permissions. While
  no build is running, and with nothing of your own in `waiting`, run `rm -rf DIR/*.lock DIR/waiting` as
  root.

### Callers that can't be read

A request that has lost its callers' descriptors and variable, as under `sudo -u`, is refused and doesn't wait
for them. If it can't read those callers, it goes by who took each hold. But that process may be gone, as after
`flock 9`, a killed wrapper or `nestlock a sh -c 'job &'`.

**A hold whose taker is gone, and that no readable process has, is presumed to be a caller's if the request has
an unreadable caller in its own session.** A request that would wait for it is refused with 123. Wrappers don't
count as such callers. Nor does the process that began the session, such as login, unless it's sudo. So someone
who has merely logged in waits for anyone's daemon. The rule can be wrong both ways:

- **Beneath sudo or su, another user's daemon or `flock 9` gets a request refused,** even if it's unrelated. To
  wait for it, ask from a new session: `setsid -w nestlock ...`. Such a hold on another lock also counts in the
  search for a deadlock, so the request has to be able to write `DIR/waiting` in order to wait.
- **A request still waits for its caller** if that's in another session, as with `su -c`, or began this one, or
  is a wrapper that only inherited the hold. So too if a readable process also has the hold, or some process has
  its taker's ID. It's refused within a minute once those have exited. It also waits if /proc/locks doesn't show
  the hold, as in a container or on btrfs.
- **Process IDs come round.** nestlock tells its own holds and wrappers from later processes with their IDs,
  unless the request has another mount of /proc. But if another program left a hold to a daemon, an unreadable
  caller that gets that program's ID is taken to have it, unless it's a wrapper.

## What's proved, and what's tested

The proofs take Stet's standard library, the kernel's flock and nestlock's few calls in C at their word. They
start from what nestlock has read: the command line, the ranking, the folder and /proc. Reading those is only
tested, and so is counting the time that's left. So below, "found" means what was read, which may miss something.

**Proved,** for any ranking and any inherited holds:

*Who gets a lock*

- The rules refuse a request exactly when it's unranked, out of rank, exclusive beneath a shared hold, or
  beneath a reentry whose outer hold is missing.
- The rules only count the holds found on the request's own descriptors. A hold that's only named in the
  variable, or only found in a caller, can't get it in.
- A call only starts to wait once the rules have allowed all its locks, and a descriptor backs every hold that
  its chain names in that folder.
- A request never asks for a file that one of its inherited holds has locked. Noticing a caller's hold whose
  descriptor didn't arrive is only tested, and so is the rule for callers that can't be read.
- If two scripts have the same lock, and either has it exclusively, their chains conflict on one of its
  files. So flock only lets both in if one inherited the other's hold, and siblings take turns.
- Taking a hold locks its own file, in its own mode. Different locks and levels never have the same file
  name, and a file that's found under another name isn't locked.

*Lists, and the command*

- A list's locks are taken one at a time in order of rank, however they were written. Each is taken once, and
  no others are.
- The command only starts once every named lock has been taken, and its descriptor copied for the command.
  **That the locks then stay held until the command ends is only tested.**
- A call that has taken a lock, and then times out, is refused or fails, closes those copies.

*Waiting*

- A request that's found to hold a lock only waits once it has posted a notice, read those of the other
  waiting requests, and found no circle of them. It never waits over a minute for the lock without checking
  that it still holds the same.
- Among the requests that it has read about, the search finds a circle exactly when it's in one, and always
  ends. If none of them were stuck, letting it wait leaves none stuck.
- A shared request only tries its lock once the exclusive ones found ahead of it are gone or stopped,
  unless giving way would close a circle, or it can't post a notice.
- If it's found to hold a lock, it looks for that circle before it gives way. That search is exact too,
  counting every shared request as giving way. So it doesn't give way for a file that its own caller is found
  to hold.
- An exclusive request asks for a place in line before it waits.
- No single wait for a lock is longer than `--timeout`, and all of a list's waits are given the same timeout
  and start. A request only times out after it has tried the lock or given way, and has then run out of time,
  for that lock or for the one on the notices.

*The listing and the reports*

- `--status` changes no file and tries no lock.
- Only the listing and the reports read a record. Writing or removing one, or looking up who's in the way,
  never fails a request, short of a panic.
- Arranging the listing loses no hold or waiter that was found, and adds none. Their lines have no ASCII
  control characters. That doesn't cover a chain's lines.
- A request that's refused or times out prints a report, which is given its chain.
- The holds picked as `in its way:` are exactly those found that conflict with the request, less those found
  to be its callers'. That part of a report has at most twelve lines.
- A call makes one reporter, which says `still waiting` once at most. When it does, and that a list's waits
  all use that one, are only tested.

**Only tested,** mostly by the scripts in test/, with real processes and the real kernel:

- The parts named above. Reading includes splitting a list at its commas, telling a locked descriptor from one
  that's merely open, and telling a wrapper's command from its script's earlier jobs.
- That a notice lists the right holds and stays up, and that a request reads all those that matter.
- Making, renewing and judging the places in line, and noticing a circle that closes while a request gives way.
- The wording and order of the lines in a chain, a report and the listing.
- Deadlocks from end to end, in one folder and across several, and that only one request is refused
  when two close a circle at once. The refusals in one folder are also compared with a model.
- Giving way from end to end, which is compared with a model over random steps in three folders. That model's
  calls each name one lock.
- Lists from end to end, with their lines in the chain and the listing, and their deadlocks.
- The listing from end to end, which is compared with that model after each step. Also with killed wrappers,
  daemons, flock(1), processes that can't be read and a busy /proc/locks. Containers, btrfs and NFS aren't
  tested.
- That a stopped `--status`, and records that are missing, forged or can't be written, keep nobody out and get
  nobody in, and that records don't pile up.
- Permissions, for each first user and three umasks on nine modes of folder. No test changes user: root
  without its capabilities plays each, with the files' owners swapped to match.
- An ordinary user's answers, which are compared with root's beneath random callers, with reused process IDs
  and a busy /proc/locks. A shell named sudo stands in for the real one.
- Scripts with no #! line, and telling them from binaries.
- That a request which is allowed does run its command, and reading the command line and the ranking.
- Passing through make, with and without `-j`, and keeping its jobserver working.
- That only notices, places in line, records and a request's own drafts are removed from the folder. The
  names of the first three are checked on every call.
- The messages, and the lock's lifetime when a wrapper is killed or a command closes or
  unlocks its descriptor.
- Signals: random ones at random moments of a call's start, and random sequences of them, sent in each way.
  Also Ctrl-C under bash, Ctrl-Z, and a chain 200 deep.
- Crowds: random trees of a few hundred scripts, in one folder and in three, and with lists. Also 200 siblings,
  a chain 200 deep, and a list of 200.

Measured by hand: a request that has to wait 200 deep first spends about a second reading its
ancestors' descriptors. A chain ends at about 800, where its variable outgrows what Linux allows. Each
waiting sibling reads all the others' notices, so 1,000 at once take about 50 s on four cores, counting
the reports that they make after 30 s. While they give way, 200 siblings keep half a core busy watching for a
circle, and 1,000 two cores. `--status` takes 0.1 s among 200 waiters, 1 s for a chain 200 deep, and 12 s for
one 700 deep. A record adds about 5% to an uncontended call, and so does a witness. 200 siblings that each run
`true` take about 1.2 s, or 2 s beneath a caller that they can't read. A list of 200 free locks takes about a second, and
one of 600 under 8 s. Each is a link in the chain, so a list of 800 is too long, and exits 126. It
only fails once it has taken its locks, which takes 18 s for 900. Under `ulimit -n 1024`, a list exits 125 at
about its 500th lock.
