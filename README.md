# nestlock

Build scripts often call one another, and they hang when an inner script asks for a lock that its caller
already holds. nestlock runs a command under a named lock, and passes that lock down. An inner script can
take it again, which is called reentering it, while scripts that run side by side still take turns. You rank
the locks once, and a request that breaks that order is refused, with the chain of scripts that led to it.

This page covers [everyday use](#everyday-use), [how it works](#how-it-works),
[what's proved and what's tested](#whats-proved-and-whats-tested), and then its [limits](#limits).

## Everyday use

nestlock runs on Linux, and needs /proc. To build it, run `stet release -o out/nestlock`, which needs a C
compiler. Keep the whole of out/ together, and put it on your PATH.

    nestlock [--dir DIR] [--shared] [--timeout 30s] [--report-after 30s] LOCK[,LOCK...] COMMAND...
    nestlock [--dir DIR] --status [LOCK[,LOCK...]]

You can paste the examples below into one shell, in order, starting in an empty folder.

### Running a command under a lock

Make a folder for the locks, and name it by `--dir` or `NESTLOCK_DIR`. List the locks in its file `ranks`,
one to a line. Then put `nestlock LOCK` in front of each command that needs one.

```sh
mkdir locks
printf 'toolchain\nrootfs\nimage\n' > locks/ranks
export NESTLOCK_DIR="$PWD/locks"

echo 'nestlock rootfs sh stage.sh' > release.sh
cat > stage.sh <<'END'
nestlock rootfs echo installed a package &   # These two reenter rootfs, one at a time.
nestlock rootfs echo installed a package &
wait
nestlock --shared rootfs sh pack.sh
END
echo 'nestlock image echo packed' > pack.sh
sh release.sh
```
```text
installed a package
installed a package
packed
```

A request waits for as long as it takes, unless you give it a `--timeout`. The lock then lasts until the
command, and everything that inherited the lock from it, has exited.

A hold is exclusive unless you ask for `--shared`, which lets other shared requests in too. While an exclusive
request waits, later shared ones give way to it, so it gets in once those that were already in have left. That
goes for strangers, and for siblings inside a hold. No other order is promised.

Locks are passed down as open file descriptors, so any program in between has to pass those on, or the scripts
below it are refused. Shells and make do. Python's `subprocess` needs `close_fds=False`.

Several users can share a folder. Whoever can read the ranking, and can list and write the folder, can use
its locks.

### When a request is refused

A script can only take a new lock that's ranked after all those that it and its callers hold. Nor can it take
a lock exclusively beneath a shared hold on it. Such a request is refused before any waiting, and its command
doesn't run.

```sh
echo 'nestlock rootfs sh check.sh' > nightly.sh
echo 'nestlock --shared rootfs sh compile.sh' > check.sh
echo 'nestlock toolchain echo too late' > compile.sh
sh nightly.sh || echo "exit code $?"
```
```text
nestlock: refused: out of rank: toolchain (rank 1) can't be taken while rootfs (rank 2) is held
chain of scripts, outermost first:
  nightly.sh (pid 4100) first acquired rootfs (exclusive)
  check.sh (pid 4103) reentered rootfs (shared), first acquired by nightly.sh (pid 4100)
  compile.sh (pid 4112) asks for toolchain (exclusive)
exit code 123
```

If several scripts would wait for each other in a circle, the request that would close it is refused too.

| Exit code | Meaning |
|-|-|
| 123 | The request was refused. The lock is out of rank or not ranked, is wanted exclusively beneath a shared hold, or would deadlock. Or a caller's hold, known or presumed, can't be verified. |
| 124 | `--timeout` ran out, while the request was waiting or giving way. |
| 2, 125 | The command line is wrong, or something else failed, such as reading the ranking. |
| 126, 127 | The command can't be run, or wasn't found. A script with no #! line is run by /bin/sh. |
| any other | This is the command's own code, or 128 plus the signal that killed it. If that's SIGINT, nestlock dies of it too. |

### Taking several locks in one call

Name them with commas, in any order. This takes rootfs and then image, which pack.sh reenters.

```sh
nestlock --timeout 5m image,rootfs sh pack.sh
```
```text
packed
```

The locks are taken one at a time in order of rank, and the call keeps those that it has while it waits for
the next. The command runs with all of them, and its scripts can reenter any. If one can't be had, the call
ends with that lock's message and exit code, and keeps none.

A list may mix new locks with ones that its callers hold. `--shared` applies to all, and `--timeout` and
`--report-after` count the whole call's waiting. An empty or repeated name exits 2.

### Seeing who has a lock

`nestlock --status` lists every ranked lock, or just those that you name, in order of rank. It only needs to
read the folder. It exits 0, or 123 for a lock that isn't ranked.

```sh
echo 'nestlock --shared image sleep 5' > sign.sh
cat > busy.sh <<'END'
nestlock image sh sign.sh &
sleep 1
nestlock image,rootfs true &
sleep 1
nestlock --status
wait
END
sh busy.sh
```
```text
toolchain: free
rootfs: held
  busy.sh (pid 4200) holds it (exclusive) for 1s, waiting for image
image: held
  busy.sh (pid 4200) holds it (exclusive) for 2s, running sign.sh (pid 4203)
    sign.sh (pid 4203) holds it (shared) for 2s, running sleep (pid 4207)
  busy.sh (pid 4200) waits (exclusive) for 1s, to run true
```

Each line begins with the script that asked, and a reentry is beneath the hold that it reenters. Holds come
before waiters, and each oldest first. A hold says `waiting for` while its list waits for a later lock, and a
shared request that's behind an exclusive one says `gives way`. What can't be found out is `unknown`.

A request that times out adds `in its way:` to its report, with the first ten such lines for the holds that
keep it out and the requests that it gives way to. One that has waited for 30 s, or for `--report-after`,
prints `nestlock: still waiting for LOCK` and the same lines on standard error, once, and waits on.

### Ending a daemon that has a lock

A daemon that a command starts, such as a compiler's cache, inherits the command's lock. Once the command
has ended, the listing says who the hold was `left to`.

```sh
echo 'sleep 60 & echo $! > daemon.pid' > start.sh
echo 'nestlock image sh start.sh' > setup.sh
sh setup.sh
sleep 1
nestlock --status image
```
```text
image: held
  setup.sh (pid 4300) holds it (exclusive) for 1s, left to sleep (pid 4305)
```

Stop each of those processes, with its children, and look again, since a child that outlives it keeps the lock.

```sh
daemon=$(cat daemon.pid)
pkill -P "$daemon"; kill "$daemon"
sleep 1
nestlock --status image
```
```text
image: free
```

If it says `left to unknown`, run `--status` as root. Don't remove the lock's file. So that it doesn't happen
again, start the daemon outside the hold, or close its descriptors from 100 up and unset `NESTLOCK_CHAIN`.

### Canceling a step

Ctrl-C, `kill %1` and a CI runner's signal end a locked step, and its script, as they would without nestlock. The
lock is held until the command has cleaned up and exited. If the command catches Ctrl-C and exits by itself,
its script goes on with that code.

SIGTERM, SIGHUP, SIGINT, SIGQUIT, SIGUSR1 and SIGUSR2 each reach the command once, however deeply it's nested.
That holds whether they're sent to the process group or to one nestlock alone, at a terminal or not.

## How it works

The nestlock process stays as its command's parent, and is called a *wrapper*. The processes above it are its
*callers*.

A chain's first hold on `rootfs` is an flock on `rootfs.0.lock`. Its children compete for `rootfs.1.lock`,
theirs for `rootfs.2.lock`, and so on, a level at a time. Each of these is passed down as a descriptor,
numbered 100 or above, and counts only if the kernel says that this very descriptor carries the lock. The
variable `NESTLOCK_CHAIN` only supplies the scripts' names.

Requests learn of each other by three kinds of file in the folder:

- A request that has to wait while it holds a lock posts a *notice* in `DIR/waiting`, and reads the others' to
  see whether it would close a circle.
- A waiting exclusive request keeps a *place in line*, which later shared ones give way to.
- Each hold and each wait has a *record*, a `.record-` file that no request needs. The listing takes its holds
  from the kernel, and their names and times, and the waiters, from the records. A record counts for as long as
  its request has a shared fcntl lock on one byte of the lock's file, or of the folder while it waits.

What nestlock makes there gets the folder's write permissions, whatever the umask, but for the records, which
are read-only. Anyone who can reach it can read it.

Linux doesn't say whether a signal was sent to a process or to its group, so each wrapper has a second child,
`signal-witness`. A wrapper passes a signal on after 5 ms, unless its witness got the same one and the command
is in their group.

## What's proved, and what's tested

In short, it's proved that the rules allow just the right requests, that a command only starts once its locks
have been taken, and that the search for a deadlock is exact among the requests that were read. What depends on
real processes, such as signals and how long a lock lasts, is only tested. `stet prove` checks the proofs, and
`stet test --scripts` runs the tests.

The proofs take Stet's standard library, the kernel's flock and nestlock's few calls in C at their word. They
start from what nestlock has read: the command line, the ranking, the folder and /proc. Reading those is only
tested, and so is counting the time that's left. So below, "found" means what was read, which may miss something.

### Proved

These hold for any ranking and any inherited holds.

#### Who gets a lock

- The rules refuse a request exactly when it's unranked, out of rank, exclusive beneath a shared hold, or
  beneath a reentry whose outer hold is missing.
- The rules only count the holds found on the request's own descriptors. A hold that's only named in the
  variable, or only found in a caller, can't get it in.
- A call only starts to wait once the rules have allowed all its locks, and a descriptor backs every hold that
  its chain names in that folder.
- A request never asks for a file that one of its inherited holds has locked. Noticing a caller's hold whose
  descriptor didn't arrive is only tested, and so is the rule for callers that can't be read.
- If two scripts have the same lock, and either has it exclusively, their chains conflict on one of its
  files. So flock only lets both in if one inherited the other's hold, and siblings take turns.
- Taking a hold locks its own file, in its own mode. Different locks and levels never have the same file
  name, and a file that's found under another name isn't locked.

#### Lists, and the command

- A list's locks are taken one at a time in order of rank, however they were written. Each is taken once, and
  no others are.
- The command only starts once every named lock has been taken, and its descriptor copied for the command.
  **That the locks then stay held until the command ends is only tested.**
- A call that has taken a lock, and then times out, is refused or fails, closes those copies.

#### Waiting

- A request that's found to hold a lock only waits once it has posted a notice, read those of the other
  waiting requests, and found no circle of them. It never waits over a minute for the lock without checking
  that it still holds the same.
- Among the requests that it has read about, the search finds a circle exactly when it's in one, and always
  ends. If none of them were stuck, letting it wait leaves none stuck.
- A shared request only tries its lock once the exclusive ones found ahead of it are gone or stopped,
  unless giving way would close a circle, or it can't post a notice.
- If it's found to hold a lock, it looks for that circle before it gives way. That search is exact too,
  counting every shared request as giving way. So it doesn't give way for a file that its own caller is found
  to hold.
- An exclusive request asks for a place in line before it waits.
- No single wait for a lock is longer than `--timeout`, and all of a list's waits are given the same timeout
  and start. A request only times out after it has tried the lock or given way, and has then run out of time,
  for that lock or for the one on the notices.

#### The listing and the reports

- `--status` changes no file and tries no lock.
- Only the listing and the reports read a record. Writing or removing one, or looking up who's in the way,
  never fails a request, short of a panic.
- Arranging the listing loses no hold or waiter that was found, and adds none. Their lines have no ASCII
  control characters. That doesn't cover a chain's lines.
- A request that's refused or times out prints a report, which is given its chain.
- The holds picked as `in its way:` are exactly those found that conflict with the request, less those found
  to be its callers'. That part of a report has at most twelve lines.
- A call makes one reporter, which says `still waiting` once at most. When it does, and that a list's waits
  all use that one, are only tested.

### Only tested

The scripts in test/ do most of this, with real processes and the real kernel. They test the parts named above,
and these:

- **Reading.** That includes splitting a list at its commas, telling a locked descriptor from one that's merely
  open, and telling a wrapper's command from its script's earlier jobs.
- **Commands.** A request that's allowed does run its command. Scripts with no #! line are run, and are told
  from binaries. Locks pass through make, with and without `-j`, and its jobserver keeps working.
- **A lock's lifetime.** The tests kill wrappers, and have commands close or unlock their descriptors.
- **Signals.** Random ones are sent at random moments of a call's start, and random sequences of them are sent
  in each way. Ctrl-C under bash, Ctrl-Z and a chain 200 deep are tried too.
- **Lists.** They're run from end to end, with their lines in the chain and the listing, and their deadlocks.
- **Deadlocks.** A notice lists the right holds and stays up, and a request reads all those that matter. Circles
  are refused in one folder and across several, and only one request is refused when two close a circle at once.
  The refusals in one folder are also compared with a model.
- **Giving way.** Places in line are made, renewed and judged, and a circle that closes while a request gives way
  is noticed. Random steps in three folders are compared with a model, whose calls each name one lock.
- **The listing.** It's compared with that model after each step. It's also tried with killed wrappers, daemons,
  flock(1), processes that can't be read and a busy /proc/locks.
- **Records.** A stopped `--status`, and records that are missing, forged or can't be written, keep nobody out
  and get nobody in. Records don't pile up.
- **Removing files.** Only notices, places in line, records and a request's own drafts are removed from the
  folder. The names of the first three are checked on every call.
- **Permissions.** Each first user and three umasks are tried on nine modes of folder.
- **An ordinary user's answers.** They're compared with root's beneath random callers, with reused process IDs
  and a busy /proc/locks.
- **Wording.** That covers the messages, the order of the lines in a chain, a report and the listing, and the
  examples above.
- **Crowds.** Random trees of a few hundred scripts run in one folder and in three, and with lists. So do 200
  siblings, a chain 200 deep, and a list of 200.

No test changes user. Root without its capabilities plays each one, with the files' owners swapped to match, and
a shell named sudo stands in for the real one. Containers, btrfs and NFS aren't tested.

## Limits

### Holds and their files

- **A command can unlock its hold on purpose, and nestlock can't stop it.** Linux lets any copy of a
  descriptor unlock it for all of them. After `flock -u 100`, a stranger gets the lock at once, with no warning,
  while the command and its wrapper are still running, and `flock -s 100` lets shared strangers in. New requests
  beneath that hold are then refused, but one that's already waiting can still get in. Closing one copy, or
  reusing its number, leaves the others locked.
- **Don't remove a lock's file while it's held.** A stranger can then lock a new one, with no warning, and
  `--status` leaves the hold out, so it may say `free`.
- **Don't point a link to the folder elsewhere while calls are using it.** A list can then end up with locks in
  both folders. Its command gets the second, where it can't reenter the earlier ones.
- **Each lock needs files of its own.** A symbolic link is an error, and so is using one file under
  two names in a folder. Hard links between two folders, as `cp -al` makes, aren't noticed: the folders
  then share those locks, and scripts that cross them can hang.

### Waiting and giving way

- **No ranking covers two folders of locks.** If scripts cross their locks in several, the request that
  would close the circle is refused. For a circle to be seen, whether they wait or give way, they all have to
  be able to read those folders, at the same paths, and the descriptors of whichever callers hold the locks.
  Otherwise they can hang.
- **A request that holds a lock has to write a file in order to wait.** On a full disk, or under `ulimit -f 0`,
  it exits 125 instead.
- **`still waiting` blocks if standard error is a full pipe.** The request is stuck until the pipe is read, even
  beyond `--timeout`, and keeps the locks that its list has taken.
- **A shared request doesn't always give way.** It goes ahead if it reenters the hold that the other waits for,
  if the other has been stopped for 8 s, or if giving way would close a circle of waiting requests, even one
  that only closes later.
- **nestlock can't know that two shared commands need each other,** as the ends of a pipe do. If each end has a
  wrapper of its own, an exclusive request that comes between the two can hang all three. Put the whole pipe
  inside one hold, as in `nestlock --shared rootfs sh -c 'ls | wc -l'`.
- **Nor can it know what a command will ask for.** If the exclusive request gets in, and then asks for a
  lock that's held above the one that gave way, or by its list, that's a deadlock like any other, and it's
  refused. So is a list, though it named that lock from the start. Scripts in one folder avoid this by taking
  locks in the order of their ranks, even to reenter them.

### Signals

- **Signals of one kind that are less than about 10 ms apart may count as one,** or further apart on a very busy
  machine. So timeout(1), which signals its child and then its group, counts once.
- **A signal to a wrapper and its witness, but not the command, is lost.** `pkill nestlock` and `pkill -f` don't
  match a witness, but a tool that goes by the program's file does, as in `killall /usr/bin/nestlock`.
- **One that's sent separately to several processes can arrive once for each,** as when `pkill nestlock` finds two
  nested wrappers. If it's sent to all of them at once, as by systemd, a command in their group gets just its own.
- **One that comes just as the command starts is always passed on,** so it may arrive twice. A Ctrl-C then stops
  the script, whatever the command does.
- **With no witness,** because it was killed or there was no room for a process, a signal to the group arrives twice.

### What the listing can't see

- **Only root can read another user's processes,** or any wrapper's. So another user's daemon is `unknown`,
  as is a request of your own that's still waiting after its script has exited, if the hold was left to it.
- **Linux hides some holds altogether,** and a lock that has only those shows as `free`. If you can't read
  any process that has a hold, it's only in /proc/locks. That leaves out the holds of other machines and
  other containers, and inside a container those whose wrapper is gone. On btrfs and some overlays, it
  doesn't say which file is meant. A hold that /proc/locks leaves out can also be missed if it's passed
  from one short-lived process to the next during the call.
- **/proc/locks moves while it's read,** once the machine has more than about 70 locks, of which a call for one lock makes five. `--status` then
  reads it three times over, so it only misses a hold that's there alone if locks end at the wrong place in
  all three. So does a request beneath an unreadable caller in its session, or an unreadable wrapper that
  passed it nothing. Any other request reads it once, as a report does.
- **A waiter is only listed if it could write its record in the folder.** So one whose user can't write there
  isn't, nor is flock(1), nor an earlier version, and nobody is shown to give way to those.
- **A hold that has no record has no time.** That goes for the same three. Its names come from its processes,
  so the script behind `flock 9` is `unknown`, and two such holds that one process took on a file show as one.
  If its call is waiting for a later lock, it says `running unknown`, or names a program that the script started
  before its `exec`.
- **A request whose script had already exited is credited to the process that adopted it,** such as init, both in
  the listing and in a chain.

### Several users

- **A folder that can be written but not listed,** as with mode 733, fails with 125.
- **Without root, `DIR/waiting` can't always be given to just the folder's writers.** nestlock then leaves
  some out. They can still take the locks and wait for them, but exit 125 if they have to wait while they
  hold one, even from the same list. That happens when the first user to wait there:
  - isn't in the folder's group, and the folder isn't setgid, and has an ACL or treats its group unlike
    everyone else. Only that user can then write it. So too if the folder's owner can't write the folder.
  - is another user than the folder's owner, and that owner isn't in the group that can write it. The
    owner is then left out.

  Root mends either with `chown --reference=DIR DIR/waiting; chmod --reference=DIR DIR/waiting`, and by
  copying any ACL.
- **Repair a folder once if an earlier version used it,** and again if you change its permissions. While
  no build is running, and with nothing of your own in `waiting`, run `rm -rf DIR/*.lock DIR/waiting` as
  root.

### Callers that can't be read

A request that has lost its callers' descriptors and variable, as under `sudo -u`, is refused and doesn't wait
for them. If it can't read those callers, it goes by who took each hold. But that process may be gone, as after
`flock 9`, a killed wrapper or `nestlock a sh -c 'job &'`.

**A hold whose taker is gone, and that no readable process has, is presumed to be a caller's if the request has
an unreadable caller in its own session.** A request that would wait for it is refused with 123. Wrappers don't
count as such callers. Nor does the process that began the session, such as login, unless it's sudo. So someone
who has merely logged in waits for anyone's daemon. The rule can be wrong both ways:

- **Beneath sudo or su, another user's daemon or `flock 9` gets a request refused,** even if it's unrelated. To
  wait for it, ask from a new session: `setsid -w nestlock ...`. Such a hold on another lock also counts in the
  search for a deadlock, so the request has to be able to write `DIR/waiting` in order to wait.
- **A request still waits for its caller** if that's in another session, as with `su -c`, or began this one, or
  is a wrapper that only inherited the hold. So too if a readable process also has the hold, or some process has
  its taker's ID. It's refused within a minute once those have exited. It also waits if /proc/locks doesn't show
  the hold, as in a container or on btrfs.
- **Process IDs come round.** nestlock tells its own holds and wrappers from later processes with their IDs,
  unless the request has another mount of /proc. But if another program left a hold to a daemon, an unreadable
  caller that gets that program's ID is taken to have it, unless it's a wrapper.

### Size and speed

These were measured by hand.

- **A chain ends at about 800 deep,** where its variable outgrows what Linux allows. A request that has to wait
  200 deep first spends about a second reading its callers' descriptors.
- **A list of 800 locks is too long,** since each is a link in the chain. It exits 126, but only once it has taken
  its locks, which takes 18 s for 900. A list of 200 free locks takes about a second, and one of 600 under 8 s.
- **A long list can run out of descriptors sooner.** Under `ulimit -n 1024`, it exits 125 at about its 500th lock.
- **Each waiting sibling reads all the others' notices.** So 1,000 at once take about 50 s on four cores, counting
  the reports that they make after 30 s. 200 siblings that each run `true` take about 1.2 s, or 2 s beneath a
  caller that they can't read.
- **Giving way means watching for a circle.** That keeps half a core busy for 200 siblings, and two cores for 1,000.
- **`--status` takes longer for a deep chain.** It takes 0.1 s among 200 waiters, 1 s for a chain 200 deep, and
  12 s for one 700 deep.
- **A record adds about 5% to an uncontended call,** and so does a witness.
