# Notes

## Rules that must always hold

1. A script never waits for a lock that one of its own callers holds, and an unrelated hold never gets it
   refused, except for a deadlock. Both hold within README.md's limits for callers that can't be read.
2. Two scripts never have the same lock at once, unless both share it or one runs inside the other's
   hold. That goes for siblings, cousins and strangers alike.
3. Only a descriptor that really carries a lock counts as holding it. A script that has the variable but not
   the descriptors is refused. The descriptors are enough without the variable, as after `env -i`, or beneath
   a hold that flock(1) took on `NAME.0.lock`.
4. If any lock that a call names is unranked, out of rank, or exclusive beneath a shared hold, the call is
   refused before it takes or waits for any of them, and its command doesn't run.
5. A refusal shows the chain of scripts, and where each lock was first acquired.
6. A lock is held for as long as anything that inherited it is running, and no longer, whoever is
   killed. This and rule 2 don't cover a script that unlocks a descriptor, or removes a held lock's file.
7. The command never starts without every lock that was named, and a call that can't have one keeps none. The
   order in which they're written never changes which are taken, or in what order.
8. Scripts never hang because each is waiting for a lock that another holds, in one folder or several: the
   request that would close the circle is refused. That doesn't cover folders that are hard-linked or can't be
   read, or a caller's hold that's missed within rule 1's limits.
9. Whoever can read the ranking, and can list and write the folder, can take, reenter and wait for its
   locks, whoever came first and whatever their umask. These rules hold between users as for one, but
   for rule 1's limits.
10. Nothing that nestlock makes is writable by someone who can't write the folder. This outranks rule 9.
11. A later shared request doesn't get in ahead of a waiting exclusive one, unless it reenters a hold that
    the other waits for, giving way would close a circle, or the other is stopped.
12. Giving way never makes a script wait for its own caller, and never gets a request refused, but for the
    limit that README.md gives: the exclusive request gets in, and then asks for a lock that's held above
    the one that gave way, or by its list.
13. The listing has every hold that lasts throughout the call, and none that ended before it, whoever was
    killed. That doesn't cover the holds that README.md says Linux hides.
14. The listing and the reports never decide who gets a lock. `--status` never waits for one, changes nothing in
    the folder, and makes no request wait, time out or be refused, even if it's stopped halfway. What's kept for
    them gets no request in and keeps none out, even if it's missing, forged or can't be written. If what's in a
    request's way can't be looked up, its report goes without that part.
15. The folder doesn't grow with the number of past calls, but for what's left behind as follows.
    - The `.record-` of a request that was killed, or left a daemon, stays until a later request for the same
      lock and level finds that it has ended.
    - A killed exclusive waiter's place in line, an empty `.queued-` file, stays until another request for the
      lock is shared or has to wait. These can pile up for as long as another exclusive request waits.
    - A request that's killed as it makes a file can leave a `.draft-`, which does no harm.
16. Canceling a locked step ends it and its script as it would without nestlock, and the lock is held until
    its cleanup is over. Each signal arrives once, within the limits that README.md gives. At a terminal too,
    that includes `kill -INT` or `kill -QUIT` of a wrapper alone.

## Other rules

### The command line and the ranking

- Options go before the lock's name. A `--` after it is optional.
- A lock's name has letters, digits, `-`, `_` and `.`, and doesn't start with `-` or `.`. In the
  ranking, `#` starts a comment, and a repeated name is an error. So is a byte that isn't UTF-8, even in a
  comment, and that's reported with no line number.
- The ranking governs shared holds too. A lock that the chain already holds may be reentered beneath a
  later-ranked one.

### Lists

- LOCK is only a list if it has a comma. So an empty LOCK is refused as unranked, with 123.
- If the rules refuse several of a list's locks, the refusal names an unranked one first, the earliest by name,
  and otherwise the first by rank.
- A list has no place in line for a lock until it has those before it. Each is tried once, even if `--timeout`
  has run out.

### Callers

- A parent isn't paused while its child has reentered. Only requests take turns, and a shared child of an
  exclusive hold does so with its exclusive siblings.
- If a caller holds a lock in the folder and its descriptor didn't arrive, every request in that folder is
  refused. If it only took the lock after it had started the chain, just the requests that would wait for it
  are. One that's waiting already notices after 5 s, or up to a minute in a long wait. On btrfs, another user's
  process can only be noticed through the variable.
- A list that would wait for a hold that a caller is presumed to have takes none of its locks. A shared request
  doesn't give way for that hold's file.
- A job that a script started before it became a wrapper, by `exec`, is outside that wrapper's hold. It
  takes its turn like any sibling.
- If `NESTLOCK_CHAIN` is set but can't be read, the request is refused.

### Waiting and giving way

- A waiting request counts as having its callers' holds, even those whose descriptors didn't arrive.
  It passes over any other folder that it can't read.
- A shared request gives way only to the exclusive ones that were waiting when it came. A stopped one holds
  it back again once it's continued. One that gets no time to run counts as stopped.
- In deciding whether giving way would close a circle, a waiting shared request counts as giving way even if
  it's stopped or about to get in. Several in one circle may all go ahead.
- A shared request that holds a lock doesn't give way if its user can't write `DIR/waiting`. Nobody gives
  way to a user who can't write the folder, or to flock(1).

### The folder

- The folder may be a symbolic link. A request whose lock's file is one fails with 125. If several locks' files
  in one folder are the same file, all but the last by name fail too.
- A notice is named by 32 hex digits. Anything else in `DIR/waiting` is left alone.
- Apart from the records, what nestlock makes gets the folder's group, ACL and owner, where its maker may give
  those.

### The command

- It gets `NESTLOCK_DIR` as an absolute path, so inner scripts need no `--dir`.
- It keeps its caller's umask, but starts with SIGPIPE and SIGXFSZ at their defaults, even if its caller ignores
  them.
- If it has left its wrapper's process group, as timeout(1) does, it's passed that group's signals too.
- A wrapper that's process 1 can't die of SIGINT, and exits 130.
- A file that Linux can't run exits 126 if it isn't executable, has a #! line or is a binary: it's ELF, or its
  first 256 bytes have a NUL and its first line isn't text.

### The chain of scripts

- A chain starts at the script that took its first lock, and names scripts without their arguments. It prints
  names as they are, so one with a newline takes two lines.
- A hold that the variable doesn't mention is credited to the parent of the process that locked it. If that
  process has exited, as after `flock 9`, it's credited to an unknown script.
- A list that times out, or would deadlock, has a line for each lock that it had taken, and then asks for just
  the one that it couldn't have. The scripts above the one that asked are only named once.

### The listing and the reports

- A lock is `held` if it has any hold, even just a reentry. One with only waiters is `free`, and they're listed.
- A reentry whose outer hold has ended, as when a daemon closes one descriptor, is listed at the first depth.
- Each hold is timed from when it was taken, even in a list, and each wait from when it began. A hold whose time
  is unknown is ordered by when the process that took it started, or first if that's gone.
- A hold says `waiting for` its list's next lock even while the call gives way, and in a report as in the listing.
  It says `running unknown` while its wrapper has all its locks and has yet to start the command.
- A command keeps the name that it was given, even after an `exec`. With no record and no wrapper, it's told
  from a daemon by that name.
- A shared request `gives way` only to an exclusive one that it found in line, and that isn't stopped. Otherwise
  it `waits`.
- In a name, control characters, marks that turn the direction of text and bytes that aren't UTF-8 show as `?`,
  except that such a byte is U+FFFD in the name of the script that asked.
- If the listing can't be written, `--status` exits 125, or 141 for a closed pipe.
- Only holds on the very file that a request wants are in its way, and not their reentries. No waiting request is
  in an exclusive one's way.
- A request that's refused for a deadlock before it has waited doesn't say that it's still waiting.
