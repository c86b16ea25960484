# Notes

## Rules that must always hold

1. A script never waits for a lock that one of its own callers holds, within the limits that README.md
   gives for callers that can't be read.
2. Two scripts never have the same lock at once, unless both share it or one runs inside the other's
   hold. That goes for siblings, cousins and strangers alike.
3. Only a descriptor that really carries a lock counts as holding it. A copied variable gets nobody
   in.
4. A request out of rank, or an exclusive request beneath a shared hold, is refused before any
   waiting, and its command doesn't run.
5. A refusal shows the chain of scripts, and where each lock was first acquired.
6. A lock is held for as long as anything that inherited it is running, and no longer, whoever is
   killed. This and rule 2 don't cover a script that unlocks a descriptor, or removes a held lock's file.
7. Scripts never hang because each is waiting for a lock that another holds, in one folder or several.
   That doesn't cover hard links between folders, or a caller's hold that's missed within rule 1's limits.
8. Whoever can read the ranking, and can list and write the folder, can take, reenter and wait for its
   locks, whoever came first and whatever their umask. These rules hold between users as for one, but
   for rule 1's limits.
9. Nothing that nestlock makes is writable by someone who can't write the folder. This outranks rule 8.
10. A later shared request doesn't get in ahead of a waiting exclusive one, unless it reenters a hold that
    the other waits for, giving way would close a circle, or the other is stopped.
11. Giving way never makes a script wait for its own caller, and never gets a request refused, but for the
    limit that README.md gives: the exclusive request gets in, and then asks for a lock that's held above
    the one that gave way, or by its list.
12. The listing has every hold that lasts throughout the call, and none that ended before it, whoever was
    killed. That doesn't cover the holds that README.md says Linux hides.
13. `--status` never waits for a lock, and never makes a request wait, time out or be refused, even if it's
    stopped halfway. It changes nothing in the folder.
14. Nothing that's kept for the listing and the reports gets a request in or keeps one out, even if it's
    missing, forged or can't be written.
15. The folder doesn't grow with the number of past calls, but for the files of killed waiters, which can pile
    up for as long as another exclusive request waits.
16. The command never starts without every lock that was named. A call that can't have one keeps none.
17. The order in which a list's names are written never changes which locks are taken, or in what order.
18. Canceling a locked step ends it and its script as it would without nestlock, and the lock is held until
    its cleanup is over. Each signal arrives once, within the limits that README.md gives. At a terminal too,
    that includes `kill -INT` or `kill -QUIT` of a wrapper alone.
19. An unrelated hold never gets a request refused, except for a deadlock, or within rule 1's limits.

## Other rules

- A lock's name has letters, digits, `-`, `_` and `.`, and doesn't start with `-` or `.`. In the
  ranking, `#` starts a comment, and a repeated name is an error. So is a byte that isn't UTF-8, even in a
  comment, and that's reported with no line number.
- Options go before the lock's name. A `--` after it is optional.
- LOCK is only a list if it has a comma. So an empty LOCK is refused as unranked, with 123.
- Rule 4 covers a whole list: if the rules refuse any of its locks, the call takes none and waits for none.
  The refusal names an unranked lock first, the earliest by name, and otherwise the first by rank.
- A list asks for each lock only once it has those before it, and has no place in line for it until then.
  Each is tried once, even if `--timeout` has run out.
- A list that times out, or would deadlock, has a line in its chain for each lock that it had taken, and then
  asks for just the one that it couldn't have. The scripts above the one that asked are only named once.
- The ranking governs only locks that the chain doesn't hold yet, so a held lock may be reentered beneath a
  later-ranked one. If siblings would then wait for each other, the request that closes the circle is refused.
- A script that has the variable but not the descriptors is refused.
- A shared request gives way only to the exclusive ones that were waiting when it came. A stopped one holds
  it back for up to 8 s, and again once it's continued. One that gets no time to run counts as stopped.
- In deciding whether giving way would close a circle, every waiting shared request counts as giving way,
  even if it's stopped or about to get in. Several in one circle may all go ahead.
- A shared request that holds a lock doesn't give way if its user can't write `DIR/waiting`. Nobody gives
  way to a user who can't write the folder, or to flock(1).
- A waiting exclusive request keeps an empty file in DIR, named `.queued-` and more. If it's killed, that
  stays until another request for the lock is shared or has to wait, and may until no exclusive one is waiting.
- Shared holds follow the ranking too. A shared child of an exclusive hold takes turns with its
  exclusive siblings.
- A parent isn't paused while its child has reentered. Only requests take turns.
- Each folder of locks has its own ranking, and none orders one folder's locks against another's. Rule 7
  holds across folders too, so the request that would close a circle through several is refused.
- A waiting request counts as having its ancestors' holds, even those whose descriptors didn't arrive.
  It passes over any other folder that it can't read.
- The command gets `NESTLOCK_DIR` as an absolute path, so inner scripts need no `--dir`. If DIR is a link that's
  pointed elsewhere during a call, a list can end up with locks in both folders, and the command gets the second.
- The descriptors are enough without the variable, as after `env -i`. A hold that flock(1) took on
  `NAME.0.lock` is reentered in the same way.
- If an ancestor process holds a lock in the folder and its descriptor didn't arrive, every request
  in that folder is refused. If it only took the lock after it had started the chain, just the requests
  that would wait for it are. One that's waiting already notices after 5 s, or up to a minute in a long
  wait. On btrfs, another user's process can only be noticed through the variable.
- A hold that a caller is only presumed to have refuses just the requests that it would keep out. A list
  that names such a lock takes none. A shared request doesn't give way for that file.
- A job that a script started before it became a wrapper, by `exec`, is outside that wrapper's hold. It
  takes its turn like any sibling.
- A request fails with 125 if its lock's file is a symbolic link. The folder itself may be one. If
  several locks' files in one folder are the same file, all but the last by name fail too.
- A waiting request leaves a notice in `DIR/waiting`, named by 32 hex digits. Anything else there is left
  alone.
- What nestlock makes can be read by anyone who can reach it. A record is read-only. The rest gets the
  folder's write permissions as they are then, and its group, ACL and owner where its maker may give those. The command keeps its
  caller's umask.
- A request that's killed as it makes a file can leave a `.draft-` behind, which does no harm.
- A command that has left its wrapper's process group, as timeout(1) does, is passed that group's signals too.
- A wrapper that's process 1 can't die of SIGINT, and exits 130.
- The command starts with SIGPIPE and SIGXFSZ at their defaults, even if its caller ignores them.
- An executable script with no #! line is run by /bin/sh. A file that Linux can't run exits 126 if it
  has a #! line or is a binary: it's ELF, or its first 256 bytes have a NUL and its first line isn't text.
- A chain starts at the script that took its first lock, and names scripts without their arguments.
- A hold that the variable doesn't mention is credited to the parent of the process that locked it. If that
  process has exited, as after `flock 9`, it's credited to an unknown script.
- If `NESTLOCK_CHAIN` is set but can't be read, the request is refused.
- A lock is `held` if it has any hold, even just a reentry. One with only waiters is `free`, and they're listed.
- A command keeps the name that it was given, even after an `exec`.
- A hold whose time is unknown is ordered by when the process that took it started, or first if that's gone.
- A reentry whose outer hold has ended, as when a daemon closes one descriptor, is listed at the first depth.
- A shared request `gives way` only to an exclusive one that it found in line, and that isn't stopped. Otherwise
  it `waits`.
- Only holds on the very file that a request wants are in its way, and not their reentries. No waiting request is
  in an exclusive one's way.
- A request that's refused for a deadlock before it has waited doesn't say that it's still waiting.
- If what's in a request's way can't be looked up, its report goes without that part.
- In a name in the listing, marks that turn the direction of text and bytes that aren't UTF-8 show as `?` too,
  except that such a byte is U+FFFD in the name of the script that asked. A chain prints names as they are, so
  one with a newline takes two lines.
- A hold says `running unknown` while its wrapper has all its locks and has yet to start the command. With no
  record and no wrapper, the command is told from a daemon by its name.
- Each of a list's holds is timed from when it was taken, and each wait from when it began. A hold says
  `waiting for` the next lock even while the call gives way, and in a report as in the listing.
- If the listing can't be written, `--status` exits 125, or 141 for a closed pipe.
- A request keeps a file in DIR, named `.record-` and more, for each wait or hold. If it's killed, or leaves
  a daemon, that stays until a later request for the same lock and level finds that it has ended.
