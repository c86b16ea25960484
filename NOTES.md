# Notes

## Open questions about the spec

- **May a script reenter a lock while it holds a later-ranked one?** The spec says that a child can
  reenter its parent's lock, and also that requests out of rank are refused. Here the ranking
  governs only locks that the chain doesn't hold yet, so the reentry is allowed. That lets two
  siblings end up waiting for each other, so the request that would close such a circle is refused
  before it waits. Whether that happens depends on timing.
- **What happens to a script that has the variable but not the descriptors?** It's refused. Queueing
  it as a stranger could leave it waiting for the very script that started it.

## Rules that must always hold

1. A script never waits for a lock that one of its own callers holds.
2. Two scripts never have the same lock at once, unless both share it or one runs inside the other's
   hold. That goes for siblings, cousins and strangers alike.
3. Only a descriptor that really carries a lock counts as holding it. A copied variable gets nobody
   in.
4. A request out of rank, or an exclusive request beneath a shared hold, is refused before any
   waiting, and its command doesn't run.
5. A refusal shows the chain of scripts, and where each lock was first acquired.
6. A lock is held for as long as anything that inherited it is running, and no longer, whoever is
   killed.
7. Scripts never hang because each is waiting for a lock that another holds.
