#!/bin/sh
# What a command can and can't do to its lock through the descriptor that it inherited.
set -e
. "$(dirname "$0")/helpers/common.sh"

# Runs some bash inside a hold on a, and expects this exit code of a stranger's request meanwhile.
stranger_exits() {
  nestlock a bash -ec "$2; hold owner" &
  await owner.in
  exits "$1" nestlock -t 0s a true
  touch owner.out
  wait $!
  rm owner.in owner.out
}

# A script that happens to use the same number for a lock of its own does no harm.
stranger_exits 124 'exec 100> own.lock; flock 100; flock --unlock 100'
stranger_exits 124 'exec 100>&-'

# Nor does a child that gives up its own reentry.
stranger_exits 124 'nestlock a flock --unlock 101'

# The limit that README.md gives: Linux lets any copy of a descriptor unlock it for all of them.
stranger_exits 0 'flock --unlock 100'

# No request beneath such a hold trusts it any longer, even from inside a reentry.
for change in --unlock --shared; do
  for reentry in "" "nestlock a"; do
    exits 123 nestlock a $reentry sh -c "flock $change 100; nestlock -t 20s a touch ran"
    said "is said to hold a (exclusive), but no descriptor proves it"
  done
done

exits 123 nestlock a nestlock a sh -c 'flock --unlock 100; NESTLOCK_CHAIN= nestlock -t 20s a touch ran'
said "a reentry of a was inherited without the hold that it reentered"
test ! -e ran
