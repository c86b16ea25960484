#!/bin/sh
# Only a descriptor that really carries the lock counts as holding it.
set -e
. "$(dirname "$0")/helpers/common.sh"

nestlock a sh -c 'printf %s "$NESTLOCK_CHAIN" > copied; hold owner' &
await owner.in

forged() {
  exits 123 env NESTLOCK_CHAIN="$(cat copied)" bash -c "$1; nestlock -t 20s a touch ran"
  said "is said to hold a (exclusive), but no descriptor proves it"
}

forged true
forged 'exec 100<> locks/a.0.lock'
forged "exec 100<> /proc/$!/fd/100"
forged 'exec 100> unrelated; flock 100'
forged 'mkdir other; exec 100> other/a.0.lock; flock 100'

# Without the variable, an open descriptor is just a stranger's.
exits 124 bash -c 'exec 100<> locks/a.0.lock; nestlock -t 0s a touch ran'
exits 124 env NESTLOCK_CHAIN= nestlock -t 0s a touch ran
exits 123 env NESTLOCK_CHAIN=a nestlock a touch ran
touch owner.out
wait

# A shared lock doesn't pass for an exclusive one, nor one that has been given up for a held one.
forged 'exec 100<> locks/a.0.lock; flock --shared 100'
forged 'exec 100<> locks/a.0.lock; flock 100; flock --unlock 100'
test ! -e ran
