#!/bin/sh
# The listing has the holds that left no record: those of flock(1), and of an earlier version.
set -e
. "$(dirname "$0")/helpers/common.sh"

# Lets a command go, and waits until its lock is free.
release() { touch "$1.out"; nestlock -t 20s a true; wait; rm "$1.in" "$1.out"; }

# This is all that an earlier version leaves.
forget() { rm -f locks/.record-*; }

for options in "" --close --no-fork; do
  flock $options locks/a.0.lock hold x &
  await x.in
  status_shows a <<'END'
a: held
  foreign_holds.sh holds it (exclusive) for unknown, running hold
END
  grep -q "(pid $$) holds it" listed
  release x
done

echo 'exec 9> locks/a.0.lock; flock --shared 9; hold x' | script by_number
./by_number &
await x.in
status_shows a <<'END'
a: held
  unknown holds it (shared) for unknown, left to ./by_number
END
release x

echo 'nestlock -s a hold "$1"' | script reader
nestlock -s a ./reader x &
first=$!
await x.in
nestlock -s a ./reader y &
await y.in
forget
cat > expected <<'END'
a: held
  foreign_holds.sh holds it (shared) for unknown, running ./reader
    ./reader holds it (shared) for unknown, running hold
  foreign_holds.sh holds it (shared) for unknown, running ./reader
    ./reader holds it (shared) for unknown, running hold
END
status_shows a < expected
kill -KILL $first
wait $first 2> /dev/null || true
status_shows a < expected
touch y.out
release x

# A subshell has its script's name, but isn't the command.
echo '(hold x; true) &' | script starter
nestlock a ./starter
await x.in
forget
status_shows a <<'END'
a: held
  foreign_holds.sh holds it (exclusive) for unknown, left to ./starter
END
release x

# A script beneath flock(1) finds that hold listed, can reenter it, and is held to its rank.
script step <<'END'
status_shows b <<'LISTING'
b: held
  foreign_holds.sh holds it (exclusive) for unknown, running ./step
LISTING
nestlock -t 0s b true
exits 123 nestlock a true
END
flock locks/b.0.lock ./step
said "out of rank: a (rank 1) can't be taken while b (rank 2) is held"
echo 'b: free' | status_shows b
