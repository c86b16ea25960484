#!/bin/sh
# The listing has each of a list's holds under its own lock, and says which lock the call is waiting for.
set -e
. "$(dirname "$0")/helpers/common.sh"

nestlock b hold first &
await first.in
nestlock c,b,a hold all &
list=$!
await_status b waits
status_shows <<'END'
a: held
  list_status.sh holds it (exclusive), waiting for b
b: held
  list_status.sh holds it (exclusive), running hold
  list_status.sh waits (exclusive), to run hold
c: free
END
nestlock --status a | grep -Eqx "  .*/list_status.sh \(pid $$\) holds it \(exclusive\) for [0-9]+s, waiting for b"
exits 124 nestlock -t 0s a true
test "$(tail -n 1 errors | plain)" = "  list_status.sh holds it (exclusive), waiting for b"

# Every hold moves on to the next lock, and keeps its own time.
nestlock c hold second &
await second.in
sleep 2
touch first.out
await_status c waits
status_shows a,b <<'END'
a: held
  list_status.sh holds it (exclusive), waiting for c
b: held
  list_status.sh holds it (exclusive), waiting for c
END
set -- $(sed -En 's/.* for ([0-9]+)s.*/\1/p' listed)
test $1 -gt $2

# Then they all have its command, even once the wrapper is killed.
touch second.out
await all.in
printf '%s: held\n  list_status.sh holds it (exclusive), running hold\n' a b c > expected
status_shows < expected
kill -KILL $list
wait $list 2> /dev/null || true
status_shows < expected
touch all.out
nestlock -t 20s a,b,c true
wait
test -z "$(ls -A locks | grep '^\.')"

# A command never finds that its own call is still waiting, however soon it looks.
for _ in $(seq 50); do nestlock a,b,c sh -c 'cat locks/.record-*'; done > records
test "$(grep -c '"lock"' records)" = 0

nestlock a,c sh -c 'hold daemon &'
await daemon.in
printf '%s: held\n  list_status.sh holds it (exclusive), left to hold\n' a c | status_shows c,a
touch daemon.out

# A reentry is beneath its outer hold while the call gives way for the next lock.
script stage <<'END'
nestlock -s b hold reader &
await reader.in
nestlock b true &
await_place $!
nestlock -s b,a cat /dev/null &
wait
END
nestlock a,b ./stage &
await_status b 'gives way'
status_shows a,b <<'END'
a: held
  list_status.sh holds it (exclusive), running ./stage
    ./stage holds it (shared), waiting for b
b: held
  list_status.sh holds it (exclusive), running ./stage
    ./stage holds it (shared), running hold
    ./stage waits (exclusive), to run true
    ./stage gives way (shared), to run cat
END
touch reader.out
wait

# If a hold has lost its record, the call is still listed as a waiter, and still gets in.
nestlock b hold third &
await third.in
nestlock a,b touch ran &
await_status b waits
rm locks/.record-*-holds-*
status_shows a,b <<'END'
a: held
  list_status.sh holds it (exclusive) for unknown, running unknown
b: held
  list_status.sh holds it (exclusive) for unknown, running hold
  list_status.sh waits (exclusive), to run touch
END
touch third.out
wait
test -e ran
