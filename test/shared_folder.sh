#!/bin/sh
# One user's run doesn't break the folder for the next.
set -e
. "$(dirname "$0")/helpers/common.sh"
needs_root

# Plays the second user, once all that's there has been given to another owner.
script second <<'END'
# The first try fails if a record is removed under it.
chown -R 1001:1001 locks 2> /dev/null || chown -R 1001:1001 locks
exec as_user "$@"
END

umask 022
chmod 777 locks
nestlock a true
./second nestlock a true

# They exclude each other, and both can wait.
nestlock b hold first &
await first.in
exits 124 nestlock a nestlock -t 50ms b true
exits 124 ./second nestlock a nestlock -t 50ms b true
touch first.out
./second nestlock a nestlock -t 20s b true
wait

# One reenters the other's hold, and the command keeps its caller's umask.
umask 077
test "$(nestlock c ./second nestlock -t 0s c sh -c umask)" = 0077

# One gives way to the other, and clears its place away once it's killed.
nestlock -s b hold reader &
await reader.in
nestlock b true &
writer=$!
await_place $writer
exits 124 ./second nestlock -s -t 0s b true
exits 124 ./second nestlock a nestlock -s -t 100ms b true
kill -KILL $writer
wait $writer 2> /dev/null || true
./second nestlock -s -t 0s b true
test -z "$(find locks -name '.queued-*')"
touch reader.out
wait

# A circle between them is refused.
script crossed <<'END'
nestlock a sh -c 'touch forward.in; await backward.in; nestlock -t 20s b true' &
await forward.in
exits 123 nestlock b sh -c '
  touch backward.in
  await_notice_in locks
  ./second nestlock -t 20s a true'
wait $!
END
nestlock a ./crossed
said "would deadlock"

# A lock's file that an earlier version or flock(1) made only has to be readable. The folder of notices
# needs README.md's repair.
umask 022
rm -rf locks/*.lock locks/waiting
mkdir locks/waiting
flock locks/a.0.lock true
./second nestlock a nestlock -t 0s a true
nestlock b hold again &
await again.in
exits 125 ./second nestlock a nestlock -t 20s b true
touch again.out
wait

# Until then, a request that can't post a notice goes ahead, where giving way would have it fail.
nestlock -s b hold unrepaired &
await unrepaired.in
nestlock b true &
await_place $!
./second nestlock a nestlock -s -t 20s b true
touch unrepaired.out
wait

rm -rf locks/*.lock locks/waiting
nestlock b hold repaired &
await repaired.in
exits 124 ./second nestlock a nestlock -t 50ms b true
touch repaired.out
wait

# A user who can write a lock's file, but not the folder, can still wait for it.
chmod 755 locks
nestlock b hold last &
await last.in
exits 124 ./second nestlock -t 50ms b true
touch last.out
wait
