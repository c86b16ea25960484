#!/bin/sh
# Unrelated scripts exclude each other.
set -e
. "$(dirname "$0")/helpers/common.sh"

# An exclusive hold keeps out both kinds of request, but only for its own lock.
nestlock a hold writer &
await writer.in
exits 124 nestlock --timeout 0s a touch ran
exits 124 nestlock --timeout 100ms --shared a touch ran
said "timed out waiting for a"
test ! -e ran
nestlock --timeout 0s b true
nestlock a test -e writer.out &
waiter=$!
sleep 0.2
touch writer.out
wait $waiter
wait

# A shared hold keeps out only the exclusive ones.
nestlock --shared a hold reader &
await reader.in
nestlock --timeout 0s --shared a true
exits 124 nestlock --timeout 0s a true
touch reader.out
wait

# The lock outlasts a killed wrapper, and ends with the command.
nestlock a hold orphan &
await orphan.in
kill -KILL $!
wait
exits 124 nestlock --timeout 0s a true
touch orphan.out
nestlock --timeout 20s a true

# It also covers what the command leaves running, and a command that closes its descriptors.
nestlock a sh -c 'hold background &'
exits 124 nestlock --timeout 0s a true
touch background.out
nestlock a python3 -c 'import os; os.closerange(3, 1000); os.system("hold closer")' &
await closer.in
exits 124 nestlock --timeout 0s a true
touch closer.out
wait

# A symbolic link would put two holds on one file, and leave this child waiting for its parent.
ln -s a.0.lock locks/c.0.lock
exits 125 nestlock a nestlock --timeout 5s c touch ran
said "c.0.lock"
said "link"
test ! -e ran

# So would a hard link. Here it's the reentry of a that would wait for the hold on b.
ln locks/b.0.lock locks/a.1.lock
exits 125 nestlock a nestlock b nestlock --timeout 5s a touch ran
said "a.1.lock"
said "b.0.lock"
test ! -e ran

# A link from outside the folder, as a backup makes, does no harm.
mv locks/a.1.lock backup.lock
nestlock a nestlock b nestlock --timeout 0s a true

# A waiter whose file is removed locks the new file, and not the one that nobody else can see.
nestlock a hold first &
await first.in
nestlock a hold second &
sleep 0.3
rm locks/a.0.lock
touch first.out
await second.in
exits 124 nestlock --timeout 0s a true
touch second.out
wait
