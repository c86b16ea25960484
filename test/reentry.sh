#!/bin/sh
# Children reenter their callers' locks, and take turns with each other.
set -e
. "$(dirname "$0")/helpers/common.sh"

# None of these waits at all.
nestlock a nestlock -t 0s a nestlock -t 0s a true
nestlock a nestlock b nestlock -t 0s a nestlock -t 0s b nestlock -t 0s c true
nestlock a nestlock -t 0s --shared a nestlock -t 0s --shared a true
nestlock --dir locks a sh -c 'cd / && exec 3< /dev/null 9< /dev/null && nestlock -t 0s a true'
ln -s locks alias
nestlock a nestlock --dir alias -t 0s a true
nestlock a env -u NESTLOCK_CHAIN nestlock -t 0s a true
nestlock a env -i "$PROGRAM" --dir locks -t 0s a /bin/true
flock locks/a.0.lock nestlock -t 0s a true

script siblings <<'END'
nestlock a nestlock a hold writer &
await writer.in
exits 124 nestlock -t 0s a true
exits 124 nestlock -t 0s --shared a true
exits 124 nestlock b nestlock -t 0s a true
touch writer.out
wait

nestlock --shared a hold reader &
await reader.in
nestlock -t 0s --shared a true
exits 124 nestlock -t 0s a true
touch reader.out
wait
nestlock -t 0s a true
END
nestlock a ./siblings

# A child that outlives its parent keeps strangers out, and can still reenter.
script straggler <<'END'
hold straggler
nestlock -t 0s a touch reentered
END
nestlock a sh -c 'nestlock a ./straggler &'
await straggler.in
exits 124 nestlock -t 0s a true
touch straggler.out
await reentered

# These are refused although the lock is busy, so before any waiting.
nestlock --shared a hold stranger &
await stranger.in
exits 123 nestlock b nestlock -t 20s a touch ran
said "out of rank: a (rank 1) can't be taken while b (rank 2) is held"
exits 123 nestlock --shared a nestlock -t 20s a touch ran
said "a can't be taken exclusively beneath a shared hold on it"
touch stranger.out
wait
exits 123 nestlock a nestlock --shared a nestlock a touch ran
exits 123 flock locks/a.1.lock nestlock a touch ran
said "a reentry of a was inherited without the hold that it reentered"
test ! -e ran
