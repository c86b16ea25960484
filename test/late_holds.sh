#!/bin/sh
# A request doesn't hang on a lock that its caller takes while it's already waiting.
set -e
. "$(dirname "$0")/helpers.sh"

nestlock --shared b hold stranger &
await stranger.in
script late <<'END'
nestlock -t 30s b touch ran &
sleep 0.5
exec 9> locks/b.0.lock
flock --shared 9
touch stranger.out
wait $!
END
exits 123 ./late
said "b is held by one of this script's own callers"
test ! -e ran
wait
