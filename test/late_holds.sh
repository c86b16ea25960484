#!/bin/sh
# A request doesn't hang on a lock that its caller takes while it's already waiting.
set -e
. "$(dirname "$0")/helpers/common.sh"

nestlock --shared b hold stranger &
await stranger.in
script late <<'END'
nestlock -t 30s b touch ran &
until ls -l /proc/$!/fd | grep -q b.0.lock; do kill -0 $!; sleep 0.02; done
sleep 0.5
exec 9> locks/b.0.lock
flock --shared 9
touch stranger.out
wait $!
END
exits 123 ./late
said "b is held by one of this script's own callers"
test ! -e ran
wait

# If nothing has changed when it looks again, it waits on, with the same notice, for its whole time.
nestlock b hold slow &
await slow.in
started=$(date +%s)
(sleep 3; ls locks/waiting > early; sleep 3; ls locks/waiting > later) &
exits 124 nestlock a nestlock -t 9s b true
test $(($(date +%s) - started)) -ge 9
touch slow.out
wait
test -s early
diff early later

# The late lock can also close a circle with another chain. Just one of the two is refused.
nestlock a sh -c 'touch other.in; await taken; nestlock -t 30s b true; echo $? >> codes' 2> /dev/null &
await other.in
script crossing <<'END'
(nestlock -t 30s a true && echo 0 || echo $?) >> codes 2> /dev/null &
sleep 0.5
exec 9> locks/b.0.lock
flock 9
touch taken
wait
END
./crossing
wait
test "$(sort codes | xargs)" = "0 123"
