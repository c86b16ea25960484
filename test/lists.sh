#!/bin/sh
# One call takes several locks, in order of rank, and runs its command with all of them or not at all.
set -e
. "$(dirname "$0")/helpers/common.sh"

# Fails unless the last `exits` printed the standard input.
reported() { plain < errors > got; diff -u - got; }

exits 7 nestlock c,a sh -c 'echo packed; exit 7' > got
echo packed | diff - got
for list in a,a a,b,a a, ,a a,,b ,; do exits 2 nestlock $list touch ran; done
exits 123 nestlock '' touch ran

# The command's scripts can reenter any of them.
script step <<'END'
status_shows <<'LISTING'
a: held
  lists.sh holds it (exclusive), running ./step
b: free
c: held
  lists.sh holds it (exclusive), running ./step
LISTING
for list in a c a,c; do nestlock -t 0s $list true; done
env -u NESTLOCK_CHAIN nestlock -t 0s c,a true
exits 123 nestlock b touch ran
END
nestlock c,a ./step
printf '%s: free\n' a c | status_shows c,a

# The chain has a line for each lock, and names the scripts in between just once.
echo './middle; true' | script step
echo 'nestlock --shared c,b ./deep' | script middle
echo 'nestlock c touch ran' | script deep
exits 123 nestlock b,a ./step
reported <<'END'
nestlock: refused: c can't be taken exclusively beneath a shared hold on it
chain of scripts, outermost first:
  exits first acquired a (exclusive)
  exits first acquired b (exclusive)
  ./step
  ./middle reentered b (shared), first acquired by exits
  ./middle first acquired c (shared)
  ./deep asks for c (exclusive)
END

# The rules refuse a later lock before there's any waiting for an earlier one.
script refusals <<'END'
nestlock a hold sibling &
await sibling.in
exits 123 nestlock "$1" nestlock -t 20s "$2" touch ran
touch sibling.out
wait
rm sibling.in sibling.out
END
while IFS=' ' read -r held list reason; do
  nestlock a ./refusals $held $list
  said "nestlock: refused: $reason"
done <<'END'
b z,a z isn't in the ranking
b z,a,y y isn't in the ranking
c c,b,a out of rank: b (rank 2) can't be taken while c (rank 3) is held
END
exits 123 nestlock a nestlock -s b nestlock b,a touch ran
reported <<'END'
nestlock: refused: b can't be taken exclusively beneath a shared hold on it
chain of scripts, outermost first:
  exits first acquired a (exclusive)
  nestlock first acquired b (shared)
  nestlock asks for b (exclusive)
END

# --shared applies to all, and a call that times out keeps none.
nestlock --shared c,a hold reader &
await reader.in
nestlock --shared -t 0s a,b,c true
exits 124 nestlock -t 0s a touch ran
for list in b,c c,b; do
  exits 124 nestlock -t 0s $list touch ran
  reported <<'END'
nestlock: timed out waiting for c
chain of scripts, outermost first:
  exits first acquired b (exclusive)
  exits asks for c (exclusive)
in its way:
  lists.sh holds it (shared), running hold
END
done
touch reader.out
wait

# Nor does one that fails, or whose command can't be run or is killed.
ln -sf ranks locks/c.0.lock
exits 125 nestlock c,a,b touch ran
test -z "$(ls -A locks | grep '^\.')"
rm locks/c.0.lock
exits 127 nestlock a,b no-such-command
echo 'nestlock: no-such-command: command not found' | reported
exits 126 nestlock b,a ./locks/ranks
exits 137 nestlock c,a sh -c 'kill -KILL $$'
test -z "$(ls -A locks | grep '^\.')"
printf '%s: free\n' a b c | status_shows
test ! -e ran

# Lists that are written in opposite orders neither hang nor overlap.
echo 'n=$(cat count); sleep 0.02; echo $((n + 1)) > count' | script add
echo 'for _ in $(seq 8); do for list in a,b b,a c,b; do nestlock $list ./add & done; done; wait' | script crowd
for above in "" "nestlock a,b"; do
  echo 0 > count
  $above ./crowd
  test "$(cat count)" = 24
done
