#!/bin/sh
# Siblings that cross their locks don't hang, and aren't refused unless they would.
set -e
. "$(dirname "$0")/helpers/common.sh"

# Inside a hold on a, one child reenters a and asks for b. The other takes b and reenters a.
echo 'touch forward.in; await backward.in; nestlock -t 20s b true' | script forward
echo 'touch backward.in; await_notice_in locks; nestlock -t 20s a touch ran' | script backward
script crossed <<'END'
nestlock a ./forward &
await forward.in
exits 123 nestlock b ./backward
wait $!
END
echo 'nestlock a ./crossed' | script top
./top
test ! -e ran
test -z "$(ls locks/waiting)"
sed 's/pid [0-9]*/pid N/g; s|/.*/bin/exits|exits|' errors > got
diff -u - got <<'END'
nestlock: refused: waiting for a would deadlock. Take the locks in the order of their ranks, even to reenter them
chain of scripts, outermost first:
  ./top (pid N) first acquired a (exclusive)
  ./crossed (pid N)
  exits (pid N) first acquired b (exclusive)
  ./backward (pid N) asks for a (exclusive)
which waits for this chain:
  ./top (pid N) first acquired a (exclusive)
  ./crossed (pid N) reentered a (exclusive), first acquired by ./top (pid N)
  ./forward (pid N) asks for b (exclusive)
which waits for the first chain
END

# If the request for b has been killed, its notice is removed, and the reentry just waits its turn.
rm forward.in backward.in
script forward <<'END'
touch forward.in
await backward.in
nestlock b true &
await_notice_in locks
kill -KILL $!
wait
ls locks/waiting > stale
touch killed
while [ -e "locks/waiting/$(cat stale)" ] && [ ! -e gave_up ]; do sleep 0.02; done
END
echo 'touch backward.in; await killed; nestlock -t 20s a touch ran || touch gave_up' | script backward
echo 'nestlock a ./forward & await forward.in; nestlock b ./backward; wait $!' | script crossed
./top
test -e ran
test -z "$(ls locks/waiting)"

# If both close the circle at the same moment, just one is refused.
script at_once <<'END'
nestlock a sh -c 'echo > go; nestlock -t 20s b true; echo $?' &
nestlock b sh -c 'read _ < go; nestlock -t 20s a true; echo $?'
wait
END
mkfifo go
for _ in $(seq 50); do
  test "$(nestlock a ./at_once 2> /dev/null | sort | xargs)" = "0 123"
done

# A request keeps to its timeout even if another was stopped while it had the notices locked.
rm forward.in backward.in
flock locks/waiting hold stopped &
await stopped.in
echo 'touch forward.in; await backward.in; nestlock -t 20s b true' | script forward
echo 'touch backward.in; await_notice_in locks; timeout 5 nestlock -t 200ms a true' | script backward
echo 'nestlock a ./forward & await forward.in; nestlock b ./backward || code=$?; wait; exit $code' | script crossed
exits 124 ./top
touch stopped.out
wait
said "timed out waiting for a"
test -z "$(ls locks/waiting)"
