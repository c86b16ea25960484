#!/bin/sh
# A script that becomes a wrapper, by exec, leaves that wrapper as the parent of its earlier jobs.
# They're still the request's siblings, and not inside its hold.
set -e
. "$(dirname "$0")/helpers/common.sh"

# dash does so by itself, for the last command in parentheses.
script siblings <<'END'
(await second.in; touch asking; nestlock -t 20s a test -e second.out && touch ran; touch done) &
exec nestlock a hold second
END
nestlock a ./siblings &
await asking
sleep 0.3
touch second.out
await done
wait
test -e ran

# Whatever the two ask for, the job gets just what a stranger would, with a hold above them or none.
# The command is inside the hold, and is refused if it has lost every trace of it.
script job <<'END'
await second.in
nestlock -t 50ms "$@" true 2> /dev/null && code=0 || code=$?
echo $code > job.code
touch second.out
END
script command <<'END'
hold second
exec python3 -c 'import os, sys; os.closerange(3, 1000); os.execvp("env", sys.argv)' \
  -u NESTLOCK_CHAIN nestlock -t 20s b touch wrong
END
script becomes_wrapper <<'END'
true &
./job $2 &
exec nestlock $1 ./command
END
while IFS=, read -r second first expected; do
  for above in "" "nestlock a" "nestlock a nestlock b"; do
    rm -f second.in second.out job.code
    exits 123 $above ./becomes_wrapper "$second" "$first"
    said "no inherited descriptor proves"
    test "$(cat job.code)" = "$expected" || { echo "$above: $second, $first: $(cat job.code)"; exit 1; }
  done
done <<'END'
b,b,124
b,-s b,124
-s b,b,124
-s b,-s b,0
b,a,0
b,c,0
END
test ! -e wrong

# A job that has ended since doesn't get in the way of the requests inside the hold.
nestlock b hold stranger &
await stranger.in
sh -c 'sleep 0.1 & exec nestlock a sh -c "sleep 0.3; exits 124 nestlock -t 50ms b true"'
touch stranger.out
wait

# Nor is a job refused if it looks just as the wrapper starts or exits.
for _ in 1 2 3 4 5 6; do
  for n in $(seq 200); do
    sh -c "(sleep 0.00$((n % 9)); nestlock a echo ran) & exec nestlock a sleep 0.005"
  done &
done 2>&1 | sort | uniq -c | tr -s ' ' > counts
echo ' 1200 ran' | diff - counts
