#!/bin/sh
# A list keeps the locks that it has while it waits for the next, and its waits count as one.
set -e
. "$(dirname "$0")/helpers/common.sh"

# However it's written, it has a and hasn't touched c. If it's killed, it keeps nothing.
nestlock b hold holder &
await holder.in
for list in a,b,c a,c,b b,a,c b,c,a c,a,b c,b,a; do
  nestlock $list touch ran &
  await_status b 'to run'
  exits 124 nestlock -t 0s a true
  nestlock -t 0s c true
  kill $!
  wait $! 2> /dev/null || true
  nestlock -t 0s a true
done
test ! -e ran
nestlock c,b,a touch ran &
await_status b 'to run'
touch holder.out
wait
rm ran

# The time runs on from one lock to the next, and a long wait is only reported once.
for report_after in 0s:a 5s:b; do
  rm -f first.* second.*
  nestlock a hold first &
  nestlock b hold second &
  await first.in
  await second.in
  (await_status a 'to run'; sleep 3; touch first.out) &
  began=$(date +%s%N)
  exits 124 nestlock --timeout 7s --report-after ${report_after%:*} b,a touch ran
  took=$((($(date +%s%N) - began) / 1000000))
  test $took -ge 7000
  test $took -lt 10000
  grep '^nestlock:' errors > got
  printf 'nestlock: %s\n' "still waiting for ${report_after#*:}" "timed out waiting for b" | diff -u - got
  echo 'a: free' | status_shows a
  touch second.out
  wait
done

# What it has taken counts towards a deadlock, whichever request closes the circle.
echo 'touch backward.in; await go; nestlock -t 20s a true' | script backward
script list_first <<'END'
exits 123 nestlock b ./backward &
await backward.in
nestlock -t 20s b,a touch first &
await_notice_of $!
touch go
wait
END
nestlock a ./list_first
test -e first
plain < errors | tail -n 3 > got
diff -u - got <<'END'
  ./list_first reentered a (exclusive), first acquired by list_waits.sh
  ./list_first asks for b (exclusive)
which waits for the first chain
END

echo 'nestlock -t 20s a touch second & await_notice_of $!; touch between.out; wait' | script backward
script list_last <<'END'
nestlock b hold between &
await between.in
exits 123 nestlock -t 20s c,b,a touch ran &
until nestlock --status b | grep -q waits; do kill -0 $!; sleep 0.05; done
nestlock c ./backward
wait $!
END
nestlock a ./list_last
test -e second
plain < errors > got
diff -u - got <<'END'
nestlock: refused: waiting for c would deadlock. Take the locks in the order of their ranks, even to reenter them
chain of scripts, outermost first:
  list_waits.sh first acquired a (exclusive)
  ./list_last
  exits reentered a (exclusive), first acquired by list_waits.sh
  exits first acquired b (exclusive)
  exits asks for c (exclusive)
which waits for this chain:
  list_waits.sh first acquired a (exclusive)
  ./list_last first acquired c (exclusive)
  ./backward asks for a (exclusive)
which waits for the first chain
END

# A job that the script started before it became the wrapper waits its turn, and isn't refused.
nestlock b hold stranger &
await stranger.in
script becomes_wrapper <<'END'
(await_notice_of $$; nestlock -t 20s a touch job) &
exec nestlock -t 3s b,a touch ran
END
exits 124 ./becomes_wrapper
await job
touch stranger.out
wait
test ! -e ran
