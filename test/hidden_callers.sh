#!/bin/sh
# Under another user, a script doesn't wait for its caller's hold once the process that took it is gone.
set -e
. "$(dirname "$0")/helpers/common.sh"
needs_root

# As sudo -u does, it drops the variable and the descriptors, and can't read its callers.
cat > job.sh <<'END'
if [ "$1" = flock ]; then
  exec 9>> locks/a.0.lock
  flock 9
fi
touch job.in
await go
as_user env -u NESTLOCK_CHAIN bash -c 'exec nestlock -t 3s a touch ran 9>&- 100>&-' 2> errors
echo $? > code
END

is_refused() {
  touch go
  nestlock -t 20s a true
  test "$(cat code)" = 123
  said "no inherited descriptor proves the hold on a"
  said "job.sh (pid"
  test ! -e ran
  rm job.in go code
}

nestlock a sh -c 'sh job.sh &'
is_refused

nestlock a sh job.sh &
await job.in
kill -KILL $!
wait $! 2> /dev/null || true
is_refused

sh job.sh flock &
await job.in
is_refused

# While its taker is there, the hold passes for a stranger's. The request notices once that has gone.
sed 's/-t 3s/-t 60s/' job.sh > patient.sh
touch go
nestlock a sh -c '(sh patient.sh &); until nestlock --status a | grep -q waits; do sleep 0.02; done'
nestlock -t 60s a true
test "$(cat code)" = 123
said "a is held by one of this script's own callers"
rm job.in go code

# Such a hold also counts in a circle. Here the caller has b, and the stranger with a is waiting for it.
nestlock b sh -c 'sh job.sh &'
nestlock a sh -c 'nestlock -t 20s b true & await_notice_of $!; touch go; wait $!'
test "$(cat code)" = 123
said "would deadlock"
rm job.in go code

# Holds that end along with their takers get nobody refused.
for _ in 1 2 3; do
  for _ in $(seq 100); do nestlock a true; done &
  for _ in $(seq 100); do as_user nestlock a echo ran; done &
done 2>&1 | sort | uniq -c | tr -s ' ' > counts
echo ' 300 ran' | diff - counts

# A daemon's hold is presumed to be a caller's too, but only refuses the requests that it would keep out.
nestlock -s b sh -c 'hold reader &'
script asks <<'END'
exits 123 as_user nestlock -t 20s b true
exits 123 as_user nestlock -t 20s b,a true
as_user nestlock -t 20s -s b true
as_user nestlock -t 20s a,c true
exits 124 setsid -w as_user nestlock -t 100ms b true
END
setsid -w sh -c './asks; exit'
touch reader.out
nestlock -t 20s a,b,c true

# Someone who has merely logged in still waits for another user's daemon.
nestlock a sh -c 'hold daemon &'
exits 124 setsid -w as_user nestlock -t 100ms a true
setsid -w as_user nestlock -t 20s a touch ran &
await_record $!
touch daemon.out
wait $!
test -e ran
