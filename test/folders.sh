#!/bin/sh
# Scripts that cross their locks in several folders don't hang either.
set -e
. "$(dirname "$0")/helpers/common.sh"

odd=$(printf 'third \377')
printf 'outer\na\nb\n' > locks/ranks
cp -r locks vendor
cp -r locks "$odd"
ln -s vendor alias

script closing <<'END'
exec python3 -c 'import subprocess, sys; sys.exit(subprocess.run(sys.argv[1:]).returncode)' "$@"
END

# One script has a in locks/ and asks for a in vendor/. The other does the opposite, and comes last.
# The arguments are programs that stand between each one's hold and its request.
echo 'touch forward.in; await backward.in; "$@" nestlock -d vendor -t 20s a true' | script forward
echo 'touch backward.in; await_notice_in vendor; "$@" nestlock -d locks -t 20s a touch ran' | script backward
script crossed <<'END'
nestlock -d locks a ./forward "$@" &
await forward.in
exits 123 nestlock -d alias a ./backward "$@"
wait $!
rm forward.in backward.in
test ! -e ran
END

./crossed
sed 's/pid [0-9]*/pid N/g; s|/.*/bin/exits|exits|' errors > got
diff -u - got <<'END'
nestlock: refused: waiting for a would deadlock. Take the folders of locks in the same order in every script
chain of scripts, outermost first:
  exits (pid N) first acquired a (exclusive) in another folder of locks
  ./backward (pid N) asks for a (exclusive)
which waits for this chain:
  ./crossed (pid N) first acquired a (exclusive) in another folder of locks
  ./forward (pid N) asks for a (exclusive)
which waits for the first chain
END

# It needs neither the variable nor the descriptors, even if they were lost above another wrapper.
for between in "env -u NESTLOCK_CHAIN" ./closing "./closing env -u NESTLOCK_CHAIN"; do
  ./crossed $between
  said "would deadlock"
done

echo 'exec nestlock -d "$3" --shared outer "$@"' | script rewrap
./crossed ./closing env -u NESTLOCK_CHAIN ./rewrap
said "would deadlock"

# Here the last request has to follow a notice to a folder that it knows nothing about.
nestlock -d locks a sh -c 'touch one.in; await two.in; nestlock -d "$1" -t 20s a true' sh "$odd" &
one=$!
nestlock -d "$odd" a sh -c 'touch two.in; await three.in; nestlock -d vendor -t 20s a true' &
two=$!
await one.in
nestlock -d vendor a sh -ec '
  touch three.in
  await_notice_in "$1"
  await_notice_in vendor
  exits 123 nestlock -d locks -t 20s a touch ran' sh "$odd"
wait $one
wait $two
test "$(grep -c 'which waits for this chain' errors)" = 2

# These would be crossed if they were in one folder, but one's b isn't the other's.
nestlock -d "$odd" b hold other &
nestlock -d locks a sh -c 'await other.in; nestlock -d "$1" -t 20s b true' sh "$odd" &
waiter=$!
await_notice_in "$odd"
nestlock -d vendor b nestlock -d locks -t 20s a true &
await_notice_in locks
sleep 0.2
touch other.out
wait $!
wait $waiter

# Out of this user's reach, another folder is passed over, and the request still waits its turn.
if can_play_user; then
  for hidden in vendor vendor/waiting; do
    nestlock -d locks b hold stranger &
    await stranger.in
    exits 124 nestlock -d vendor a nestlock -d locks a sh -c '
      chmod 0 "$1"
      as_user nestlock -t 100ms b true' sh $hidden
    chmod 755 $hidden
    touch stranger.out
    wait $!
    rm stranger.in stranger.out
  done
fi

# If both close the circle at the same moment, just one is refused.
mkfifo go
for _ in $(seq 50); do
  {
    nestlock -d locks a sh -c 'echo > go; nestlock -d vendor -t 20s a true; echo $?' &
    nestlock -d vendor a sh -c 'read _ < go; nestlock -d locks -t 20s a true; echo $?'
    wait $!
  } 2> /dev/null | sort | xargs > codes
  test "$(cat codes)" = "0 123"
done

test -z "$(find locks/waiting vendor/waiting "$odd/waiting" -type f)"

# That race is seldom close, so here it's staged. While the request in vendor/ seems to be taking its
# second look, the one in locks/ holds back. The first then gives up, so the second isn't refused.
nestlock -d locks a sh -c '
  touch forward.in
  await backward.in
  nestlock -d vendor a true &
  await give_up
  kill -KILL $!
  wait
  touch gone' &
await forward.in
flock vendor/waiting hold looking &
await looking.in
nestlock -d vendor a ./backward &
backward=$!
await_notice_in locks
sleep 0.2
touch give_up
await gone
touch looking.out
wait $backward
wait
test -e ran
