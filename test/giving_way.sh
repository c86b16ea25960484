#!/bin/sh
# Shared requests give way to an exclusive one that's waiting.
set -e
. "$(dirname "$0")/helpers/common.sh"

# Runs a script inside a hold on a, and compares what it prints with these lines.
prints() {
  script case
  rm -f ./*.in ./*.out ./*.go
  nestlock a ./case > got
  printf '%s\n' "$@" | diff -u - got
}

prints rebuilt <<'END'
trap 'touch loops.out; wait' EXIT
for _ in 1 2 3; do
  (until [ -e loops.out ]; do nestlock --shared b sleep 1; done) &
  sleep 0.3
done
nestlock --timeout 5s b echo rebuilt
END

prints "first reader" writer "second reader" <<'END'
nestlock --shared b sh -c 'hold first; echo first reader' &
await first.in
nestlock b echo writer &
await_place $!
nestlock --shared b echo second reader &
await_notice_of $!
touch first.out
wait
END

# Giving way counts against the timeout, and ends when the other times out.
prints "writer 124" <<'END'
nestlock --shared b hold first &
await first.in
nestlock --timeout 3s b echo writer 2> /dev/null &
writer=$!
await_place $writer
exits 124 nestlock --shared --timeout 0s b true
exits 124 nestlock --shared --timeout 100ms b true
nestlock --shared --timeout 0s c true
nestlock --shared --timeout 20s b true
wait $writer || echo "writer $?"
touch first.out
wait
END

# Siblings give way too, but not to one that has been killed.
prints "after the kill" <<'END'
nestlock --shared a hold first &
await first.in
nestlock a echo writer &
writer=$!
await_place $writer
exits 124 nestlock --shared --timeout 0s a true
kill -KILL $writer
wait $writer 2> /dev/null || true
nestlock --shared --timeout 0s a echo after the kill
touch first.out
wait
END

# A child that reenters doesn't give way to a request that's waiting for its caller.
prints child writer <<'END'
nestlock --shared b sh -c 'hold first; nestlock --shared --timeout 0s b echo child' &
await first.in
nestlock b echo writer &
await_place $!
touch first.out
wait
END

# One gives way to three, which waits for two. When two asks for what one has, one soon goes ahead.
prints one two three <<'END'
nestlock b sh -c 'hold one; echo $$ > pid; touch one.go; exec nestlock --shared a echo one' &
nestlock --shared a sh -c 'hold two; nestlock -t 3s b echo two' &
await one.in
await two.in
nestlock a echo three &
await_place $!
touch one.out
await one.go
await_notice_of "$(cat pid)"
touch two.out
wait
END

# A circle that's already there doesn't even cost a request with no time to wait.
prints ahead <<'END'
nestlock -s a sh -c 'hold two; echo $$ > pid; touch two.go; exec nestlock b true' &
nestlock b sh -ec '
  hold one
  exits 124 nestlock -s -t 0s a true
  touch two.out
  await two.go
  await_notice_of "$(cat pid)"
  nestlock -s -t 0s a echo ahead' &
await one.in
await two.in
nestlock a true &
await_place $!
touch one.out
wait
END

# Nor does a request give way to one that waits for a hold that its caller took late, by flock(1).
script late <<'END'
nestlock a sh -c 'hold child; nestlock -s -t 0s b echo child' &
await child.in
exec 9> locks/b.0.lock
flock --shared 9
touch taken.go
wait $!
END
prints child writer <<'END'
./late &
await taken.go
nestlock b echo writer &
await_place $!
touch child.out
wait
END

# A lock's name can be as long as its file's allows.
long=$(printf 'x%0247d' 0)
echo "$long" >> locks/ranks
nestlock -s "$long" hold long &
await long.in
nestlock "$long" true &
await_place $!
exits 124 nestlock -s -t 0s "$long" true
touch long.out
wait

test "$(ls -A locks | grep -v '\.lock$' | xargs)" = "ranks waiting"
test -z "$(ls -A locks/waiting)"
