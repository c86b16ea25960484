#!/bin/sh
# The listing says who waits and who gives way, for just as long as they do.
set -e
. "$(dirname "$0")/helpers/common.sh"

script stage <<'END'
nestlock --shared b hold reader &
await reader.in
nestlock b touch x &
await_record $!
nestlock --shared b cat /dev/null &
await_record $!
touch staged
wait
END
nestlock b ./stage secret &
await staged
nestlock b true &
await_record $!
status_shows <<'END'
a: free
b: held
  waiters.sh holds it (exclusive), running ./stage
    ./stage holds it (shared), running hold
    ./stage waits (exclusive), to run touch
    ./stage gives way (shared), to run cat
  waiters.sh waits (exclusive), to run true
c: free
END
touch reader.out
wait
echo 'b: free' | status_shows b

# Only a shared request that came after the exclusive one gives way, and only until that's killed.
nestlock b hold holder &
holder=$!
await holder.in
nestlock --shared b echo early &
early=$!
await_record $early
nestlock b echo writer &
writer=$!
await_record $writer
nestlock --shared b echo late &
late=$!
await_record $late
exits 124 nestlock -t 50ms b true
exits 123 nestlock c nestlock b true
status_shows b <<'END'
b: held
  waiters.sh holds it (exclusive), running hold
  waiters.sh waits (shared), to run echo
  waiters.sh waits (exclusive), to run echo
  waiters.sh gives way (shared), to run echo
END
kill -STOP $late
kill -KILL $holder $early $writer
wait $holder $early $writer 2> /dev/null || true
status_shows b <<'END' || { kill -KILL $late; exit 1; }
b: held
  waiters.sh holds it (exclusive), running hold
  waiters.sh waits (shared), to run echo
END
kill -KILL $late
wait $late 2> /dev/null || true

# Their records don't pile up, even if nobody gets in.
for _ in $(seq 20); do
  nestlock b true &
  await_record $!
  kill -KILL $!
  wait $! 2> /dev/null || true
done
exits 124 nestlock -t 500ms b true
test "$(ls -A locks | grep -c '^\.record-')" = 1
touch holder.out
nestlock -t 20s b true
test "$(ls -A locks | grep -v '\.lock$' | xargs)" = "ranks waiting"
