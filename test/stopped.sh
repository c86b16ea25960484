#!/bin/sh
# An exclusive request holds shared ones back for as long as it waits, but not for long once it's stopped.
set -e
. "$(dirname "$0")/helpers/common.sh"

nestlock --shared a hold long &
nestlock --shared b hold reader &
nestlock c hold holder &
for name in long reader holder; do await $name.in; done
nestlock a true &
await_place $!
nestlock b true &
on_b=$!
nestlock c sh -c 'echo writer >> order' &
on_c=$!
await_place $on_b
await_place $on_c
trap 'kill -CONT $on_b $on_c 2> /dev/null; touch long.out reader.out holder.out; wait' EXIT

kill -STOP $on_c
nestlock --shared c sh -c 'echo reader >> order' &
sleep 1
kill -STOP $on_b
nestlock --shared --timeout 10s b true
nestlock --shared --timeout 0s b true
sleep 1
exits 124 nestlock --shared --timeout 0s a true
status_shows c <<'END'
c: held
  stopped.sh holds it (exclusive), running hold
  stopped.sh waits (exclusive), to run sh -c
  stopped.sh waits (shared), to run sh -c
END

# Once it's continued it comes first again, even for a request that had stopped giving way to it.
kill -CONT $on_b $on_c
sleep 2
exits 124 nestlock --shared --timeout 0s b true
nestlock --status c | grep -q 'gives way'
touch long.out reader.out holder.out
wait
trap - EXIT
test "$(xargs < order)" = "writer reader"
