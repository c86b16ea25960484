#!/bin/sh
# An ordinary user's job is outside the hold of the wrapper that its script became, however busy
# /proc/locks is.
set -e
. "$(dirname "$0")/helpers/common.sh"
needs_root
take_turn_with_table
start_churning 300

script becomes_wrapper <<'END'
(await first.in; for _ in $(seq 500); do nestlock b true && echo 0 || echo $?; done > codes; touch first.out) &
exec nestlock a sh -c 'touch first.in; until [ -e first.out ]; do sleep 0.1; done'
END
as_user ./becomes_wrapper
stop_churning
wait
test "$(sort -u codes)" = 0
