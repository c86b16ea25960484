#!/bin/sh
# A long wait says so, once, and goes on in its place.
set -e
. "$(dirname "$0")/helpers/common.sh"

await_report() { for _ in $(seq 3000); do [ -s "$1" ] && return; sleep 0.02; done; exit 99; }

# This one takes the default time, while the rest of the test goes on.
nestlock c sh -c 'touch slow.in; until [ -e slow.out ]; do sleep 0.2; done' &
trap 'touch slow.out' EXIT
await slow.in
began=$(date +%s)
nestlock c true 2> default &

nestlock --shared b hold holder &
await holder.in
nestlock --report-after 0s b sh -c 'echo writer >> order' 2> writer &
writer=$!
await_report writer
nestlock --shared --report-after 300ms b sh -c 'echo reader >> order' 2> reader &
reader=$!
await_report reader

# It outlasts the request's next look at its callers.
sleep 6
touch holder.out
wait $writer
wait $reader
test "$(xargs < order)" = "writer reader"
cat writer reader | plain > got
diff -u - got <<'END'
nestlock: still waiting for b
in its way:
  long_wait.sh holds it (shared), running hold
nestlock: still waiting for b
in its way:
  long_wait.sh waits (exclusive), to run sh -c
END

exits 0 nestlock --report-after 0s b true
test ! -s errors
exits 2 nestlock --report-after=-1s b true

# Prints the headlines of a request that times out.
headlines() {
  exits 124 nestlock --timeout "$1" --report-after "$2" c true
  sed -n 's/^nestlock: \(.*\) for c$/\1/p' errors | paste -sd,
}
test "$(headlines 0s 0s)" = "timed out waiting"
test "$(headlines 200ms 200ms)" = "timed out waiting"
test "$(headlines 200ms 1s)" = "timed out waiting"
test "$(headlines 1001ms 1s)" = "still waiting,timed out waiting"

# A report that nobody reads doesn't end the wait.
nestlock b hold unread &
await unread.in
python3 -c '
import os, subprocess, sys
reader, writer = os.pipe()
os.close(reader)
request = subprocess.Popen(["nestlock", "--report-after", "0s", "b", "true"], stderr=writer)
subprocess.run(f"await_record {request.pid}; sleep 1; touch unread.out", shell=True)
sys.exit(request.wait())'

await_report default
waited=$(($(date +%s) - began))
test $waited -ge 30
test $waited -lt 45
touch slow.out
wait
test "$(head -1 default)" = "nestlock: still waiting for c"
