#!/bin/sh
# --status's command line, and which locks it calls held.
set -e
. "$(dirname "$0")/helpers/common.sh"

headings() { nestlock --status "$@" | grep -v '^ ' | xargs; }

printf 'c\n# staging\na\nb\n' > locks/ranks
nestlock --status > got
printf '%s: free\n' c a b | diff -u - got
test "$(NESTLOCK_CHAIN=junk nestlock --status b)" = "b: free"
test "$(ls -A locks)" = ranks

exits 123 nestlock --status z
said "z isn't in the ranking"

# A list is shown in order of rank. One name isn't a list, even if it's empty.
test "$(headings b,c)" = "c: free b: free"
for list in a,a a,b,a z,z a, ,a a,,b ,; do exits 2 nestlock --status $list; done
exits 123 nestlock --status ''
exits 123 nestlock --status a,z,y > got
said "y isn't in the ranking"
test ! -s got

for option in --shared "--timeout 1s" "--report-after 30s"; do
  exits 2 nestlock $option --status
  exits 2 nestlock --status $option b
done
for wrong in "--status b true" "--status b --shared" "b --status" ""; do exits 2 nestlock $wrong; done
exits 2 env -u NESTLOCK_DIR nestlock --status
test "$(env -u NESTLOCK_DIR nestlock --status -d locks | wc -l)" = 3
exits 125 nestlock --dir missing --status
exits 125 nestlock --status > /dev/full

test "$(nestlock a nestlock --status | grep -v '^ ' | xargs)" = "c: free a: held b: free"
flock --shared locks/c.0.lock hold c &
await c.in
test "$(headings)" = "c: held a: free b: free"
test "$(headings a)" = "a: free"
test "$(headings a,c)" = "c: held a: free"

# Another folder's files don't count, and nor does a descriptor that's merely open.
mkdir other
cp locks/ranks other
nestlock --dir other c true
test "$(nestlock --dir other --status c 9< other/c.0.lock)" = "c: free"
touch c.out
wait
test "$(nestlock c sh -c 'flock --unlock 100; nestlock --status c')" = "c: free"
