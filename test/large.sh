#!/bin/sh
# A deep chain, and a wide crowd of siblings.
set -e
. "$(dirname "$0")/helpers/common.sh"

script recurse <<'END'
if [ "$1" = 0 ]; then
  nestlock --status b > listed
  exits 123 nestlock a true
else
  nestlock -t 0s b ./recurse $(($1 - 1))
fi
END
./recurse 200
test "$(grep -c 'reentered b (exclusive), first acquired by ./recurse' errors)" = 199
test "$(awk 'NR > 1 && index($0, "./recurse") == 2 * NR - 1' listed | wc -l)" = 200

echo 'count=$(cat count); echo $((count + 1)) > count' | script increment
echo 0 > count
nestlock a sh -c 'for _ in $(seq 200); do nestlock a ./increment & done; wait'
test "$(cat count)" = 200

# A whole crowd reports at once, and each of them is listed.
mkfifo gate
touch reports
nestlock c sh -c 'cat gate &'
for _ in $(seq 200); do nestlock --report-after 1s c true 2>> reports & done
for _ in $(seq 600); do
  [ "$(grep -c 'left to' reports)" = 200 ] && break
  sleep 0.1
done
nestlock --status c > listed
echo > gate
wait
test "$(grep -c 'waits (exclusive)' listed)" = 200
test "$(grep -c 'still waiting' reports)" = 200

# A long list, in no order, waits for its last lock.
seq -f l%g 200 > locks/ranks
nestlock l200 hold last &
await last.in
nestlock "$(shuf locks/ranks | paste -sd,)" sh -c 'nestlock --status > running; exits 123 nestlock z true' &
for _ in $(seq 600); do
  nestlock --status l200 | grep -q waits && break
  sleep 0.1
done
nestlock --status > listed
touch last.out
wait $!
wait
test "$(grep -c 'waiting for l200$' listed)" = 199
test "$(grep -c 'running sh -c' running)" = 200
sed -n 's/.* first acquired \(.*\) (exclusive)$/\1/p' errors | diff locks/ranks -
