#!/bin/sh
# A deep chain, and a wide crowd of siblings.
set -e
. "$(dirname "$0")/helpers.sh"

script recurse <<'END'
if [ "$1" = 0 ]; then
  nestlock --status b > listed
  exits 123 nestlock a true
else
  nestlock -t 0s b ./recurse $(($1 - 1))
fi
END
./recurse 200
test "$(grep -c 'reentered b (exclusive), first acquired by ./recurse' errors)" = 199
test "$(awk 'NR > 1 && index($0, "./recurse") == 2 * NR - 1' listed | wc -l)" = 200

echo 'count=$(cat count); echo $((count + 1)) > count' | script increment
echo 0 > count
nestlock a sh -c 'for _ in $(seq 200); do nestlock a ./increment & done; wait'
test "$(cat count)" = 200

# A whole crowd reports at once, and each of them is listed.
mkfifo gate
touch reports
nestlock c sh -c 'cat gate &'
for _ in $(seq 200); do nestlock --report-after 1s c true 2>> reports & done
for _ in $(seq 600); do
  [ "$(grep -c 'left to' reports)" = 200 ] && break
  sleep 0.1
done
nestlock --status c > listed
echo > gate
wait
test "$(grep -c 'waits (exclusive)' listed)" = 200
test "$(grep -c 'still waiting' reports)" = 200
