#!/bin/sh
# A deep chain, and a wide crowd of siblings.
set -e
. "$(dirname "$0")/helpers.sh"

script recurse <<'END'
if [ "$1" = 0 ]; then
  exits 123 nestlock a true
else
  nestlock -t 0s b ./recurse $(($1 - 1))
fi
END
./recurse 200
test "$(grep -c 'reentered b (exclusive), first acquired by ./recurse' errors)" = 199

echo 'count=$(cat count); echo $((count + 1)) > count' | script increment
echo 0 > count
nestlock a sh -c 'for _ in $(seq 200); do nestlock a ./increment & done; wait'
test "$(cat count)" = 200
