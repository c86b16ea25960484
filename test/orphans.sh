#!/bin/sh
# A request still succeeds if its ancestors exit while it's reading about them.
set -e
. "$(dirname "$0")/helpers/common.sh"

script orphan <<'END'
nestlock --shared a echo ran &
sleep "0.00$1"
END

for _ in 1 2 3 4 5 6; do
  for n in $(seq 400); do nestlock --shared a ./orphan "$((n % 6))$((n % 7))"; done &
done 2>&1 | sort | uniq -c | tr -s ' ' > counts
echo ' 2400 ran' | diff - counts
