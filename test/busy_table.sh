#!/bin/sh
# An ordinary user's job is outside the hold of the wrapper that its script became, however busy
# /proc/locks is. As in shared_folder.sh, root without its capabilities plays that user.
set -e
if [ "$(id -u)" != 0 ] || ! setpriv --bounding-set=-all true; then
  echo "it needs root, and setpriv" > "$SKIP_FILE"
  exit 0
fi
. "$(dirname "$0")/helpers/common.sh"
take_turn_with_table

touch churning
trap 'rm -f churning' EXIT
for _ in 1 2; do python3 "$(dirname "$0")/helpers/churn.py" & done

script becomes_wrapper <<'END'
(await first.in; for _ in $(seq 500); do nestlock b true && echo 0 || echo $?; done > codes; touch first.out) &
exec nestlock a sh -c 'touch first.in; until [ -e first.out ]; do sleep 0.1; done'
END
setpriv --bounding-set=-all ./becomes_wrapper
rm churning
wait
test "$(sort -u codes)" = 0
