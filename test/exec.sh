#!/bin/sh
# A script that becomes a wrapper, by exec, leaves that wrapper as the parent of its earlier jobs.
# They're still the request's siblings, and not inside its hold.
set -e
. "$(dirname "$0")/helpers.sh"

# dash does so by itself, for the last command in parentheses.
script siblings <<'END'
(await second.in; touch asking; nestlock -t 20s a test -e second.out && touch ran; touch done) &
exec nestlock a hold second
END
nestlock a ./siblings &
await asking
sleep 0.3
touch second.out
await done
wait
test -e ran
