#!/bin/sh
# Whatever else is in the folder of notices is left alone, and stops no request.
set -e
. "$(dirname "$0")/helpers/common.sh"

mkdir -p locks/waiting/jobs
for name in todo.txt .gitkeep cafe jobs/one; do echo mine > "locks/waiting/$name"; done
mkfifo locks/waiting/pipe
ls -AR locks/waiting > before

nestlock b hold stranger &
await stranger.in
trap 'touch stranger.out; wait' EXIT
exits 124 nestlock a nestlock -t 100ms b true
ls -AR locks/waiting | diff before -
