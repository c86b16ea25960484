#!/bin/sh
# The command runs as it would without the wrapper, and the wrapper's own failures stand apart.
set -e
. "$(dirname "$0")/helpers/common.sh"

exits 7 nestlock a -- sh -c 'exit 7'
test "$(echo input | nestlock a cat)" = input
odd=$(printf '\377 --shared')
test "$(nestlock a printf '[%s]' "$odd" '' -- --help)" = "[$odd][][--][--help]"
test "$(ODD=$odd STET_EXAMPLE=kept nestlock a sh -c 'echo "$ODD $STET_EXAMPLE"')" = "$odd kept"
nestlock a sh -c 'echo three >&3; echo nine >&9' 3> three 9> nine
test "$(cat three nine)" = "$(printf 'three\nnine')"
test "$(nestlock --dir locks a sh -c 'echo "$NESTLOCK_DIR"')" = "$(realpath locks)"

exits 127 nestlock a no-such-command
said "command not found"
exits 126 nestlock a ./locks/ranks
exits 2 nestlock a
exits 2 nestlock a --
exits 2 nestlock a --shared true
said "options go before the lock's name"
exits 2 nestlock --timeout=-1s a true
exits 2 env -u NESTLOCK_DIR nestlock a true
exits 123 nestlock ../a true
exits 125 nestlock --dir missing a true

printf 'a\nb\na\n' > locks/ranks
exits 125 nestlock a true
said "line 3: this lock is already ranked"
printf '# outermost first\na\n\nb  # staging\na\n' > locks/ranks
exits 125 nestlock b true
said "line 5: this lock is already ranked"
