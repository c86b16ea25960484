#!/bin/sh
# A script that lost its callers' descriptors is refused, and isn't left waiting for them.
set -e
. "$(dirname "$0")/helpers/common.sh"

# Python closes a child's descriptors unless it's told not to.
cat > closing.py <<'END'
import subprocess, sys
sys.exit(subprocess.run(sys.argv[1:]).returncode)
END

lost() {
  exits 123 "$@" touch ran
  said "no inherited descriptor proves the hold on b"
  test ! -e ran
}

lost nestlock b python3 closing.py nestlock -t 20s b
lost nestlock b python3 closing.py env -u NESTLOCK_CHAIN nestlock -t 20s b
lost nestlock b python3 closing.py env -u NESTLOCK_CHAIN nestlock -t 20s a
lost flock --close locks/b.0.lock nestlock -t 20s b

# The ancestor that took this lock has handed it to the next, and closed its own copy.
cat > handing.py <<'END'
import fcntl, subprocess, sys
with open("locks/b.0.lock", "w") as lock:
    fcntl.flock(lock, fcntl.LOCK_EX)
    child = subprocess.Popen(sys.argv[1:], pass_fds=[lock.fileno()])
open("handed", "w").close()
sys.exit(child.wait())
END
lost python3 handing.py sh -c 'await handed; exec "$@"' sh python3 closing.py nestlock -t 5s b

# Only the innermost hold is lost here.
lost nestlock b nestlock b bash -c 'exec 101>&-; NESTLOCK_CHAIN= nestlock -t 20s b "$@"' bash

# A caller that takes a lock after it has started the chain isn't waited for either.
script late <<'END'
nestlock a sh -c 'touch started; await taken; nestlock -t 5s b touch ran' &
await started
exec 9> locks/b.0.lock
flock 9
touch taken
wait $!
END
exits 123 ./late
said "b is held by one of this script's own callers"
test ! -e ran

# Without its capabilities, root can't read its ancestors' descriptors, as if it were another user.
if can_play_user && [ "$(stat -f -c %T .)" != btrfs ]; then
  lost nestlock b python3 closing.py env -u NESTLOCK_CHAIN as_user nestlock -t 20s b
  nestlock b as_user nestlock -t 0s b true
fi
