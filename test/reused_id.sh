#!/bin/sh
# An ordinary user's wrapper isn't taken to have a hold that was left to a daemon under its process ID.
set -e
. "$(dirname "$0")/helpers/common.sh"
needs_root

# Leaves c to a daemon, keeps no copy, and becomes the command, which then has the ID that took c.
cat > reuse.py <<'END'
import fcntl, os, subprocess, sys
lock = os.open("locks/c.0.lock", os.O_CREAT | os.O_RDWR, 0o644)
fcntl.flock(lock, fcntl.LOCK_SH)
subprocess.run(["sh", "-c", "hold daemon > /dev/null &"], pass_fds=[lock])
os.close(lock)
os.execvp(sys.argv[1], sys.argv[1:])
END
reuse="as_user python3 reuse.py"

test "$($reuse nestlock a nestlock a echo ran)" = ran
test "$($reuse nestlock a env -u NESTLOCK_CHAIN nestlock a echo ran)" = ran

# The daemon's hold is a stranger's, and is waited for.
exits 124 $reuse nestlock a nestlock -t 50ms c true
test "$(grep -c 'holds it (shared)' errors)" = 3
touch daemon.out
nestlock -t 20s c true

# A hold that the wrapper's own process took, and has kept, still counts.
mkdir other
cp locks/ranks other
exits 123 flock --no-fork locks/c.0.lock nestlock -d other a as_user python3 -c \
  'import os; os.closerange(3, 1000); os.execvp("nestlock", "nestlock -d locks -t 20s c true".split())'
