# Sourced by each script. Puts nestlock on the PATH, with a folder that ranks the locks a, b and c.
mkdir bin locks
ln -s "$PROGRAM" bin/nestlock
printf 'a\nb\nc\n' > locks/ranks

# Waits until a file exists, for at most 30 s.
cat > bin/await <<'END'
#!/bin/sh
for _ in $(seq 1500); do
  [ -e "$1" ] && exit 0
  sleep 0.02
done
echo "gave up waiting for $1" >&2
exit 99
END

# `hold X` creates X.in, and exits once X.out exists.
cat > bin/hold <<'END'
#!/bin/sh
touch "$1.in"
await "$1.out"
END

# Fails unless a command exits with the given code. Its standard error is left in the file `errors`.
cat > bin/exits <<'END'
#!/bin/sh
expected=$1
shift
"$@" 2> "errors.$$"
code=$?
if [ "$code" != "$expected" ]; then
  echo "expected exit code $expected, not $code, from: $*" >&2
  cat "errors.$$" >&2
  exit 98
fi
mv "errors.$$" errors
END

# Each waits until the request with this process ID has its place in line, or has posted its notice.
cat > bin/await_open <<'END'
#!/bin/sh
for _ in $(seq 1500); do
  ls -l "/proc/$1/fd" 2> /dev/null | grep -q "$2" && exit 0
  sleep 0.02
done
echo "gave up waiting for process $1 to open $2" >&2
exit 99
END
printf '#!/bin/sh\nawait_open "$1" /.queued-\n' > bin/await_place
printf '#!/bin/sh\nawait_open "$1" "/waiting/[0-9a-f]"\n' > bin/await_notice_of

# Waits until a request has posted its notice in this folder of locks.
cat > bin/await_notice_in <<'END'
#!/bin/sh
for _ in $(seq 1500); do
  [ -s "$1"/waiting/* ] && exit 0
  sleep 0.02
done
echo "gave up waiting for a notice in $1" >&2
exit 99
END

# Waits until the request with this process ID has made its record, to wait or to hold.
printf '#!/bin/sh\nawait_open "$1" /.record-\n' > bin/await_record

# Leaves out the IDs, times and folders, which differ from run to run.
cat > bin/plain <<'END'
#!/bin/sh
sed -E 's/ \(pid [0-9]+\)//g; s/ for [0-9]+s,/,/; s# /[^ ]*/# #g'
END

# Fails unless `nestlock --status` with these arguments, made plain, prints its standard input.
cat > bin/status_shows <<'END'
#!/bin/sh
set -e
nestlock --status "$@" > listed
plain < listed > listed.plain
diff -u - listed.plain
END

# Runs a command as an ordinary user would. No test changes user. But root without its capabilities is
# bound by permissions, and can't read the descriptors of a process that has them, nor of any wrapper.
printf '#!/bin/sh\nexec setpriv --bounding-set=-all "$@"\n' > bin/as_user

chmod +x bin/as_user bin/await* bin/hold bin/exits bin/plain bin/status_shows
export PATH="$PWD/bin:$PATH" NESTLOCK_DIR="$PWD/locks"
unset NESTLOCK_CHAIN

# Fails unless the last `exits` printed this text.
said() {
  grep -qF -- "$1" errors || { echo "expected \"$1\" in:"; cat errors; exit 1; } >&2
}

# Saves standard input as an executable shell script.
script() {
  { printf '#!/bin/sh\nset -e\n'; cat; } > "$1"
  chmod +x "$1"
}

# Waits until this lock's listing has this text.
await_status() {
  for _ in $(seq 600); do nestlock --status "$1" | grep -q "$2" && return; sleep 0.05; done
  exit 99
}

can_play_user() { [ "$(id -u)" = 0 ] && as_user true; }

# Skips the test if `as_user` won't work.
needs_root() {
  can_play_user || { echo "it needs root, and setpriv" > "$SKIP_FILE"; exit 0; }
}

# Scripts run side by side. Those that keep /proc/locks moving take turns with those that count its lines.
take_turn_with_table() {
  exec 7< "$(dirname "$0")/helpers/churn.py"
  flock 7
}

# Keeps /proc/locks moving, by two jobs that run churn.py with these arguments.
start_churning() {
  touch churning
  trap stop_churning EXIT
  for _ in 1 2; do python3 "$(dirname "$0")/helpers/churn.py" "$@" & done
}

stop_churning() { rm -f churning; }
