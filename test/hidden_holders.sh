#!/bin/sh
# The listing has the holds of processes whose descriptors can't be read.
#
# As in shared_folder.sh, root without its capabilities plays the other user. It can't read the descriptors
# of a process that has them, nor those of any wrapper.
set -e
if [ "$(id -u)" != 0 ] || ! setpriv --bounding-set=-all true; then
  echo "it needs root, and setpriv" > "$SKIP_FILE"
  exit 0
fi
. "$(dirname "$0")/helpers/common.sh"
take_turn_with_table

second="setpriv --bounding-set=-all"
umask 077
chown -R 1001:1001 locks
chmod 755 locks
chmod 644 locks/ranks

echo 'nestlock -s a hold "$1"' | script reader
for name in x y; do
  nestlock -s a ./reader $name &
  await $name.in
done
nestlock a true &
await_record $!
nestlock b sh -c 'hold daemon &'
flock locks/c.0.lock hold flock &
await daemon.in
await flock.in
$second status_shows <<'END'
a: held
  hidden_holders.sh holds it (shared), running ./reader
    ./reader holds it (shared), running hold
  hidden_holders.sh holds it (shared), running ./reader
    ./reader holds it (shared), running hold
  hidden_holders.sh waits (exclusive), to run true
b: held
  hidden_holders.sh holds it (exclusive), left to unknown
c: held
  hidden_holders.sh holds it (exclusive) for unknown, running hold
END

# A user who can't write the folder can still use a lock whose file it can write.
chmod 666 locks/b.0.lock
exits 124 setsid -w $second nestlock -t 50ms b true
said "left to unknown"

rm locks/.record-*
$second status_shows <<'END'
a: held
  hidden_holders.sh holds it (shared) for unknown, running ./reader
    ./reader holds it (shared) for unknown, running hold
  hidden_holders.sh holds it (shared) for unknown, running ./reader
    ./reader holds it (shared) for unknown, running hold
b: held
  unknown holds it (exclusive) for unknown, left to unknown
c: held
  hidden_holders.sh holds it (exclusive) for unknown, running hold
END
touch x.out y.out daemon.out flock.out
wait

# That user leaves no record, but is still listed once it's in.
$second nestlock -t 20s b status_shows b <<'END'
b: held
  hidden_holders.sh holds it (exclusive) for unknown, running status_shows
END

# A user's own wrappers are hidden too, and one of them may be what a hold was left to.
chmod 777 locks
$second nestlock a sh -c 'nestlock b nestlock c hold inner &'
await inner.in
$second status_shows a <<'END'
a: held
  hidden_holders.sh holds it (exclusive), left to nestlock
END
test "$(nestlock --status a | sed 's/.*left to//')" = "$(sed 's/.*left to//' listed)"
touch inner.out
nestlock -t 20s a true

# A hidden wrapper may also have one lock, and be waiting for the next.
nestlock b hold between &
await between.in
$second nestlock b,a true &
await_notice_of $!
$second status_shows a,b <<'END'
a: held
  hidden_holders.sh holds it (exclusive), waiting for b
b: held
  hidden_holders.sh holds it (exclusive), running hold
  hidden_holders.sh waits (exclusive), to run true
END
touch between.out
wait

# Hidden holds are only in /proc/locks, whose lines move while it's read. None is missed.
cat > churn.py <<'END'
import fcntl, os, sys, time
files = [open(f"churn.{sys.argv[1]}.{n}", "w") for n in range(3)]
while os.path.exists("churning"):
    for change in fcntl.LOCK_EX, fcntl.LOCK_UN:
        for file in files:
            fcntl.flock(file, change)
        time.sleep(0.0001)
END
touch churning
trap 'rm -f churning' EXIT
mkfifo gate
exec 8<> gate
for n in $(seq 200); do flock -s locks/c.0.lock sh -c 'echo >> entered; read _ < gate' 8>&- & done
until [ "$(cat entered 2> /dev/null | wc -l)" = 200 ]; do sleep 0.1; done
for n in 1 2; do python3 churn.py $n 8>&- & done
for _ in $(seq 40); do $second nestlock --status c | grep -c 'holds it'; done | uniq > counts
rm churning
exec 8>&-
wait
echo 200 | diff - counts
