#!/bin/sh
# The listing has the holds of processes whose descriptors can't be read.
set -e
. "$(dirname "$0")/helpers/common.sh"
needs_root
take_turn_with_table

umask 077
chown -R 1001:1001 locks
chmod 755 locks
chmod 644 locks/ranks

echo 'nestlock -s a hold "$1"' | script reader
for name in x y; do
  nestlock -s a ./reader $name &
  await $name.in
done
nestlock a true &
await_record $!
nestlock b sh -c 'hold daemon &'
flock locks/c.0.lock hold flock &
await daemon.in
await flock.in
as_user status_shows <<'END'
a: held
  hidden_holders.sh holds it (shared), running ./reader
    ./reader holds it (shared), running hold
  hidden_holders.sh holds it (shared), running ./reader
    ./reader holds it (shared), running hold
  hidden_holders.sh waits (exclusive), to run true
b: held
  hidden_holders.sh holds it (exclusive), left to unknown
c: held
  hidden_holders.sh holds it (exclusive) for unknown, running hold
END

# A user who can't write the folder can still use a lock whose file it can write.
chmod 666 locks/b.0.lock
exits 124 setsid -w as_user nestlock -t 50ms b true
said "left to unknown"

rm locks/.record-*
as_user status_shows <<'END'
a: held
  hidden_holders.sh holds it (shared) for unknown, running ./reader
    ./reader holds it (shared) for unknown, running hold
  hidden_holders.sh holds it (shared) for unknown, running ./reader
    ./reader holds it (shared) for unknown, running hold
b: held
  unknown holds it (exclusive) for unknown, left to unknown
c: held
  hidden_holders.sh holds it (exclusive) for unknown, running hold
END
touch x.out y.out daemon.out flock.out
wait

# That user leaves no record, but is still listed once it's in.
as_user nestlock -t 20s b status_shows b <<'END'
b: held
  hidden_holders.sh holds it (exclusive) for unknown, running status_shows
END

# A user's own wrappers are hidden too, and one of them may be what a hold was left to.
chmod 777 locks
as_user nestlock a sh -c 'nestlock b nestlock c hold inner &'
await inner.in
as_user status_shows a <<'END'
a: held
  hidden_holders.sh holds it (exclusive), left to nestlock
END
test "$(nestlock --status a | sed 's/.*left to//')" = "$(sed 's/.*left to//' listed)"
touch inner.out
nestlock -t 20s a true

# A hidden wrapper may also have one lock, and be waiting for the next.
nestlock b hold between &
await between.in
as_user nestlock b,a true &
await_notice_of $!
as_user status_shows a,b <<'END'
a: held
  hidden_holders.sh holds it (exclusive), waiting for b
b: held
  hidden_holders.sh holds it (exclusive), running hold
  hidden_holders.sh waits (exclusive), to run true
END
touch between.out
wait

# Hidden holds are only in /proc/locks, whose lines move while it's read. None is missed.
mkfifo gate
exec 8<> gate
for n in $(seq 200); do flock -s locks/c.0.lock sh -c 'echo >> entered; read _ < gate' 8>&- & done
until [ "$(cat entered 2> /dev/null | wc -l)" = 200 ]; do sleep 0.1; done
start_churning 3 0.0001 8>&-
for _ in $(seq 40); do as_user nestlock --status c | grep -c 'holds it'; done | uniq > counts
stop_churning
exec 8>&-
wait
echo 200 | diff - counts
