#!/bin/sh
# The listing says who has each hold, for how long, and what's running or left, whoever was killed.
set -e
. "$(dirname "$0")/helpers/common.sh"

records() { ls -A locks | grep -c '^\.record-' || true; }

# Each reentry is beneath its own hold, though the second was reentered first.
echo 'touch "$1.ready"; await "$1.go"; nestlock -s b hold "$1"' | script one
cp one two
nestlock -s b ./one 1 &
await 1.ready
nestlock -s b ./two 2 &
touch 2.go
await 2.in
touch 1.go
await 1.in
status_shows <<'END'
a: free
b: held
  holds.sh holds it (shared), running ./one
    ./one holds it (shared), running hold
  holds.sh holds it (shared), running ./two
    ./two holds it (shared), running hold
c: free
END
touch 1.out 2.out
wait
test "$(records)" = 0

# The time counts from getting in, and the command runs on after its wrapper is killed.
nestlock a sh -c 'touch slow.in; sleep 3' &
await slow.in
nestlock a sh -c 'echo $$ > pid; exec env -i PATH="$PATH" hold x' secret &
await x.in
began=$(date +%s)
kill -KILL $!
wait
sleep 1
line=$(nestlock --status a | sed 1d)
seconds=$(echo "$line" | sed -E 's/.* for ([0-9]+)s.*/\1/')
test "$line" = "  $0 (pid $$) holds it (exclusive) for ${seconds}s, running sh -c (pid $(cat pid))"
test "$seconds" -ge 1
test "$seconds" -le $(($(date +%s) - began + 1))
touch x.out
nestlock -t 20s a true
test "$(records)" = 0

# Only the processes at the top are named, and not one that has closed the descriptor.
script daemons <<'END'
env -i PATH="$PATH" hold first &
echo $! > heirs
(hold second; true) &
echo $! >> heirs
bash -c 'exec 100>&- 101>&-; hold closed' &
END
nestlock a nestlock a ./daemons
for name in first second closed; do await $name.in; done
nestlock --status a | sed 1d | sed -E 's/.*left to //; s/[^ ]* \(pid ([0-9]+)\)/\1/g' > got
sort -n heirs | xargs | sed 's/ /, /p' | diff - got
touch first.out
while nestlock --status a | grep -q 'hold (pid'; do sleep 0.02; done
status_shows a <<'END'
a: held
  holds.sh holds it (exclusive), left to ./daemons
    nestlock holds it (exclusive), left to ./daemons
END
touch second.out
nestlock -t 20s a nestlock a true
echo 'a: free' | status_shows a
touch closed.out

# A command that's a zombie isn't running.
nestlock a hold z &
await z.in
kill -STOP $!
touch z.out
for _ in $(seq 500); do nestlock --status a | grep -q running || break; sleep 0.02; done
status_shows a <<'END' || { kill -CONT $!; exit 1; }
a: held
  holds.sh holds it (exclusive), left to nestlock
END
kill -CONT $!
wait

odd=$(printf 'two\nlines\033[0m')
echo 'nestlock --status a' | script "$odd"
test "$(nestlock a "./$odd" | plain | sed 1d)" = "  holds.sh holds it (exclusive), running ./two?lines?[0m"

# The records of killed wrappers and of daemons don't pile up.
for _ in $(seq 50); do
  nestlock c sh -c 'sleep 0.01 &'
  exits 137 nestlock c sh -c 'kill -KILL $PPID'
  test "$(records)" -le 2
done
