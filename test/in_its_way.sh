#!/bin/sh
# A timeout says who was in the way.
set -e
. "$(dirname "$0")/helpers/common.sh"

# Fails unless this request times out, and what follows its chain is the standard input.
script in_its_way <<'END'
exits 124 nestlock "$@" true < /dev/null
sed '1,/ asks for /d' errors | plain > got
diff -u - got
END

# A hold's reentries aren't in a stranger's way, and no waiter is in an exclusive request's.
nestlock -s b nestlock -s b hold reader &
await reader.in
nestlock b echo writer &
await_record $!
nestlock -s b echo reader &
await_record $!
for timeout in 0s 100ms; do
  ./in_its_way -t $timeout b <<'END'
in its way:
  in_its_way.sh holds it (shared), running nestlock
END
  ./in_its_way -s -t $timeout b <<'END'
in its way:
  in_its_way.sh waits (exclusive), to run echo
END
done

# With nothing to show, the heading is left out.
rm -f locks/.record-*
./in_its_way -s -t 0s b < /dev/null
touch reader.out
wait

# A shared request names the exclusive ones that it found in line, and no later one.
nestlock b hold holder &
await holder.in
nestlock b echo early &
await_record $!
nestlock -s -t 3s b true 2> errors &
reader=$!
await_record $reader
nestlock b printf late &
wait $reader && exit 1
sed '1,/ asks for /d' errors | plain > got
diff -u - got <<'END'
in its way:
  in_its_way.sh holds it (exclusive), running hold
  in_its_way.sh waits (exclusive), to run echo
END
touch holder.out
wait

# A sibling's daemon is in the way, and the caller's hold isn't.
echo 'hold daemon &' | script start
script build <<'END'
nestlock b ./start
await daemon.in
./in_its_way -t 100ms b
END
nestlock b ./build <<'END'
in its way:
  ./build holds it (exclusive), left to hold
END
status_shows b <<'END'
b: held
  in_its_way.sh holds it (exclusive), left to hold
    ./build holds it (exclusive), left to hold
END
touch daemon.out

# Nor is a hold that a caller took late, though it's on the very file.
nestlock -s c hold stranger &
await stranger.in
cat > expected <<'END'
in its way:
  in_its_way.sh holds it (shared), running hold
END
script late <<'END'
nestlock a sh -c 'hold child; ./in_its_way -t 0s c < expected' &
await child.in
exec 9> locks/c.0.lock
flock --shared 9
touch child.out
wait $!
END
./late

for n in $(seq 11); do
  nestlock -s c hold $n &
  await $n.in
done
exits 124 nestlock -t 0s c true
nestlock --status c | sed -n '2,11p' | sed 's/ for [0-9]*s,//' > expected
echo '  and 2 more' >> expected
sed '1,/^in its way:$/d; s/ for [0-9]*s,//' errors | diff -u expected -
touch stranger.out $(seq -f %g.out 11)
wait
