#!/bin/sh
# A refusal shows the chain of scripts, and where each lock was first acquired.
set -e
. "$(dirname "$0")/helpers/common.sh"

printed() { sed 's/pid [0-9]*/pid N/g; s/ for [0-9]*s,/ for Ns,/' errors > got; diff -u - got; }

echo 'echo $$ > release.pid; nestlock b ./pack' | script release
echo './stage' | script pack
echo 'nestlock c ./sign' | script stage
echo 'exec nestlock --shared b ./compile' | script sign
echo 'nestlock a true' | script compile
exits 123 ./release
said "./release (pid $(cat release.pid)) first acquired b"
printed <<'END'
nestlock: refused: out of rank: a (rank 1) can't be taken while b (rank 2) is held
chain of scripts, outermost first:
  ./release (pid N) first acquired b (exclusive)
  ./pack (pid N)
  ./stage (pid N) first acquired c (exclusive)
  ./sign (pid N) reentered b (shared), first acquired by ./release (pid N)
  ./compile (pid N) asks for a (exclusive)
END

# The descriptors are enough to rebuild the chain, and to enforce the ranking.
echo 'nestlock b env -u NESTLOCK_CHAIN ./compile' | script clean
exits 123 ./clean
printed <<'END'
nestlock: refused: out of rank: a (rank 1) can't be taken while b (rank 2) is held
chain of scripts, outermost first:
  ./clean (pid N) first acquired b (exclusive)
  ./compile (pid N) asks for a (exclusive)
END

# So they also show it if the variable is damaged.
echo 'nestlock b env NESTLOCK_CHAIN=junk ./compile' | script damaged
exits 123 ./damaged
printed <<'END'
nestlock: refused: NESTLOCK_CHAIN isn't a chain of scripts
chain of scripts, outermost first:
  ./damaged (pid N) first acquired b (exclusive)
  ./compile (pid N) asks for a (exclusive)
END

# Every other way of being turned down shows the chain too.
echo 'nestlock b ./middle "$@"' | script outer
echo 'nestlock --shared b ./inner "$@"' | script middle
echo 'nestlock "$@" true' | script inner
shows_chain() {
  { cat <<END; [ -z "$3" ] || printf '%s\n' 'in its way:' "  $3"; } | printed
nestlock: $1
chain of scripts, outermost first:
  ./outer (pid N) first acquired b (exclusive)
  ./middle (pid N) reentered b (shared), first acquired by ./outer (pid N)
  ./inner (pid N) asks for $2 (exclusive)
END
}

exits 123 ./outer b
shows_chain "refused: b can't be taken exclusively beneath a shared hold on it" b
exits 123 ./outer d
shows_chain "refused: d isn't in the ranking" d
nestlock c hold stranger &
await stranger.in
exits 124 ./outer -t 10ms c
shows_chain "timed out waiting for c" c "$0 (pid N) holds it (exclusive) for Ns, running hold (pid N)"
touch stranger.out
wait

# Each folder has its own ranking, and its holds pass through another's wrapper.
cp -r locks vendor
nestlock c nestlock --dir vendor a nestlock --dir locks -t 0s c true
exits 123 nestlock c nestlock --dir vendor a nestlock --dir locks a true
said "first acquired a (exclusive) in another folder of locks"
