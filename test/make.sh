#!/bin/sh
# make passes the locks down to its recipes, and the wrapper passes make's jobserver down.
set -e
. "$(dirname "$0")/helpers/common.sh"

command -v make > /dev/null || { echo "make isn't installed" > "$SKIP_FILE"; exit 0; }
unset MAKEFLAGS MAKELEVEL

# mkdir fails if a sibling is inside too.
script install <<'END'
mkdir busy
sleep 0.05
echo "$1" >> installed
rmdir busy
END

cat > Makefile <<'END'
packages: one two three four
one two three four: ; nestlock -t 20s a ./install $@
recursive: ; nestlock -t 20s a $(MAKE) packages
out_of_rank: ; exits 123 nestlock -t 20s a touch ran

# Each of these waits for the other to start, so they only finish if they run at once.
together: left right
left: ; nestlock -t 20s --shared a sh -c 'touch left.in; await right.in'
right: ; nestlock -t 20s --shared a sh -c 'touch right.in; await left.in'
recursive_together: ; nestlock -t 20s a $(MAKE) together
END

for jobs in "" -j4 -j; do
  for target in packages recursive; do
    exits 0 nestlock a make -s $jobs $target
    test ! -s errors
    test "$(sort installed | xargs)" = "four one three two"
    rm installed
  done

  nestlock b make -s $jobs out_of_rank
  said "out of rank: a (rank 1) can't be taken while b (rank 2) is held"
  test ! -e ran
done

# An inner make that has lost the jobserver warns, and runs one job at a time.
exits 0 nestlock a make -s -j2 recursive_together
test ! -s errors
