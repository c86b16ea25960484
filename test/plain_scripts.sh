#!/bin/sh
# A script with no #! line is run by /bin/sh, and a binary for another machine isn't.
set -e
. "$(dirname "$0")/helpers.sh"

mkdir tools
cat > tools/old <<'END'
echo "[$1] [$2]"
nestlock --timeout 0s b echo reentered
exit 7
END
chmod +x tools/old

exits 7 nestlock a nestlock b tools/old 'two words' second > got
PATH="$PWD/tools:$PATH" exits 7 nestlock a nestlock b old x y >> got
diff -u - got <<'END'
[two words] [second]
reentered
[x] [y]
reentered
END

printf '\177ELF\001\002\001\000\000\000\necho ran\n' > busybox
chmod +x busybox
exits 126 nestlock a nestlock b ./busybox > got
test ! -s got
