#!/bin/sh
# A script with no #! line is run by /bin/sh, and a binary for another machine isn't.
set -e
. "$(dirname "$0")/helpers/common.sh"

mkdir tools
cat > tools/old <<'END'
echo "[$1] [$2]"
nestlock --timeout 0s b echo reentered
exit 7
END
chmod +x tools/old

exits 7 nestlock a nestlock b tools/old 'two words' second > got
PATH="$PWD/tools:$PATH" exits 7 nestlock a nestlock b old x y >> got
diff -u - got <<'END'
[two words] [second]
reentered
[x] [y]
reentered
END

printf '\177ELF\001\002\001\000\000\000\necho ran\n' > busybox
chmod +x busybox
exits 126 nestlock a nestlock b ./busybox > got
test ! -s got

# However such a script starts and is named, it does just what it does when env(1) runs it.
same() {
  PATH="$search" env "$@" > expected && code=0 || code=$?
  PATH="$search" exits $code nestlock a -- "$@" > got
  diff -u expected got
}

mkdir first second ./-odd +odd
odd=$(printf 'a \377')
while read -r start; do
  for file in second/job job ./-odd/job "second/$odd"; do
    printf "$start"'echo "$0 $# [$1] [$2] [$3]"; exit 5\n\000\001 an archive' > "$file"
    chmod +x "$file"
  done

  # PATH passes over a file that isn't executable.
  echo 'echo wrong' > first/job
  search="$PWD/first:$PWD/second:$PATH"
  for name in job "$odd" second/job "$PWD/second/job" ./job; do same "$name" '' -c "$odd"; done
  search="first:second:$PATH"
  same job --help
done <<'END'

\n
# caf\351\r\n
 #!/bin/false\n
\t: '\033[1m'\n: '\007'\n
: %0600d\n
END

: > empty
chmod +x empty
same ./empty

# The shell doesn't take its name for an option.
cp job +odd/job
for name in -odd/job +odd/job; do exits 5 nestlock a -- "$name" > /dev/null; done

# It's inside the hold, and is named in a chain like any other script.
echo 'nestlock a true' > late
chmod +x late
exits 123 nestlock b ./late
said "./late (pid"

# The shell is given nothing but such scripts: no binary, and nothing that names an interpreter.
while read -r start; do
  printf "$start"'\ntouch ran\n' > second/other
  chmod +x second/other
  exits 126 nestlock a second/other
  PATH="$PWD/second:$PATH" exits 126 nestlock a other
done <<'END'
\177ELF
\177ELF\n\002\001\000
MZ\220\000
bFLT\000\000\000\004
\047\005\031V\n\020\040\060\000
#!./busybox
END

echo 'touch ran' > unmarked
exits 126 nestlock a ./unmarked
test ! -e ran
