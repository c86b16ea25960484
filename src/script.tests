fn name(line: Str) -> Text { name_of(line.words().map(word => "{word}")) }

test "a script is named without its interpreter or its arguments" {
  expect name("/bin/sh ./build.sh --key secret") == "./build.sh"
  expect name("bash --norc -euo pipefail tools/pack.sh") == "tools/pack.sh"
  expect name("/usr/bin/python3.11 -u sign.py") == "sign.py"
  expect name("make -j8 all") == "make"
}

test "code on the command line is left out" {
  expect name("sh -ec secret") == "sh -c"
  expect name("perl -we secret") == "perl -e"
}

test "a process with no script still has a name" {
  expect name("bash -i") == "bash"
  expect name("") == "an unknown script"
}

test "an option's value, or an argument, doesn't pass for the script" {
  expect name("sh -s secret") == "sh -s"
  expect name("python3 - secret") == "python3"
  expect name("perl -E secret") == "perl -E"
  expect name("bash -O extglob pack.sh") == "pack.sh"
  expect name("perl -Mfeature=say pack.pl") == "pack.pl"
}
