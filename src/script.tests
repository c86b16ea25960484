fn name(line: Str) -> Text { name_of(line.words().map(word => "{word}")) }

test "a script is named without its interpreter or its arguments" {
  expect name("/bin/sh ./build.sh --key secret") == "./build.sh"
  expect name("bash --norc -euo pipefail tools/pack.sh") == "tools/pack.sh"
  expect name("/usr/bin/python3.11 -u sign.py") == "sign.py"
  expect name("make -j8 all") == "make"
}

test "code on the command line is left out" {
  expect name("sh -ec secret") == "sh -c"
  expect name("perl -we secret") == "perl -e"
}

test "a process with no script still has a name" {
  expect name("bash -i") == "bash"
  expect name("") == "an unknown script"
}

test "an option's value, or an argument, doesn't pass for the script" {
  expect name("sh -s secret") == "sh -s"
  expect name("python3 - secret") == "python3"
  expect name("perl -E secret") == "perl -E"
  expect name("bash -O extglob pack.sh") == "pack.sh"
  expect name("perl -Mfeature=say pack.pl") == "pack.pl"
}

// What each interpreter's manual gives as options that leave its script still to come.
const options: List<(Text, List<Text>)> = [
  ("bash", ["-e", "+x", "-euo pipefail", "-oe pipefail", "+o posix", "-O extglob", "--rcfile rc"]),
  ("python3", ["-u", "-Bs", "-W ignore", "-Wonce", "-uX dev", "--check-hash-based-pycs never"]),
  ("perl", ["-w", "-wT", "-I lib", "-Ivendor", "-Mfeature=say", "-mEnv", "-i.old", "-d:Trace"]),
  ("ruby", ["-w", "-r set", "-rset", "-I lib", "-C tree", "-E utf-8", "--disable gems"]),
]

// The ways to say what it runs, and the name that each should get.
const sources: List<(Text, Text, Text)> = [
  ("bash", "pack.sh", "pack.sh"),
  ("bash", "-- pack.sh", "pack.sh"),
  ("bash", "- pack.sh", "pack.sh"),
  ("bash", "-c secret", "bash -c"),
  ("bash", "-xs", "bash -s"),
  ("python3", "pack.py", "pack.py"),
  ("python3", "-m pack", "pack"),
  ("python3", "-umpack", "pack"),
  ("python3", "-csecret", "python3 -c"),
  ("python3", "-", "python3"),
  ("perl", "pack.pl", "pack.pl"),
  ("perl", "-ne secret", "perl -e"),
  ("perl", "-E secret", "perl -E"),
  ("perl", "-- -", "perl"),
  ("ruby", "pack.rb", "pack.rb"),
  ("ruby", "-e secret", "ruby -e"),
  ("ruby", "-", "ruby"),
]

test "the name depends on what's run, whatever options and arguments surround it" (
  picks: List<u8>,
) {
  (program, source, expected) = sources[each(0..sources.size)]
  (_, known) = options.first_where(each => each.0 == program) else panic("each has its options")
  chosen = picks.map(pick => known[Int(pick) % known.size]).join(" ")
  expect name("{program} {chosen} {source} {each("", "secret", "secret -c -e x")}") == expected
}

test "any bytes after an interpreter have a name" (rest: List<u8>) {
  program = each("sh", "python3", "perl", "ruby")
  expect not name_of([program, "{each("-", "-m")}{rest.utf8_lossy()}"]).is_empty()
}
