// How a process is named in a chain of scripts.
import json { Json }
import ./processes

pub data Script { name: Text, pid: Int }
pub Script is Json

pub fn Script.of_process(pid: Int) -> Script {
  Script { name: name_of(processes.command_line(pid)), pid }
}

pub fn Script.label(self) -> Text { "{@name} (pid {@pid})" }

// Each interpreter's short options: those that mean that it runs no file, those that take a value,
// and those that only take one in the same word.
table Interpreter | inline: Str | valued: Str | attached: Str {
  shell           | "cs"        | "oO"        | ""
  python          | "c"         | "WX"        | ""
  perl            | "eE"        | "I"         | "CDFMVdimx"
  ruby            | "e"         | "CEIr"      | "FKWix"
}

const long_valued: List<Text> = [
  "--rcfile", "--init-file", "--check-hash-based-pycs", "--enable", "--disable", "--encoding",
]

const version_characters = ascii_set("0123456789.")

fn interpreter_of(program: Str) -> Interpreter? {
  (before, after) = program.cut_last('/')
  name = (after else before).trim_chars(version_characters)
  match name {
    "sh" | "ash" | "bash" | "dash" | "ksh" | "zsh" => :shell
    "python" => :python
    "perl" => :perl
    "ruby" => :ruby
    else => none
  }
}

// Returns the script that a command line runs, or else its program. Other arguments are left out,
// since they may be long or secret.
pub fn name_of(words: [Text]) -> Text {
  program = words.first() else return "an unknown script"
  interpreter = interpreter_of(program) else return program
  is_shell = interpreter is :shell

  var values_to_come = 0
  for word in words[1..] {
    if values_to_come > 0 {
      values_to_come -= 1
    } else if word == "-" and not is_shell {
      return program  // It reads its code from standard input.
    } else if word.starts_with("--") {
      if long_valued.has(word) { values_to_come = 1 }
    } else if word.starts_with("-") or (is_shell and word.starts_with("+")) {
      for at in 1..word.size {
        letter = word[at]
        is_last = at == word.size - 1
        if interpreter.inline.has(letter) { return "{program} -{Char(letter)}" }
        if interpreter is :python and letter == 'm' and not is_last { return word[at + 1..] }
        if interpreter.attached.has(letter) { break }
        if interpreter.valued.has(letter) {
          // A shell's value is always another word, as in `bash -oe pipefail`.
          if is_shell or is_last { values_to_come += 1 }
          if not is_shell { break }
        }
      }
    } else {
      return word
    }
  }

  program
}
