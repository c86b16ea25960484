// How a process is named in a chain of scripts.
import json { Json }
import ./procfs

pub data Script { name: Text, pid: Int }
pub Script is Json

pub fn Script.of_process(pid: Int) -> Script {
  Script { name: name_of(procfs.command_line(pid)), pid }
}

const interpreters: List<Text> = [
  "sh", "ash", "bash", "dash", "ksh", "zsh", "python", "perl", "ruby",
]

const version_characters = ascii_set("0123456789.")

// Returns the script that a command line runs, or else its program. Other arguments are left out,
// since they may be long or secret.
pub fn name_of(words: [Text]) -> Text {
  program = words.first() else return "an unknown script"
  (before, after) = program.cut_last('/')
  base_name = after else before
  if not interpreters.has(base_name.trim_chars(version_characters)) { return program }

  // Perl and Ruby take their code after -e, and the others after -c.
  code_option = if base_name.starts_with("perl") or base_name.starts_with("ruby") {
    "e"
  } else {
    "c"
  }

  var is_option_value = false
  for word in words[1..] {
    if is_option_value {
      is_option_value = false
    } else if not word.starts_with("-") {
      return word
    } else if not word.starts_with("--") {
      if word.contains(code_option) { return "{program} -{code_option}" }
      is_option_value = word.ends_with("o")  // As in `bash -euo pipefail`.
    }
  }

  program
}
