// casefix [FILE] [--names FILE]... [--words FILE]... [--json]
import cli
import io
import json
import printf
import system
import ./fixer { Fixed, fix }
import ./lexicon { Lexicon }
import ./review { Uncertain }
import ./word_list { WordList }

// Calms an all-capital product description, in text or HTML, into Turkish sentence case. It prints
// the description, and lists the uncertain words on standard error.
data Options {
  file: cli.FileOrDash?,  // the description, or else standard input
  names: List<cli.File>,  // a list of protected names, one on each line in its proper form
  words: List<cli.File>,  // a list of words and stems that settle i or ı, such as slim or kalite-
  json: Bool,             // print the description and the uncertain words as one JSON object
}

Options is cli.Cli {
  file as "FILE", names as "-n --names FILE", words as "--words FILE"
}

type NotUtf8 {}
data InvalidList { file: Text, line: Int }
data ListLost { reason: system.FsError }

fn read_words(lists: [cli.File]) -> WordList {
  var words = WordList()
  for list in lists {
    entries = io.read_text(list.path())
    words.add_entries(entries) catch e { fail InvalidList { file: list.text(), line: e.line } }
  }

  words
}

fn read_and_fix(options: Options) -> Fixed {
  // What's fixed is all that was read, and nothing else.
  claim before fix(source, _, _) {
    any io.Reader.read_all returned bytes { source == bytes }
  }

  claim if succeeds {
    any fix returned fixed { result == fixed }
  }

  var terms = Lexicon.built_in()
  for list in options.names { terms.add_names(io.read_text(list.path())) }
  words = read_words(options.words)
  input = io.reader_or_stdin(options.file?.path()).read_all()
  fix(input.utf8() else fail NotUtf8 {}, terms, words)
}

// A seller's address may hold a character that a terminal would act on.
fn describe(word: Uncertain) -> Text {
  outcome = if word.fixed == word.typed { "kept" } else { "-> {word.fixed}" }
  reasons = word.reasons.map(reason => reason.explanation).join("; ")
  printf.replace_control_chars("{word.line}:{word.column}: {word.typed} {outcome}: {reasons}")
    + "\n"
}

fn print(fixed: Fixed, as_json: Bool) {
  claim if succeeds {
    io.printed() == if as_json { json.encode(fixed) + "\n" } else { fixed.description }
  }

  // It only succeeds if the uncertain words were written too.
  claim if succeeds and not as_json and not fixed.uncertain.is_empty() {
    Stderr.write returned :done
  }

  if as_json { return io.write_stdout(json.encode(fixed) + "\n") }
  if fixed.uncertain.is_empty() { return io.write_stdout(fixed.description) }

  // The list comes first, or on a terminal it would run into a description with no final newline.
  listing = Stderr.write(fixed.uncertain.map(word => describe(word)).join(""))
  io.write_stdout(fixed.description)
  if listing is :failed(reason) { fail ListLost { reason } }
}

fn main() -> u8 {
  // A run that reads a description and succeeds prints exactly what `fix` made of it.
  claim if result == 0 and read_and_fix called {
    any read_and_fix(options) returned fixed {
      io.printed() == if options.json { json.encode(fixed) + "\n" } else { fixed.description }
    }
  }

  options = cli.read<Options>("casefix") catch e { return cli.report(e) }
  fixed = read_and_fix(options) catch e {
    return match e {
      NotUtf8(_) => io.report(2, "casefix: the description isn't UTF-8")
      InvalidList(list) => {
        place = system.unquoted_line("{list.file}:{list.line}")
        io.report(2, "casefix: {place}: expected two or more small letters, as in slim or kalite-")
      }
      io.Error(reason) => io.report(2, "casefix: {reason}")
    }
  }

  print(fixed, options.json) catch e { return io.report(3, "casefix: output was lost: {e}") }
  0
}
