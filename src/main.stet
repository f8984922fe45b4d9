// casefix [FILE]
import cli
import io
import ./fixer { fix }
import ./lexicon { Lexicon }

// Calms an all-capital product description into sentence case.
data Options { file: cli.FileOrDash? }

Options is cli.Cli { file as "FILE" }

fn main() -> u8 {
  options = cli.read<Options>("casefix") catch e { return cli.report(e) }
  input = io.reader_or_stdin(options.file?.path()).read_all() catch e {
    return io.report(2, "casefix: {e}")
  }

  source = input.utf8() else return io.report(2, "casefix: the description isn't UTF-8")
  output = fix(source, Lexicon.built_in()).description
  io.write_stdout(output) catch e { return io.report(3, "casefix: output was lost: {e}") }
  0
}
