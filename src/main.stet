// casefix [FILE]
import cli
import io
import ./draft { Draft }

// Calms an all-capital product description into sentence case.
data Options { file: cli.FileOrDash? }

Options is cli.Cli { file as "FILE" }

fn main() -> u8 {
  options = cli.read<Options>("casefix") catch e { return cli.report(e) }
  input = io.reader_or_stdin(options.file?.path()).read_all() catch e {
    return io.report(2, "casefix: {e}")
  }

  source = input.utf8() else return io.report(2, "casefix: the description isn't UTF-8")
  var lowered = Draft(source)
  for at in 0..lowered.glyphs.size { lowered.set_case(at, :lower, lowered.glyphs[at].language) }
  _ = lowered.undo_new_markup()
  output = lowered.write()
  io.write_stdout(output) catch e { return io.report(3, "casefix: output was lost: {e}") }
  0
}
