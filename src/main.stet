// The command. It prints a record on standard output, and what the pieces did on standard error.
import cli
import io
import scan
import ./backward { Change, Refusal }
import ./forward { Misfit, Step }
import ./mappings { Clash, Mapping }
import ./move_syntax
import ./moves { BadMoveLine }
import ./names { MoveLine }
import ./reading
import ./reports
import ./shipments
import ./syntax
import ./values { Record }
import ./writing

// Converts a customer's shipment record to the carrier's layout, and carries corrections back.
data Options {
  quiet: Bool,  // print only the record, and not what the pieces did
  command: Command,
}

type Command =
  | forward(mapping: cli.File, original: cli.File)  // make the carrier's record
  | backward(mapping: cli.File, original: cli.File, edited: cli.File, Backward)  // merge edits back

data Backward {
  allow_replace: Bool,  // accept an edit that both removes and adds parcels
  moves: cli.File?,     // read which parcels were rekeyed or moved
}

Backward is cli.Cli { allow_replace as "--allow-replace", moves as "--moves FILE" }

Options is cli.Cli { quiet as "-q --quiet", command as "COMMAND" }

// The ways that a run can fail. Each holds the message for the user.
type Failure = refused(Text) | bad_input(Text) | lost_output(Text)

data Output { record: Text, report: Report }

// A report can be far longer than its record, so it's put into words only if it will be printed.
type Report = steps(List<Step>) | changes(List<Change>)

fn Report.lines(self) -> List<Text> {
  match self {
    :steps(steps) => steps.flat_map(reports.step_lines)
    :changes(changes) => reports.change_lines(changes)
  }
}

fn main() -> u8 {
  options = cli.read<Options>("shipmap", reject_repeats: true) catch e {
    return report_failure(:bad_input("{e} (see --help)"))
  }

  run(options) catch failure { return report_failure(failure) }
  0
}

// Prints the failure's message, and returns its exit code.
fn report_failure(failure: Failure) -> u8 {
  (exit_code, message) = match failure {
    :refused(message) => (1, message)
    :bad_input(message) => (2, message)
    :lost_output(message) => (3, message)
  }

  // If this is lost too, the exit code still tells of the failure.
  _ = Stderr.write(reports.printable(["shipmap: {message}"]))
  u8(exit_code)
}

fn run(options: Options) {
  // A refused edit prints no record.
  claim if shipments.correct failed _ { fails and io.printed() == "" }

  // Forward succeeds only by printing a record that has a field, and nothing else.
  claim if succeeds and options.command is :forward(_, _) {
    any shipments.convert returned mapped {
      not mapped.carrier.is_empty() and io.printed() == writing.indented(mapped.carrier)
    }
  }

  // Backward succeeds only by printing a correction that was checked, and nothing else.
  claim if succeeds and options.command is :backward(_, _, _, _) { shipments.correct returned _ }
  claim if succeeds {
    every shipments.correct returned correction { io.printed() == correction.text }
  }

  // Replacing a parcel is allowed just if the agent asked for it, and moves only come from a file.
  claim before shipments.correct(_, _, _, is_allowed, move_lines) {
    options.command is :backward(_, _, _, flags)
      and is_allowed == flags.allow_replace
      and (flags.moves is not none or move_lines.is_empty())
  }

  // A run whose report couldn't be written doesn't pass for a success.
  claim if succeeds and not options.quiet { Stderr.write returned :done }

  output = match options.command {
    :forward(mapping, original) => run_forward(load_mapping(mapping), original)
    :backward(mapping, original, edited, flags) =>
      run_backward(load_mapping(mapping), original, load_record(edited), flags)
  }

  io.write_stdout(output.record) catch e {
    fail Failure.lost_output("the output is incomplete: {e}")
  }

  if not options.quiet and Stderr.write(reports.printable(output.report.lines())) is :failed(_) {
    fail Failure.lost_output("the report is incomplete")
  }
}

fn run_forward(mapping: Mapping, original: cli.File) -> Output {
  text = load_text(original)
  mapped = shipments.convert(mapping, text) catch e {
    fail match e {
      scan.ParseError(error) => syntax_error(original, error)
      Misfit(misfit) => misfit_error(original, misfit)
    }
  }

  Output { record: writing.indented(mapped.carrier), report: :steps(mapped.steps) }
}

fn run_backward(mapping: Mapping, original: cli.File, edited: Record, flags: Backward) -> Output {
  text = load_text(original)
  move_lines: List<MoveLine> = if flags.moves is some(file) { load_moves(file) } else { [] }
  correction = shipments.correct(mapping, text, edited, flags.allow_replace, move_lines) catch e {
    fail match e {
      scan.ParseError(error) => syntax_error(original, error)
      Misfit(misfit) => misfit_error(original, misfit)
      Refusal(refusal) => Failure.refused(reports.refusal_line(refusal))
      BadMoveLine(bad) => {
        file = flags.moves else panic("only a file of moves has lines to refuse")
        Failure.refused("{file.text()}:{bad.number}: {bad.reason}")
      }
    }
  }

  Output { record: correction.text, report: :changes(correction.changes) }
}

fn load_mapping(file: cli.File) -> Mapping {
  text = load_text(file)
  syntax.parse(text) catch e {
    fail match e {
      scan.ParseError(error) => syntax_error(file, error)
      Clash(clash) => Failure.bad_input("{file.text()}:{clash.line}: {clash.message}")
    }
  }
}

fn load_moves(file: cli.File) -> List<MoveLine> {
  text = load_text(file)
  move_syntax.parse(text) catch error { fail syntax_error(file, error) }
}

fn load_record(file: cli.File) -> Record {
  text = load_text(file)
  document = reading.read_document(text) catch error { fail syntax_error(file, error) }
  document.record
}

fn load_text(file: cli.File) -> Text {
  io.read_text(file.path()) catch e { fail Failure.bad_input("{e.unquoted()}") }
}

fn syntax_error(file: cli.File, error: scan.ParseError) -> Failure {
  :bad_input("{file.text()}:{error.line}:{error.column}: {error.message}")
}

fn misfit_error(file: cli.File, misfit: Misfit) -> Failure {
  :bad_input("{file.text()}: {reports.misfit_line(misfit)}")
}
