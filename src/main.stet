// parcel-duty RULES PARCEL
import cli
import io
import system
import ./assessment { Outcome }
import ./input
import ./money
import ./parcel_file
import ./report { Worksheet }
import ./rules_file

// Prints the duty and taxes on a parcel. Exits with 0 if the amount is final, 2 if a file is
// refused, 3 if items should be weighed, and 4 if the parcel is held for review.
data Options {
  rules: cli.File,         // the tariff, exchange rates, taxes and exemptions, as JSON
  parcel: cli.FileOrDash,  // the declaration, as JSON, or - for standard input
}

Options is cli.Cli { rules as "RULES", parcel as "PARCEL" }

fn exit_code(outcome: Outcome) -> u8 {
  match outcome {
    :billed(billed) => if billed.advice.is_final() { 0 } else { 3 }
    :held(_) => 4
  }
}

fn run(options: Options) -> u8 {
  // A refusal prints no worksheet.
  claim if fails or result == 2 { io.write_stdout never called }

  // Any other exit code but 1 says that the worksheet was written, and what it found.
  claim if succeeds and result is not 1 | 2 {
    io.write_stdout returned _
      and last assessment.assess returned assessed
      and match assessed.outcome {
        :held(_) => result == 4
        :billed(billed) => result
          == if billed.advice.to_weigh.any(is_picked => is_picked) { 3 } else { 0 }
      }
  }

  rules = rules_file.read(io.read(options.rules.path())) catch input.Invalid(e) {
    return refuse("in the rules: {e.message}")
  }

  declaration = io.reader_or_stdin(options.parcel.path()).read_all()
  declared = parcel_file.read(declaration, rules) catch e {
    return refuse("in the parcel: {e.message}")
  }

  assessed = assessment.assess(rules, declared)
  text = Worksheet { rules, parcel: declared, assessment: assessed }.text()
  io.write_stdout(text) catch e {
    return io.report(1, "parcel-duty: the worksheet was lost: {e}")
  }

  exit_code(assessed.outcome)
}

fn refuse(message: Str) -> u8 { io.report(2, "parcel-duty: {system.unquoted_line(message)}") }

fn main() -> u8 {
  options = cli.read<Options>("parcel-duty") catch e { return cli.report(e) }
  run(options) catch e { refuse("{e}") }
}
