// The command line of `duties`. This is the only module that reads files or prints.
import cli
import io
import system
import ./articles { CircularPrecedence }
import ./check
import ./lines { Mistake }
import ./phrases
import ./treaty

const clash_code: u8 = 1
const error_code: u8 = 2

// Finds conflicting duties in a draft treaty.
type Command =
  | check(file: cli.File)  // list the unresolved clashes, and try each proposal

Command is cli.Cli

fn run(file: cli.File) -> u8 {
  report = check.report(treaty.parse(io.read_text(file.path())))
  io.write_stdout(report.text)
  for message in report.errors { _ = report_error("{file.text()}: {message}") }
  if not report.errors.is_empty() {
    error_code
  } else if report.has_clashes {
    clash_code
  } else {
    0
  }
}

fn report_error(message: Str) -> u8 {
  io.report(error_code, "duties: {system.unquoted_line(message)}")
}

fn main() -> u8 {
  command = cli.read<Command>("duties") catch e { return cli.report(e) }
  :check(file) = command
  run(file) catch e {
    message = match e {
      Mistake(mistake) => "{file.text()}:{mistake.line}: {mistake.message}"
      CircularPrecedence(circle) => "{file.text()}: {phrases.circle(circle)}"
      io.Error(error) => "{error.unquoted()}"
    }

    report_error(message)
  }
}
