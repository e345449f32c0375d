// The command line of `duties`. This is the only module that reads files or prints.
import cli
import io
import system
import ./articles { CircularPrecedence }
import ./check
import ./lines { Mistake }
import ./phrases
import ./treaty { BadRequest }

const clash_code: u8 = 1
const error_code: u8 = 2

// Finds conflicting duties in a draft treaty.
type Command =
  | check(file: cli.File, Check)  // list the unresolved clashes, and try each proposal

data Check {
  adopt: List<Text>,  // take this proposal as adopted (may be repeated)
}

Command is cli.Cli
Check is cli.Cli { adopt as "--adopt PROPOSAL" }

fn load(file: cli.File, adopted: [Text]) -> treaty.Treaty {
  var loaded = treaty.parse(io.read_text(file.path()))
  for name in adopted { loaded.adopt(name) }
  loaded
}

fn run(file: cli.File, options: Check) -> u8 {
  report = check.report(load(file, options.adopt))
  io.write_stdout(report.text)
  for message in report.errors { _ = report_error("{file.text()}: {message}") }
  if not report.errors.is_empty() {
    error_code
  } else if report.has_clashes {
    clash_code
  } else {
    0
  }
}

fn report_error(message: Str) -> u8 {
  io.report(error_code, "duties: {system.unquoted_line(message)}")
}

fn main() -> u8 {
  command = cli.read<Command>("duties") catch e { return cli.report(e) }
  :check(file, options) = command
  run(file, options) catch e {
    message = match e {
      Mistake(mistake) => "{file.text()}:{mistake.line}: {mistake.message}"
      CircularPrecedence(circle) => "{file.text()}: {phrases.circle(circle)}"
      BadRequest(request) => "{file.text()}: {request.message}"
      io.Error(error) => "{error.unquoted()}"
    }

    report_error(message)
  }
}
