// The command line of `duties`. This is the only module that reads files or prints.
import cli
import io
import system
import ./articles { CircularPrecedence }
import ./check
import ./explain
import ./lines { Mistake }
import ./phrases
import ./reader
import ./reports { Report }
import ./settle
import ./treaty { BadRequest, Treaty }

const clash_code: u8 = 1
const error_code: u8 = 2

// Finds conflicting duties in a draft treaty.
type Command =
  | check(file: cli.File, Check)  // list the unresolved clashes, and try each proposal
  | explain(file: cli.File, Explain)  // show how each article stands in one situation
  | settle(file: cli.File, Settle)  // find the packages of proposals that leave the fewest clashes

data Check {
  party: Text?,       // report on this party's clashes alone
  adopt: List<Text>,  // take this proposal as adopted
}

data Explain {
  party: Text,
  species: Text,
  zone: Text,
  season: Text,
  gear: Text,
  adopt: List<Text>,  // take this proposal as adopted
}

data Settle {
  adopt: List<Text>,   // take this proposal as adopted
  reject: List<Text>,  // keep this proposal out of every package
}

Command is cli.Cli
Check is cli.Cli { party as "--party NAME", adopt as "--adopt PROPOSAL" }
Explain is cli.Cli { adopt as "--adopt PROPOSAL" }
Settle is cli.Cli { adopt as "--adopt PROPOSAL", reject as "--reject PROPOSAL" }

fn load(file: cli.File, adopted: [Text]) -> Treaty {
  reader.parse(io.read_text(file.path())).adopting(adopted)
}

fn make_report(command: Command) -> Report {
  match command {
    :check(file, options) => {
      loaded = load(file, options.adopt)
      name = options.party else return check.report(loaded)
      check.report(loaded, :party(loaded.value(:party, name)))
    }
    :explain(file, options) => {
      loaded = load(file, options.adopt)
      names = [options.party, options.species, options.zone, options.season, options.gear]
      explain.report(loaded, loaded.situation(names))
    }
    :settle(file, options) => settle.report(load(file, options.adopt), options.reject)
  }
}

fn run(command: Command, file_name: Str) -> u8 {
  report = make_report(command)
  io.write_stdout(report.text)
  for message in report.errors { _ = report_error("{file_name}: {message}") }
  if not report.errors.is_empty() { return error_code }
  if report.has_clashes { clash_code } else { 0 }
}

fn report_error(message: Str) -> u8 {
  io.report(error_code, "duties: {system.unquoted_line(message)}")
}

fn main() -> u8 {
  command = cli.read<Command>("duties", reject_repeats: true) catch e { return cli.report(e) }
  file_name = match command {
    :check(file, _) | :explain(file, _) | :settle(file, _) => file.text()
  }

  run(command, file_name) catch e {
    message = match e {
      Mistake(mistake) => "{file_name}:{mistake.line}: {mistake.message}"
      CircularPrecedence(circle) => "{file_name}: {phrases.circle(circle)}"
      BadRequest(request) => "{file_name}: {request.message}"
      io.Error(error) => "{error.unquoted()}"
    }

    report_error(message)
  }
}
