// Helpers for the tests in commands/, which run the real main on a simulated machine.
import server/scenarios { CommandResult, run_command }
import ./samples { declarations }

// Plays the scene on a machine where the file `draft` has this text.
pub fn with_draft(text: Str, scene: fn()) {
  scenarios.run(main, autostart: false, files: [("draft", text)], scene)
}

// Runs a command on the file `draft`, which has the declarations in `top` and then `articles`.
pub fn expect_run(arguments: Str, articles: Str, expected: CommandResult, top: Str = declarations) {
  with_draft("{top}\n{articles}", () => { expect run_command(arguments) == expected })
}

pub fn refused(message: Str) -> CommandResult {
  CommandResult { exit_code: 2, stderr: "duties: {message}\n" }
}

pub fn explain_command(species: Str, zone: Str = "bank", gear: Str = "trawl") -> Text {
  "explain draft --party Norland --species {species} --zone {zone} --season spring --gear {gear}"
}
