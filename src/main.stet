// survey --rules FILE
import cli
import io
import settings
import system
import ./rules { Rules, RulesFile }

const exit_bad_usage: u8 = 2

// Finds identifying numbers in text files outside their approved folders.
data Options {
  rules: cli.File,  // the office's number shapes, check digit rules and approved folders
}

Options is cli.Cli { rules as "--rules FILE" }

fn load_rules() -> Rules {
  Rules.from_file(settings.load(() => {
    settings.read_json<RulesFile>(cli.given<Options>().rules.path())
  }))
}

fn refuse(message: Str) -> u8 {
  io.report(exit_bad_usage, "survey: {system.unquoted_line(message)}")
}

fn main() -> u8 {
  _ = cli.read<Options>("survey") catch e { return cli.report(e) }
  _ = load_rules() catch e { return refuse("{e}") }
  0
}
