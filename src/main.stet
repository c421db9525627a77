// provenance [--json] POLICY DOSSIER
import cli
import io
import json { Json }
import system
import ./dossier { Dossier }
import ./policy { Policy }
import ./provenance
import ./wording

// Reviews an artwork's ownership history against a museum's acquisition policy.
data Options {
  policy: cli.File,   // the museum's policy, as JSON
  dossier: cli.File,  // the artwork's parties, sources and accounts, as JSON
  as_json: Bool,      // print the report as JSON
}

Options is cli.Cli {
  policy as "POLICY", dossier as "DOSSIER", as_json as "--json"
}

data Failure { exit_code: u8, message: Text }

const invalid_input = 1
const unreadable_input = 2
const lost_output = 3

// An unknown field is refused, since a misspelled one could hide a concern or an account.
fn load<T: Json + Owned>(file: cli.File) -> T {
  bytes = io.read(file.path()) catch e {
    fail Failure { exit_code: unreadable_input, message: "{e}" }
  }

  json.decode_strict<T>(bytes) catch e {
    fail Failure { exit_code: invalid_input, message: "{file.text()}: {e}" }
  }
}

fn run(options: Options) {
  policy = load<Policy>(options.policy)
  dossier = load<Dossier>(options.dossier)
  report = provenance.review(dossier, policy) catch e {
    fail Failure { exit_code: invalid_input, message: "{e}" }
  }

  output = if options.as_json {
    json.pretty(json.encode(report)) + "\n"
  } else {
    wording.text(report)
  }

  io.with_stdout(print => print(output)) catch e {
    fail Failure { exit_code: lost_output, message: "the report is incomplete: {e.text()}" }
  }
}

fn main() -> u8 {
  options = cli.read<Options>("provenance") catch e { return cli.report(e) }
  run(options) catch failure {
    return io.report(failure.exit_code, "provenance: {system.unquoted_line(failure.message)}")
  }

  0
}
