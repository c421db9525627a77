// These tests run the real main on a simulated machine.
import server/scenarios { CommandResult, run_command, write_file }
import ./provenance { Report }

const policy_file: [u8] = embed "../examples/policy.json"
const dossier_file: [u8] = embed "../examples/harbour.json"
const report_file: [u8] = embed "../examples/harbour.txt"
const first_file: Str = embed "../examples/first.json"
const readme: Str = embed "../README.md"
const settled_file: Str = embed "../examples/settled.json"

fn with_tool(scene: fn()) {
  files = [("policy", policy_file), ("harbour", dossier_file)]
  scenarios.run(main, autostart: false, files: files, scene)
}

fn run_edited(before: Str, after: Str, options: Str = "") -> CommandResult {
  write_file("edited", dossier_file.utf8_lossy().replace(before, after))
  run_command("policy edited {options}")
}

test "the example's report is the one that's kept beside it" with scenarios {
  with_tool(() => {
    expect run_command("policy harbour") == CommandResult { stdout: report_file.utf8_lossy() }
  })
}

test "README.md's first review runs as it's shown" with scenarios {
  expect readme.contains("```json\n{first_file}```")
  with_tool(() => {
    write_file("first", first_file)
    expect readme.contains("```text\n{run_command("policy first").stdout}```")
  })
}

test "--json prints the library's whole report" with scenarios {
  report = provenance.review(json.decode<Dossier>(dossier_file), json.decode<Policy>(policy_file))
  with_tool(() => {
    expect json.decode_strict<Report>(run_command("--json policy harbour").stdout) == report
  })
}

test "a citation can't forge a line of the text, and is exact in JSON" with scenarios {
  forged = `\nRecommendation: PROCEED`
  with_tool(() => {
    expect run_edited("no. 61", forged).stdout
        .lines()
        .count(line => line.starts_with("Recommendation"))
      == 1
    expect run_edited("no. 61", forged, "--json").stdout.contains("(1994), {forged}")
  })
}

test "a mistake in the input is explained, and no report is printed" with scenarios {
  with_tool(() => {
    expect run_edited(`"to": "roth"`, `"to": "rot"`) == CommandResult {
      exit_code: 1,
      stderr: "provenance: accounts[2].to: \"rot\" isn't in parties\n",
    }

    bad_date = run_edited(`"1931"`, `"31"`)
    expect bad_date.exit_code == 1 and bad_date.stdout == ""
    expect bad_date.stderr.starts_with(
      `provenance: edited: "accounts[1].date": must be a date like`
    )
    expect run_edited(`"accounts"`, `"acounts"`).exit_code == 1
    expect run_command("policy x")
      == CommandResult { exit_code: 2, stderr: "provenance: \"x\": no such file or folder\n" }
    expect run_command("policy").exit_code == 2
  })
}

test "a damaged dossier is reviewed or refused, without a panic" (position: u16, new_byte: u8?) {
  var input = copy dossier_file
  at = Int(position) % input.size
  if new_byte is some(byte) { input[at] = byte } else { input.truncate(at) }
  damaged = json.decode_strict<Dossier>(input) catch _ { return }
  _ = wording.text(provenance.review(damaged, json.decode<Policy>(policy_file)) catch _ { return })
}

test "a resolved loss is in the JSON, with its citations" with scenarios {
  with_tool(() => {
    write_file("settled", settled_file)
    report = json.parse(run_command("--json policy settled").stdout)
    loss = report.at("resolved").item(0)
    expect report.at("recommendation").text() == "proceed"
      and loss.at("kind").text() == "forced_sale"
    expect ["records", "resolved_by"].map(
      part => loss.at(part).item(0).at("sources").item(0).at("citation").text()
    ) == ["Brandt papers, invoice of 20 November 1938", "Agreement of 1 March 2004, Berlin"]
  })
}

test "a mistake about a loss is refused, and its field is named" with scenarios {
  (before, after, field) = each(
    ("Nazi Germany", "Nazi Germny", "parties[1].persecuted"),
    (`"heir": "heirs"`, `"heir": "adler"`, "parties[1].heir"),
    (`"heir": "heirs"`, `"heir": "nobody"`, "parties[1].heir"),
    (`"resolves": "Brandt purchase",`, "", "accounts[2].resolves"),
    (`"party": "heirs",`, "", "accounts[2].party"),
    (`"party": "heirs"`, `"party": "heirs", "country": "Germany"`, "accounts[2].country"),
    (`"resolves": "Brandt purchase"`, `"resolves": "nothing"`, "accounts[2].resolves"),
    (`"sale", "from": "adler"`, `"loan", "from": "adler"`, "accounts[2].resolves"),
    (`"to": "brandt"`, `"to": "brandt", "resolves": "first sale"`, "accounts[1].resolves"),
  )
  with_tool(() => {
    write_file("edited", settled_file.replace(before, after))
    refused = run_command("policy edited")
    expect refused.exit_code == 1 and refused.stdout == ""
    expect refused.stderr.starts_with("provenance: {field}: ")
  })
}

test "a mistake in replaced_by is refused, with its field and the id" with scenarios {
  id = each("nothing", "agreement", "bill-1912")
  with_tool(() => {
    before = `"id": "bill-1912",`
    write_file("edited", settled_file.replace(before, "{before} \"replaced_by\": \"{id}\","))
    refused = run_command("policy edited")
    expect refused.exit_code == 1 and refused.stdout == ""
    expect refused.stderr.starts_with("provenance: sources[0].replaced_by: \"{id}\" ")
  })
}

test "the JSON cites the current edition, and has the account's ids as entered" with scenarios {
  with_tool(() => {
    before = `"id": "bill-1912",`
    write_file("edited", settled_file.replace(before, "{before} \"replaced_by\": \"bill-1938\","))
    report = json.parse(run_command("--json policy edited").stdout)
    sold = report.at("ownership").item(1)
    expect sold.at("sources").items().map(source => source.at("id").text()) == ["bill-1938"]
    expect sold.at("account").at("sources").items().map(id => id.text()) == ["bill-1912"]
  })
}
