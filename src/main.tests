// These tests run the real main on a simulated machine.
import server/scenarios { CommandResult, run_command }

const example: Str = embed "../examples/family.json"
const example_report: Str = embed "../examples/family.txt"

fn with_tool(scene: fn()) {
  scenarios.run(main, autostart: false, files: [("family.json", example)], scene)
}

test "the report is printed, with the ledger if it's asked for" with scenarios {
  with_tool(() => {
    expect run_command("family.json --ledger") == CommandResult { stdout: example_report }
    (summary, _) = example_report.cut_text("\nWhere the data comes from")
    expect run_command("family.json") == CommandResult { stdout: summary }
  })
}

test "the quote is printed as JSON, for a file or for standard input" with scenarios {
  with_tool(() => {
    printed = run_command("family.json --json")
    expect printed == run_command("--json", input: example)
    doc = json.parse(printed.stdout)
    expect doc.at("unbacked_gifts").item(0).at("backing").at("billed_mb").int() == 150
    expect doc.at("cheapest").at("day").int() == 17
  })
}

test "a gift that's cut after it was passed on is in the report and the JSON" with scenarios {
  input = example
    .replace(
      `"mb": 2500}`,
      `"mb": 2500}, {"day": 12, "from": "Ben", "to": "Ann", "mb": 600, "expires": 12}`,
    )
    .replace("550, 300]", "550, 100]")
  with_tool(() => {
    expect run_command("", input: input).stdout.contains("""
        Ann to Ben, day 9   2,500 MB  2,150 MB             0 MB     350 MB
        Ben to Ann, day 12    600 MB    250 MB             0 MB     350 MB
      """)
    cut = json.parse(run_command("--json", input: input).stdout).at("unbacked_gifts").item(1)
    expect cut.at("gift").at("from").text() == "Ben"
    expect ["backed_mb", "billed_mb", "withdrawn_mb"].map(key => cut.at("backing").at(key).int())
      == [250, 0, 350]
  })
}

test "--day replaces the day of the switch" with scenarios {
  with_tool(() => {
    expect run_command("family.json --day 20")
      == run_command("", input: example.replace(`"day": 12`, `"day": 20`))
  })
}

test "bad input exits with 1, and says what's wrong" with scenarios {
  (good, bad, message) = each(
    (`"to": "Ben"`, `"to": "Bo"`, "Bo isn't a member of the family"),
    (`"mb": 2500`, `"mb": -1`, "account.gifts[0].mb: must be 0 to 1000000000"),
    (
      `"loans"`,
      `"loan"`,
      "account.members.Ann.loan: line 10: loan isn't allowed here. Did you mean loans?",
    ),
    (`"Ben": {`, `"Ann": {`, "account.members.Ann: appears twice"),
    (`"fee": 45`, `"fee": -45`, "account.members.Ann.plan.fee: must be at least 0"),
    (
      `"mb": 2500`,
      `"mb": 20000`,
      "Ann's gift of 20000 MB to Ben on day 9 was impossible on the old plan too: "
        + "only 11650 MB would last as long as it",
    ),
    (`"fee": 45`, `"fee": 92233720368547758`, "the bill is too large to work out"),
  )
  with_tool(() => {
    expect run_command("", input: example.replace(good, bad))
      == CommandResult { exit_code: 1, stderr: "allowance: {message}\n" }
  })
}

test "a missing file or a bad option exits with 2" with scenarios {
  with_tool(() => {
    expect run_command("x")
      == CommandResult { exit_code: 2, stderr: "allowance: \"x\": no such file or folder\n" }
    expect run_command("family.json --day 32").exit_code == 2
  })
}

test "damaged input is quoted or refused, and never panics" (position: u16, new_byte: u8?) {
  var input = copy example.bytes
  index = Int(position) % input.size
  if new_byte is some(byte) { input[index] = byte } else { input.truncate(index) }
  _ = answer(input, Options { file: none, day: none, ledger: true, json: false }) catch _ { return }
}
