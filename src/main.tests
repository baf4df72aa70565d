// These tests run the real main on a simulated machine.
import server/scenarios { CommandResult, run_command }

const example: Str = embed "../examples/family.json"
const example_report: Str = embed "../examples/family.txt"
const example_ahead: Str = embed "../examples/ahead.json"
const example_ahead_report: Str = embed "../examples/ahead.txt"
const readme: Str = embed "../README.md"
const example_small: Str = embed "../examples/small.json"

fn with_tool(scene: fn()) {
  scenarios.run(main, autostart: false, files: [("family.json", example)], scene)
}

test "README.md shows the small example, and the report that it gets" with scenarios {
  with_tool(() => {
    printed = run_command("", input: example_small).stdout
    expect readme.contains("```json\n{example_small}```")
    expect readme.contains("```text\n{printed}```")
  })
}

test "the report is printed, with the ledger if it's asked for" with scenarios {
  with_tool(() => {
    expect run_command("family.json --ledger") == CommandResult { stdout: example_report }
    (summary, _) = example_report.cut_text("\nWhere the data comes from")
    expect run_command("family.json") == CommandResult { stdout: summary }
  })
}

test "the quote is printed as JSON, for a file or for standard input" with scenarios {
  with_tool(() => {
    printed = run_command("family.json --json")
    expect printed == run_command("--json", input: example)
    doc = json.parse(printed.stdout)
    expect doc.at("unbacked_gifts").item(0).at("backing").at("billed_mb").int() == 150
    expect doc.at("cheapest").at("day").int() == 17
  })
}

test "a gift that's cut after it was passed on is in the report and the JSON" with scenarios {
  input = example
    .replace(
      `"mb": 2500}`,
      `"mb": 2500}, {"day": 12, "from": "Ben", "to": "Ann", "mb": 600, "expires": 12}`,
    )
    .replace("550, 300]", "550, 100]")
  with_tool(() => {
    expect run_command("", input: input).stdout.contains("""
        Ann to Ben, day 9   2,500 MB  2,150 MB             0 MB     350 MB
        Ben to Ann, day 12    600 MB    250 MB             0 MB     350 MB
      """)
    cut = json.parse(run_command("--json", input: input).stdout).at("unbacked_gifts").item(1)
    expect cut.at("gift").at("from").text() == "Ben"
    expect ["backed_mb", "billed_mb", "withdrawn_mb"].map(key => cut.at("backing").at(key).int())
      == [250, 0, 350]
  })
}

test "--day replaces the day of the switch" with scenarios {
  with_tool(() => {
    expect run_command("family.json --day 20")
      == run_command("", input: example.replace(`"day": 12`, `"day": 20`))
  })
}

test "bad input exits with 1, and says what's wrong" with scenarios {
  (good, bad, message) = each(
    (`"to": "Ben"`, `"to": "Bo"`, "Bo isn't a member of the family"),
    (`"mb": 2500`, `"mb": -1`, "account.gifts[0].mb: must be 0 to 1000000000"),
    (
      `"loans"`,
      `"loan"`,
      "account.members.Ann.loan: line 10: loan isn't allowed here. Did you mean loans?",
    ),
    (`"Ben": {`, `"Ann": {`, "account.members.Ann: appears twice"),
    (`"fee": 45`, `"fee": -45`, "account.members.Ann.plan.fee: must be at least 0"),
    (
      `"mb": 2500`,
      `"mb": 20000`,
      "Ann's gift of 20000 MB to Ben on day 9 was impossible on the old plan too: "
        + "only 11650 MB would last as long as it",
    ),
    (`"fee": 45`, `"fee": 92233720368547758`, "the bill is too large to work out"),
  )
  with_tool(() => {
    expect run_command("", input: example.replace(good, bad))
      == CommandResult { exit_code: 1, stderr: "allowance: {message}\n" }
  })
}

test "a missing file or a bad option exits with 2" with scenarios {
  with_tool(() => {
    expect run_command("x")
      == CommandResult { exit_code: 2, stderr: "allowance: \"x\": no such file or folder\n" }
    expect run_command("family.json --day 32").exit_code == 2
  })
}

test "damaged input is quoted or refused, and never panics" (position: u16, new_byte: u8?) {
  answer_damaged(example, position, new_byte)
}

fn answer_damaged(good: Str, position: u16, new_byte: u8?) {
  var input = copy good.bytes
  index = Int(position) % input.size
  if new_byte is some(byte) { input[index] = byte } else { input.truncate(index) }
  _ = answer(input, Options { file: none, day: none, ledger: true, json: false }) catch _ { return }
}

fn without_ahead() -> Text { example_ahead.cut_text(",\n  \"ahead\"").0 + "}" }

test "the report ends with the months ahead, and the ledger still has only the recorded days"
    with scenarios {
  with_tool(() => {
    expect run_command("", input: example_ahead) == CommandResult { stdout: example_ahead_report }
    (summary, _) = example_ahead_report.cut_text("\nThe months ahead")
    expect run_command("", input: without_ahead()).stdout == summary

    ledger = run_command("--ledger", input: without_ahead()).stdout.trim_prefix(summary)
    expect run_command("--ledger", input: example_ahead).stdout == example_ahead_report + ledger
  })
}

test "the JSON gains the months ahead, and the rest of it stays the same" with scenarios {
  with_tool(() => {
    plain = run_command("--json", input: without_ahead()).stdout
    printed = run_command("--json", input: example_ahead).stdout
    expect not plain.contains("ahead")
    expect printed.starts_with(plain.trim_suffix("\n}\n") + ",\n  \"ahead\": \{")

    doc = json.parse(printed)
    ahead = doc.at("ahead")
    expect compact(ahead.at("advice")) == `{"choice":{"switch_on":21},"total":131.33}`
    expect compact(ahead.at("choices").item(21)) == `{"choice":"wait","total":138.00}`
    expect compact(ahead.at("no_switch").at("total")) == "178.00"
    expect compact(ahead.at("advised").at("months").item(0).at("bill")) == "63.33"

    asked = ahead.at("as_asked")
    expect asked.at("months").item(2).at("members").at("Ann").at("excess_mb").int() == 1_600
    expect compact(asked.at("runs_out").at("Ann")) == `{"month":1,"day":29}`
    expect compact(asked.at("short_gifts"))
      == `[{"month":2,"gift":{"day":15,"from":"Ann","to":"Ben","mb":2000},"given_mb":1600}]`
  })
}

fn compact(node: json.Node) -> Text { "{node.json()}".replace(" ", "").replace("\n", "") }

test "--day replaces the day that's followed into the months ahead" with scenarios {
  with_tool(() => {
    printed = run_command("--json --day 21", input: example_ahead)
    expect printed == run_command("--json", input: example_ahead.replace(`"day": 10`, `"day": 21`))
    expect compact(json.parse(printed.stdout).at("ahead").at("as_asked").at("total")) == "131.33"
    expect run_command("--day 21", input: example_ahead).stdout.contains("As asked: day 21")
  })
}

test "months ahead that make no sense exit with 1, and say what's wrong" with scenarios {
  (good, bad, message) = each(
    ("[30, 30]", "[]", "there must be 1 to 12 months ahead, but there are 0"),
    (
      "[30, 30]",
      "[30, 30, 30, 30, 30, 30, 30, 30, 30, 30, 30, 30, 30]",
      "there must be 1 to 12 months ahead, but there are 13",
    ),
    ("[30, 30]", "[32]", "ahead.months[0]: must be 1 to 31"),
    ("[30, 30]", "[30, 0]", "ahead.months[1]: must be 1 to 31"),
    (`"day": 15`, `"day": 0`, "ahead.gifts[0].day: must be 1 to 31"),
    (`"day": 15`, `"day": 32`, "ahead.gifts[0].day: must be 1 to 31"),
    (
      `"to": "Ben"`,
      `"to": "Ann"`,
      "Ann's regular gift of 2000 MB to Ann on day 15 needs two different members",
    ),
    (
      `"to": "Ben"`,
      `"to": "Zed"`,
      "Ann's regular gift of 2000 MB to Zed on day 15 names Zed, who isn't a member of the family",
    ),
    (
      `"fee": 40`,
      `"fee": 40000000000000000`,
      "the total for the months ahead is too large to work out",
    ),
  )
  with_tool(() => {
    expect run_command("", input: example_ahead.replace(good, bad))
      == CommandResult { exit_code: 1, stderr: "allowance: {message}\n" }
  })
}

test "damaged months ahead are shown or refused, and never panic" (position: u16, new_byte: u8?) {
  answer_damaged(example_ahead, position, new_byte)
}

// The example, with a gift of which Ben leaves 1,200 MB. `option` is a field and its comma, if any.
fn with_gift(option: Str) -> Text {
  gifts = `"gifts": [{"day": 5, "from": "Ann", "to": "Ben", "mb": 2500}],`
  example_ahead
    .replace("[100, 100, 100, 100, 100, 100, 100, 100, 100, 100]\n      },", "{[0; 10]}},")
    .replace("[100, 100, 100, 100, 100, 100, 100, 100, 100, 100]", "{[50; 10]}")
    .replace(`[{"day": 15, "from": "Ann", "to": "Ben", "mb": 2000}]`, "[]")
    .replace(`"today": 10,`, `"today": 10,` + gifts + option)
}

test "a gift that rolls over is in the report and the JSON" with scenarios {
  (option, mb) =
    each((`"gifts_roll_over": true,`, 2_000), (`"gifts_roll_over": false,`, 800), ("", 800))
  input = with_gift(option)
  with_tool(() => {
    carried = "{mb.with_commas()} MB rolls over".pad_start(19)
    expect run_command("", input: input).stdout.contains("  Ben     {carried}  {carried}\n")
    doc = json.parse(run_command("--json", input: input).stdout)
    for side in ["before", "after"] {
      expect doc.at("month_end").at("members").at("Ben").at(side).at("rollover_mb").int() == mb
      expect doc.at("so_far").at("members").at("Ben").at(side).at("rollover_mb").int() == 800
    }
  })
}

test "the months ahead in the report follow the option" with scenarios {
  with_tool(() => {
    on = run_command("", input: with_gift(`"gifts_roll_over": true,`)).stdout
    expect on.contains("Nobody runs out of data") and on.contains("for a total of 96.00.")
    off = run_command("", input: with_gift("")).stdout
    expect off.contains("month 2, day 27") and off.contains("for a total of 98.00.")
  })
}

test "gifts_roll_over has to be true or false" with scenarios {
  value = each(`"yes"`, `"true"`, "1", "0", "null", "[]")
  reason = if value == "null" { "is null" } else { "must be true or false" }
  with_tool(() => {
    expect run_command("", input: with_gift(`"gifts_roll_over": ` + value + ","))
      == CommandResult { exit_code: 1, stderr: "allowance: account.gifts_roll_over: {reason}\n" }
  })
}

test "the ledger shows the part of a gift that spare rollover backs" with scenarios {
  input = """
    \{"account": \{"days": 30, "today": 10, "members": \{
      "Ann": \{"plan": \{"mb": 9000, "fee": 40, "excess_per_gb": 10}, "expected_daily_mb": 0,
        "usage": [0, 0, 0, 0, 0, 0, 0, 0, 0, 0], "rollover": [\{"mb": 2000, "expires": 9}]},
      "Ben": \{"plan": \{"mb": 1000, "fee": 10, "excess_per_gb": 10}, "expected_daily_mb": 0,
        "usage": [0, 0, 0, 0, 0, 4000, 0, 0, 0, 0]}},
      "gifts": [\{"day": 5, "from": "Ann", "to": "Ben", "mb": 4000}]},
    "change": \{"member": "Ann", "plan": \{"mb": 3000, "fee": 20, "excess_per_gb": 10}, "day": 10}}
    """
  with_tool(() => {
    doc = json.parse(run_command("--json", input: input).stdout)
    expect compact(doc.at("revised").at("ledgers").at("Ann").at("entries"))
      == `[{"need":{"purpose":{"gift":0},"day":5,"until":30},"mb":2700,"allowance":1},`
        + `{"need":{"purpose":{"gift":0},"day":5,"until":9},"mb":1300,"allowance":0}]`
    expect run_command("--ledger", input: input).stdout.contains("""
        Ann       5  gift to Ben  2,700 MB  current plan
        Ann       5  gift to Ben  1,300 MB  rollover through day 9
      """)
  })
}
